// The screen for a count that's open.
import icons { Icon }
import locale
import ../rules/stocktake { Stocktake }
import ./sheet { Sheet }

pub view Counting(stocktake: Stocktake) {
  <main class="stack">
    <header class="title-bar">
      <hgroup>
        <h1>{stocktake.settings.title}</h1>
        <p>
          <Icon name={icons.eye_off}/>
          " The records of {locale.date_time(stocktake.settings.records_at)} are hidden."
        </p>
      </hgroup>
    </header>
    <Sheet stocktake={stocktake}/>
  </main>
}
