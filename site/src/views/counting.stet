// The screen for a count that's open.
import icons { Icon }
import locale
import ../rules/stocktake { Stocktake }
import ./sheet { Sheet, Showing }

pub view Counting(stocktake: Stocktake) {
  var showing = Showing.everything

  <main class="stack">
    <header class="title-bar">
      <hgroup>
        <h1>{stocktake.settings.title}</h1>
        <p>
          <Icon name={icons.eye_off}/>
          " The records of {locale.date_time(stocktake.settings.records_at)} are hidden."
        </p>
      </hgroup>
      <Progress stocktake={stocktake}/>
    </header>
    <Sheet stocktake={stocktake} showing={edit @showing}/>
  </main>
}

view Progress(stocktake: Stocktake) {
  live counted = stocktake.lines.count((_, line) => line.count is not none)

  <label class="count-progress">
    <span><b>"{@counted} of {stocktake.lines.size}"</b>" counted"</span>
    <progress max={stocktake.lines.size} value={@counted}></progress>
  </label>
}
