// The screen for a count that's closed.
import icons { Icon }
import locale
import ../rules/stocktake { Settings }

pub view Closed(settings: Settings) {
  <main class="stack report">
    <header class="title-bar">
      <hgroup>
        <h1>{settings.title}</h1>
        <p>
          <Icon name={icons.lock}/>
          " Closed, and compared with the records of {locale.date_time(settings.records_at)}."
        </p>
      </hgroup>
    </header>
  </main>
}
