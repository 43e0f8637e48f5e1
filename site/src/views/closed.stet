// The screen for a count that's closed.
import browser
import icons { Icon }
import locale
import ../report_file { report_csv }
import ../rules/report { Report }
import ../rules/stocktake { Settings }
import ./adjustments { Adjustments }
import ./all_lines { AllLines }
import ./mixup_cards { MixupCards }
import ./parts { Signed }
import ./wording { lines, signed_money }

pub view Closed(report: Report, settings: Settings) {
  <main class="stack report">
    <header class="title-bar">
      <hgroup>
        <h1>{settings.title}</h1>
        <p>
          <Icon name={icons.lock}/>
          " Closed, and compared with the records of {locale.date_time(settings.records_at)}."
        </p>
      </hgroup>
      <div class="row">
        <button on.click={Window.print()}><Icon name={icons.printer}/>"Print"</button>
        <button
          class="primary"
          on.click={Files.download(
            File([report_csv(report, settings.currency)], "{settings.title}.csv")
          )}
        >
          <Icon name={icons.download}/>"Download CSV"
        </button>
      </div>
    </header>
    <Totals report={report} currency={settings.currency}/>
    <section class="stack">
      <hgroup>
        <h2>"Likely mix-ups"</h2>
        <p>"These goods are probably misplaced or mistaken, and not lost."</p>
      </hgroup>
      <MixupCards report={report} currency={settings.currency}/>
    </section>
    <section class="stack">
      <hgroup>
        <h2>"Adjustments"</h2>
        <p>"What no mix-up explains, with the largest value first."</p>
      </hgroup>
      <Adjustments
        report={report}
        listed={report.adjustments}
        label="Adjustments"
        class="adjustments"
        currency={settings.currency}
      />
    </section>
    if not report.held_back.is_empty() { <HeldBack report={report} currency={settings.currency}/> }
    <section class="stack screen-only">
      <hgroup>
        <h2>"Every line"</h2>
        <p>"From the records to what’s on hand. An uncounted line’s record is left alone."</p>
      </hgroup>
      <AllLines report={report}/>
    </section>
  </main>
}

view HeldBack(report: Report, currency: Str) {
  <section class="stack">
    <hgroup>
      <h2>"Held back"</h2>
      <p>
        "An uncounted shelf could explain these, so they aren’t adjusted. They come to "
        <b class="held-total">{signed_money(report.held_back_total(), currency)}</b>
        ", which isn’t in the totals above."
      </p>
    </hgroup>
    <Adjustments
      report={report}
      listed={report.held_back}
      label="Held back"
      class="held-back"
      currency={currency}
    />
  </section>
}

view Totals(report: Report, currency: Str) {
  live counted = report.findings.count(it => it.reckoning is not none)
  live exact = report.findings.count(it => it.reckoning?.difference == 0)

  <dl class="stats card">
    <div>
      <dt>"Real losses"</dt>
      <dd>
        <Signed sign={report.losses().units}>{signed_money(report.losses(), currency)}</Signed>
      </dd>
      <dd>"on {lines(report.adjustments.count(it => it.units < 0))}"</dd>
    </div>
    <div>
      <dt>"Surplus"</dt>
      <dd>
        <Signed sign={report.surplus().units}>{signed_money(report.surplus(), currency)}</Signed>
      </dd>
      <dd>"on {lines(report.adjustments.count(it => it.units > 0))}"</dd>
    </div>
    <div>
      <dt>"Likely mix-ups"</dt>
      <dd>{report.pairs.size}</dd>
      <dd>"{signed_money(report.cost_gaps(), currency)} in value"</dd>
    </div>
    <div>
      <dt>"Net change"</dt>
      <dd>{signed_money(report.net_change(), currency)}</dd>
      <dd>"at cost"</dd>
    </div>
    <div>
      <dt>"Lines that agree"</dt>
      <dd>"{@exact} of {@counted}"</dd>
      <dd>"{report.findings.size - @counted} uncounted"</dd>
    </div>
  </dl>
}
