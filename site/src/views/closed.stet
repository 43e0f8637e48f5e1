// The screen for a count that's closed.
import icons { Icon }
import locale
import ../rules/report { Report }
import ../rules/stocktake { Settings }
import ./adjustments { Adjustments }
import ./mixup_cards { MixupCards }
import ./parts { Signed }
import ./wording { lines, signed_money }

pub view Closed(report: Report, settings: Settings) {
  <main class="stack report">
    <header class="title-bar">
      <hgroup>
        <h1>{settings.title}</h1>
        <p>
          <Icon name={icons.lock}/>
          " Closed, and compared with the records of {locale.date_time(settings.records_at)}."
        </p>
      </hgroup>
    </header>
    <Totals report={report} currency={settings.currency}/>
    <section class="stack">
      <hgroup>
        <h2>"Likely mix-ups"</h2>
        <p>"These goods are probably misplaced or mistaken, and not lost."</p>
      </hgroup>
      <MixupCards report={report} currency={settings.currency}/>
    </section>
    <section class="stack">
      <hgroup>
        <h2>"Adjustments"</h2>
        <p>"What no mix-up explains, with the largest value first."</p>
      </hgroup>
      <Adjustments report={report} currency={settings.currency}/>
    </section>
  </main>
}

view Totals(report: Report, currency: Str) {
  live counted = report.findings.count(it => it.reckoning is not none)
  live exact = report.findings.count(it => it.reckoning?.difference == 0)

  <dl class="stats card">
    <div>
      <dt>"Real losses"</dt>
      <dd>
        <Signed sign={report.losses().units}>{signed_money(report.losses(), currency)}</Signed>
      </dd>
      <dd>"on {lines(report.adjustments.count(it => it.units < 0))}"</dd>
    </div>
    <div>
      <dt>"Surplus"</dt>
      <dd>
        <Signed sign={report.surplus().units}>{signed_money(report.surplus(), currency)}</Signed>
      </dd>
      <dd>"on {lines(report.adjustments.count(it => it.units > 0))}"</dd>
    </div>
    <div>
      <dt>"Likely mix-ups"</dt>
      <dd>{report.pairs.size}</dd>
      <dd>"{signed_money(report.cost_gaps(), currency)} in value"</dd>
    </div>
    <div>
      <dt>"Net change"</dt>
      <dd>{signed_money(report.net_change(), currency)}</dd>
      <dd>"at cost"</dd>
    </div>
    <div>
      <dt>"Lines that agree"</dt>
      <dd>"{@exact} of {@counted}"</dd>
      <dd>"{report.findings.size - @counted} uncounted"</dd>
    </div>
  </dl>
}
