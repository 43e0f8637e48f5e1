// The shortages and overages that seem to explain each other.
import icons { Icon }
import ../rules/line { Finding }
import ../rules/mixups { Split }
import ../rules/netting { Pair }
import ../rules/report { Report }
import ../state/closing
import ../state/work
import ./parts { LineName, Signed }
import ./wording { signed, signed_money, with_counter }

pub view MixupCards(report: Report, currency: Str) {
  if report.pairs.is_empty() { <p class="muted">"No shortage is matched by an overage."</p> }
  <ul class="mixups" tabindex="-1">
    for pair in report.pairs key "{pair.short} {pair.over}" {
      <MixupCard report={report} pair={pair} currency={currency}/>
    }
  </ul>
  if not work.splits.is_empty() {
    <p class="muted">
      "You’ve turned down {work.splits.size.with_noun("pair", "pairs")}. "
      <button class="link" on.click={closing.forget_splits()}>"Pair them again"</button>
    </p>
  }
}

view MixupCard(report: Report, pair: Pair, currency: Str) {
  live short = report.findings[pair.short]
  live over = report.findings[pair.over]

  <li class="card">
    <header>
      <span
        class="badge"
        class.hue-1={pair.cause == :wrong_shelf}
        class.hue-4={pair.cause == :lookalike}
      >
        {pair.cause.label}
      </span>
      <button
        class="small"
        aria-label="Not a mix-up: {@short.place.sku} at {@short.place.shelf} and {@over.place.sku} at {@over.place.shelf}"
        on.click={closing.add_split(Split { short: @short.place, over: @over.place })}
      >
        "Not a mix-up"
      </button>
    </header>
    <Side finding={@short}/>
    <p class="link-line"><Icon name={icons.move_down}/>{pair.units.with_noun("unit", "units")}</p>
    <Side finding={@over}/>
    <p class="advice">
      match pair.cause {
        :wrong_shelf => "Move {pair.units} back to {@short.place.shelf}, or transfer the record to {@over.place.shelf}."
        :lookalike => "Rebook {pair.units} from SKU {@short.place.sku} to SKU {@over.place.sku}."
      }
      if report.cost_gap(pair) != 0 {
        " The value changes by {signed_money(report.cost_gap(pair), currency)}."
      }
    </p>
  </li>
}

view Side(finding: Finding) {
  <div class="mixup-side">
    <LineName
      shelf={finding.place.shelf}
      name={finding.line.item.name}
      detail={with_counter(finding.place.sku, finding.line.count)}
    />
    <Signed sign={finding.difference()}>{signed(finding.difference())}</Signed>
  </div>
}
