// What's left to write off, write on or hold back, once the mix-ups are set aside.
import fields
import extra/data_table { column }
import ../rules/item { Money }
import ../rules/report { Adjustment, Report }
import ./parts { LineName, Signed }
import ./wording { notes, signed, signed_money, with_counter }

data AdjustmentRow is fields.Fields { position: Size, units: Int, value: Money }

pub view Adjustments(
  report: Report,
  listed: [Adjustment],
  label: Str,
  class: Literal,
  currency: Str,
) {
  live rows =
    listed.map(it => AdjustmentRow { position: it.position, units: it.units, value: it.value })

  live largest = @rows.first()?.value.abs() else 0
  live columns = [
    column("item", "Shelf and item", has_data: false),
    column("units", "Units", sortable: false, width: 90),
    column("value", "Value", sortable: false, width: 140),
    column("bar", "Loss or surplus", width: 200, cell_class: "wide-only", has_data: false),
  ]
  live table = data_table.table(@rows, row => "{row.position}", @columns, is_paged: false)

  <data_table.Table
    table={@table}
    label={label}
    class="ledger {class}"
    empty="There’s nothing to write off, or to write on."
  >
    view cell(row, field) {
      match field {
        "item" => <NameCell report={report} position={row.position} currency={currency}/>
        "units" => <Signed sign={row.units}>{signed(row.units)}</Signed>
        "value" => <Signed sign={row.units}>{signed_money(row.value, currency)}</Signed>
        else => <ValueBar value={row.value} largest={@largest}/>
      }
    }
  </data_table.Table>
}

view NameCell(report: Report, position: Size, currency: Str) {
  live finding = report.findings[position]
  live sentences = notes(report, position, currency)

  <div class="name-cell">
    <LineName
      shelf={@finding.place.shelf}
      name={@finding.line.item.name}
      detail={with_counter(@finding.place.sku, @finding.line.count)}
    />
    if not @sentences.is_empty() { <small class="muted notes">{@sentences.join(" ")}</small> }
  </div>
}

// A loss reaches left from the middle, and a surplus right.
view ValueBar(value: Money, largest: Money) {
  live percent = 50.0 * F64(value.abs().units) / F64(max(1, largest.units))

  <span class="bar-track" aria-hidden="true">
    <span class="bar" class.loss={value < 0} style.width="{@percent}%"></span>
  </span>
}
