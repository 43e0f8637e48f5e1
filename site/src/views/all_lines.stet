// Every line of a closed count, with the sums that lead from its record to its difference.
import extra/data_table { column }
import ../rules/report { Report }
import ../rules/shelf_order { in_shelf_order }
import ../workings { Workings }
import ./parts { LineName, Signed }
import ./wording { signed }

pub view AllLines(report: Report) {
  live by_place = Map.of(report.findings, finding => (finding.place, Workings(finding)))
  live rows = in_shelf_order(@by_place.keys()).map(place => @by_place[place])
  live columns = [
    column("name", "Shelf and item", sortable: false, also_shows: ["place.shelf", "place.sku"]),
    column("outcome", "Result", filter: true),
    column("on_record", "Records"),
    column("moved_before", "Moved before"),
    column("expected", "Expected"),
    column("counted", "Counted"),
    column("difference", "Difference"),
    column("moved_after", "Moved after"),
    column("on_hand", "On hand"),
  ]
  live table = data_table.table(@rows, row => row.place.id(), @columns)

  <data_table.DataTable table={@table} label="Every line" class="ledger all-lines">
    view cell(row, field) {
      match field {
        "name" => <LineName shelf={row.place.shelf} name={row.name} detail={detail(row)}/>
        "outcome" => <span
          class="badge"
          class.danger={row.outcome == :short}
          class.success={row.outcome == :over}
          class.warning={row.outcome == :uncounted}
        >
          {@table.cell_text(row, field)}
        </span>
        "moved_before" => <Moved units={row.moved_before}/>
        "moved_after" => <Moved units={row.moved_after}/>
        "difference" => if row.difference is some(units) {
          <Signed sign={units}>{signed(units)}</Signed>
        }
        else => "{@table.cell_text(row, field)}"
      }
    }
  </data_table.DataTable>
}

fn detail(row: Workings) -> Text {
  if row.earlier_counts.is_empty() { return row.detail }
  "{row.detail} · first counted {row.earlier_counts}"
}

view Moved(units: Int?) {
  if units is some(moved) and moved != 0 { {signed(moved)} }
}
