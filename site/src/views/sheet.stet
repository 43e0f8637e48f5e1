// The count sheet, in shelf order.
import fields
import extra/data_table { column }
import ../drafts
import ../rules/item { Item, Place }
import ../rules/line { Line }
import ../rules/shelf_order { in_shelf_order }
import ../rules/stocktake { Stocktake }
import ./count_cell { CountCell }
import ./parts { LineName }
import ./time_dialog { TimeDialog }
import ./wording { time_text }

pub table Showing | label: Str      | when_empty: Str {
  everything      | "All lines"     | "This sheet has no lines."
  uncounted       | "Left to count" | "Every line has been counted."
  recounts        | "Recounts"      | "No lines have been sent back."
}

// `number` is the line's position in shelf order.
data SheetRow is fields.Fields { number: Int, place: Place, name: Text }

pub view Sheet(stocktake: Stocktake, edit showing: Showing) {
  // A line stays under "Left to count" once it's visited, so that no row jumps while someone types.
  var visited = Set<Place>()
  var timed_place: Place? = none
  live places = stocktake.lines.keys()
  live walk = in_shelf_order(@places)
  live all_rows = List.filled_by(@walk.size, number => {
    SheetRow { number, place: @walk[number], name: stocktake.lines[@walk[number]].item.name }
  })

  live rows = @all_rows.filter(row => is_shown(row.place, stocktake.lines[row.place]))
  live columns = [
    column("name", "Shelf and item", sortable: false, also_shows: ["place.shelf", "place.sku"]),
    column("count", "Count", width: 330, cell_class: "count-column", has_data: false),
    column("time", "Counted at", width: 160, cell_class: "time-column", has_data: false),
  ]
  live table = data_table.table(@rows, row => row.place.id(), @columns, is_paged: false)

  fn is_shown(place: Place, line: Line) -> Bool {
    match @showing {
      :everything => true
      :uncounted => line.count is none or @visited.has(place) or drafts.all.has(place)
      :recounts => line.is_recount()
    }
  }

  fn move(from: SheetRow, step: Int) {
    shown = @table.matching_rows()
    position = shown.find(from) else return
    if shown.get(position + step) is some(next) { Window.focus("count-{next.number}") }
  }

  <div class="stack">
    <div class="row toolbar">
      <data_table.Search table={@table} label="Find a shelf or item"/>
      <div class="segmented" role="group" aria-label="Lines to show">
        for choice in Showing.all {
          <button
            aria-pressed={@showing == choice}
            on.click={(@showing, @visited) = (choice, Set())}
          >
            {choice.label}
          </button>
        }
      </div>
    </div>
    <data_table.Table table={@table} label="Count sheet" empty={@showing.when_empty} class="sheet">
      view cell(row, field) {
        line = stocktake.lines.get(row.place) else return
        match field {
          "name" => <LineName
            shelf={row.place.shelf}
            name={row.name}
            detail="{row.place.sku} · {packing(line.item)}"
          />
          "count" => <div on.focusin={@visited.add(row.place)}>
            <CountCell
              id="count-{row.number}"
              place={row.place}
              line={line}
              on.move={move(row, value)}
            />
          </div>
          else => if line.count is some(count) {
            <button
              class="count-time ghost small"
              title="Change the time"
              on.click={@timed_place = row.place}
            >
              {time_text(count.at, stocktake.settings)}
            </button>
          }
        }
      }
    </data_table.Table>
    <small class="muted sheet-hint">
      "Type "
      <code>"40"</code> ", "
      <code>"3 cases plus 4"</code> ", "
      <code>"3c4"</code>
      " or "
      <code>"5x8"</code>
      ", and press Enter. A bare shelf is "
      <code>"0"</code>
      ". An empty cell is uncounted, and is never written off."
    </small>
    if @timed_place is some(place) and stocktake.lines.get(place) is some(line) {
      <TimeDialog
        place={place}
        line={line}
        records_at={stocktake.settings.records_at}
        on.close={@timed_place = none}
      />
    }
  </div>
}

fn packing(item: Item) -> Text {
  if item.case_size is some(size) { "cases of {size}" } else { "loose" }
}
