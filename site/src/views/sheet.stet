// The count sheet, in shelf order.
import fields
import icons { Icon }
import extra/data_table { column }
import ../rules/cell { Cell }
import ../rules/item { Label, Place }
import ../rules/shelf_order { in_shelf_order }
import ../state/drafts
import ../state/entries
import ../state/work
import ./count_cell { CountCell, begin_press, cell_id, end_press }
import ./found_dialog { FoundDialog }
import ./parts { LineName }
import ./practice_parts { PracticeTip, ShelfPicture }
import ./time_dialog { TimeDialog }
import ./wording { time_text, with_counter }

pub table Showing | label: Str      | when_empty: Str {
  everything      | "All lines"     | "This sheet has no lines."
  uncounted       | "Left to count" | "Every line has been counted."
  recounts        | "Recounts"      | "No lines have been sent back."
}

data SheetRow is fields.Fields { place: Place, name: Text }

pub view Sheet(cells: Map<Place, Cell>, records_at: Moment, edit showing: Showing) {
  // A line stays under "Left to count" once it's visited, so that no row jumps while someone types.
  var visited = Set<Place>()
  var timed_place: Place? = none
  var is_adding = false
  live is_locked = work.tally?.is_handed_in == true
  live places = cells.keys()
  live walk = in_shelf_order(@places)
  live shown = @walk.filter(place => is_shown(place, cells[place]))
  live rows = @shown.map(place => SheetRow { place, name: cells[place].label.name })
  live columns = [
    column("name", "Shelf and item", sortable: false, also_shows: ["place.shelf", "place.sku"]),
    column("count", "Count", width: 310, has_data: false),
    column("time", "Counted at", width: 150, cell_class: "time-column", has_data: false),
  ]
  live table = data_table.table(@rows, row => row.place.id(), @columns, is_paged: false)

  fn is_shown(place: Place, cell: Cell) -> Bool {
    match @showing {
      :everything => true
      :uncounted => cell.count is none or @visited.has(place) or drafts.all.has(place)
      :recounts => cell.is_recount
    }
  }

  fn neighbor(from: SheetRow, step: Int) -> Place? {
    matching = @table.matching_rows().filter(row => cells[row.place].access == :open)
    matching.get((try matching.find(from)) + step)?.place
  }

  // A row that's out of view isn't drawn, so it has to be revealed before it can take the focus.
  fn go_to(place: Place) {
    Window.reveal_row("sheet", place.id())
    Window.focus(cell_id(place))
  }

  fn show_found(place: Place) {
    (@is_adding, @showing) = (false, :everything)
    @table.show(data_table.Query {})
    go_to(place)
  }

  <div class="stack">
    if work.is_practice { <PracticeTip/> }
    <div class="row screen-only">
      <data_table.Search table={@table} label="Find a shelf or item"/>
      <div class="segmented" role="group" aria-label="Lines to show">
        for choice in Showing.all {
          <button
            aria-pressed={@showing == choice}
            on.click={(@showing, @visited) = (choice, Set())}
          >
            {choice.label}
          </button>
        }
      </div>
      <button class="end ghost wide-only" on.click={Window.print()}>
        <Icon name={icons.printer}/>"Print the sheet"
      </button>
      if not @is_locked {
        <button on.click={@is_adding = true}>
          <Icon name={icons.package_plus}/>"Add a found item"
        </button>
      }
    </div>
    <data_table.Table
      table={@table}
      label="Count sheet"
      empty={@showing.when_empty}
      id="sheet"
      class="ledger sheet"
      on.mousedown={begin_press()}
      on.mouseup={end_press()}
      on.mouseleave={end_press()}
      on.keyup={end_press()}
    >
      view cell(row, field) {
        cell = cells.get(row.place) else return
        match field {
          "name" => <NameCell place={row.place} cell={cell} records_at={records_at}/>
          "count" if cell.access is :out(counter) => <p class="holder muted">
            "Out with {counter}"
          </p>
          "count" => <div on.focusin={@visited.add(row.place)}>
            <CountCell
              place={row.place}
              cell={cell}
              records_at={records_at}
              neighbor={step => neighbor(row, step)}
              on.go_to={go_to(value)}
            />
          </div>
          else => <TimeCell
            place={row.place}
            cell={cell}
            records_at={records_at}
            on.edit={@timed_place = row.place}
          />
        }
      }
    </data_table.Table>
    if not @is_locked { <EntryHint/> }
    if @is_adding {
      <FoundDialog on.add={show_found(value)} on.close={@is_adding = false}/>
    }
    if @timed_place is some(place) and cells.get(place) is some(cell) {
      <TimeDialog place={place} cell={cell} records_at={records_at} on.close={@timed_place = none}/>
    }
  </div>
}

view NameCell(place: Place, cell: Cell, records_at: Moment) {
  <div class="name-cell">
    <LineName
      shelf={place.shelf}
      name={cell.label.name}
      detail={with_counter("{place.sku} · {packing(cell.label)}", cell.count)}
    />
    if work.is_practice {
      <ShelfPicture place={place} cell={cell} records_at={records_at}/>
    }
  </div>
}

// An uncounted line has no time, so one that was added by mistake is removed from here.
view TimeCell(place: Place, cell: Cell, records_at: Moment, on.edit) {
  if cell.count is some(count) {
    if cell.access == :open {
      <button class="count-time ghost small" title="Change the time" on.click={on.edit()}>
        {time_text(count.at, records_at)}<Icon name={icons.pencil}/>
      </button>
    } else {
      <span class="count-time">{time_text(count.at, records_at)}</span>
    }
  } else if cell.is_found and cell.access == :open {
    <button
      class="ghost small"
      aria-label="Remove {cell.label.name} from {place.shelf}"
      on.click={
        drafts.drop(place)
        entries.remove_found(place)
      }
    >
      "Remove"
    </button>
  }
}

view EntryHint() {
  <small class="muted screen-only">
    "Type “40”, “3 cases plus 4”, “3c4” or “5x8”, and press Enter. A bare shelf is “0”. "
    "An empty cell is uncounted, and is never written off."
  </small>
}

fn packing(label: Label) -> Text {
  if label.case_size is some(size) { "cases of {size}" } else { "loose" }
}
