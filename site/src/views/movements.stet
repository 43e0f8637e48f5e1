// The movements so far, and the side of its line's count that each falls on.
import fields
import icons { Icon }
import extra/data_table { column }
import widgets/toasts
import ../rules/item { Place }
import ../rules/movement { Movement }
import ../rules/stocktake { Settings, Stocktake }
import ../state/entries
import ../state/work
import ./movement_paste { MovementPaste }
import ./parts { LineName }
import ./wording { signed, time_text }

data MovementRow is fields.Fields {
  place: Place,
  name: Text,
  movement: Movement,
  counted_at: Moment?,
}

fn MovementRow.id(self) -> Text {
  "{@place.id()} {@movement.direction.name} {@movement.reference}"
}

fn movement_rows(stocktake: Stocktake) -> List<MovementRow> {
  var rows = List<MovementRow>()
  for place, line in stocktake.lines {
    for movement in line.movements {
      rows.push(MovementRow { place, name: line.item.name, movement, counted_at: line.count?.at })
    }
  }

  rows
}

pub view Movements(stocktake: Stocktake) {
  live rows = movement_rows(stocktake)
  live columns = [
    column("name", "Item"),
    column("movement.at", "Moved", cell_class: "wrap"),
    column("timing", "Applied", cell_class: "wrap", has_data: false),
    data_table.actions_column("Remove"),
  ]
  live table = data_table.table(@rows, row => row.id(), @columns, default_sort: "movement.at")

  <div class="movements">
    <MovementPaste stocktake={stocktake}/>
    <div class="stack">
      <data_table.Table
        table={@table}
        label="Movements"
        class="ledger"
        empty="Nothing has been added. If no goods have moved, go on to Finish."
      >
        view cell(row, field) {
          movement = row.movement
          match field {
            "name" => <LineName
              shelf={row.place.shelf}
              name={row.name}
              detail="{movement.direction.label} {movement.reference}"
            />
            "movement.at" => <span class="moved">
              <b>{signed(movement.change())}</b>
              " at {time_text(movement.at, stocktake.settings.records_at)}"
            </span>
            "timing" => <TimingCell row={row} settings={stocktake.settings}/>
            else => <button
              class="ghost icon small"
              aria-label="Remove {movement.reference} of {row.name} at {row.place.shelf}"
              on.click={remove(row, @rows.map(it => (it.place, it.movement)))}
            >
              <Icon name={icons.x}/>
            </button>
          }
        }
      </data_table.Table>
      if not @rows.is_empty() { <data_table.Footer table={@table}/> }
    </div>
  </div>
}

view TimingCell(row: MovementRow, settings: Settings) {
  <span class="timing">
    if row.movement.at < settings.records_at {
      <span class="badge">"Already in the records"</span>
    } else if row.counted_at is some(counted_at) {
      if row.movement.timing(settings.records_at, counted_at) == :before_count {
        <span class="badge hue-1">
          "Before the {time_text(counted_at, settings.records_at)} count"
        </span>
      } else {
        <span class="badge hue-4">
          "After the {time_text(counted_at, settings.records_at)} count"
        </span>
      }
      if row.movement.is_close_call(counted_at) {
        " "<small class="warning">"A close call. Check both times."</small>
      }
    } else {
      <span class="badge">"Line not counted yet"</span>
    }
  </span>
}

// Undo may put it back beside a twin that's in `recorded`, but not one that's been added since.
action remove(row: MovementRow, recorded: List<(Place, Movement)>) {
  overlap if running

  number = work.count_number
  if not entries.remove_movement(row.place, row.movement) { return }
  is_undone = await toasts.show_with_button("Removed {row.movement.reference}.", "Undo")

  // The toast can outlast its count.
  if is_undone and work.count_number == number {
    _ = entries.add_movements([(row.place, row.movement)], recorded)
  }
}
