// What's been typed into cells and not yet saved. It's kept here, since a row that scrolls out of
// view loses its own vars.
import ./rules/entry { read_entry }
import ./rules/item { Place }
import ./rules/line { Line }
import ./state

// Half an entry isn't called a mistake until someone tries to save it.
pub data Draft { text: Text, typed_at: Moment, was_refused: Bool = false }

pub var all = Map<Place, Draft>()

task forget_with_their_count {
  restart on state.count_number

  @all.clear()
}

pub fn write(place: Place, text: Str) { @all[place] = Draft { text, typed_at: Clock.now() } }
pub fn drop(place: Place) { @all.swap_remove(place) }

// Returns false if the cell has an entry that couldn't be saved.
pub fn save(place: Place, line: Line) -> ignorable Bool {
  draft = copy (@all.get(place) else return true)
  entry = draft.text.trim()
  units = read_entry(entry, line.item.case_size) catch _ {
    @all[place].was_refused = true
    return false
  }

  // Goods may have moved since, if the entry was left in its cell.
  count = units.map(total => line.stamp(entry, total, draft.typed_at))
  if not state.set_count(place, count) { return false }
  drop(place)
  true
}
