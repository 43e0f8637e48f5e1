// What's been typed into cells and isn't yet a count. It's stored, so that it outlasts a reload,
// and so that no other tab closes the count without it.
import json { Json }
import storage
import ./rules/entry { read_entry }
import ./rules/item { Place }
import ./rules/line { Line }
import ./state

// Half an entry isn't called a mistake until someone tries to save it.
pub data Draft is Json {
  text: Text,
  typed_at: Moment,
  count_number: Int,
  was_refused: Bool = false,
}

live stored = storage.slot("drafts", Map<Place, Draft>(), area: :unsent)

// A tab that's behind can still write a draft for a count or a line that has gone.
pub live all = @stored.value.filter((place, draft) => {
  draft.count_number == state.count_number and state.current?.lines.has(place) == true
})

pub fn write(place: Place, text: Str) {
  put(place, Draft { text, typed_at: Clock.now(), count_number: state.count_number })
}

fn put(place: Place, draft: Draft) { @stored.change(it => it[place] = copy draft) }

pub fn drop(place: Place) { _ = @stored.change(it => it.swap_remove(place)) }
pub fn drop_all() { @stored.set(Map()) }
pub fn read_again() { @stored.read_again() }

// Returns false if the cell has an entry that couldn't be saved.
pub fn save(place: Place, line: Line) -> ignorable Bool {
  draft = copy (@all.get(place) else return true)
  entry = draft.text.trim()
  units = read_entry(entry, line.item.case_size) catch _ {
    put(place, Draft { ..draft, was_refused: true })
    return false
  }

  // Goods may have moved since, if the entry was left in its cell.
  count = units.map(total => line.stamp(entry, total, draft.typed_at))
  if not state.set_count(place, count) { return false }
  drop(place)
  true
}
