// What's been typed into cells and isn't yet a count. It's stored, so that it outlasts a reload,
// and so that no other tab closes the count without it.
import json { Json }
import storage
import ../rules/cell { Cell, Retyping, Typed, time_in_question }
import ../rules/entry { read_entry }
import ../rules/item { Place }
import ./entries
import ./work

// Half an entry isn't called a mistake until someone tries to save it. `refused_at` keeps the time
// of the cell's first refused entry while it's being mended.
pub data Draft is Json {
  text: Text,
  typed_at: Moment,
  count_number: Int,
  was_refused: Bool = false,
  refused_at: Moment? = none,
}

// Returns the time that a correction would keep, if this can't be saved without an answer.
pub fn Draft.time_in_question(self, cell: Cell) -> Moment? {
  if @text.is_blank() or @was_refused {
    none
  } else {
    time_in_question(cell.count, @typed_at, @refused_at)
  }
}

live stored = storage.slot("drafts", Map<Place, Draft>(), area: :unsent)

// A tab that's behind can still write a draft for a count or a line that has gone, or gone out.
pub live all = @stored.value.filter((place, draft) => {
  draft.count_number == work.count_number and work.cells.get(place)?.access == :open
})

pub fn write(place: Place, text: Str) {
  refused_at = match @all.get(place) {
    some(earlier) if earlier.was_refused => some(earlier.refused_at else earlier.typed_at)
    earlier => earlier?.refused_at
  }

  put(place, Draft { text, typed_at: Clock.now(), count_number: work.count_number, refused_at })
}

fn put(place: Place, draft: Draft) { @stored.change(it => it[place] = copy draft) }

pub fn drop(place: Place) { _ = @stored.change(it => it.swap_remove(place)) }
pub fn drop_all() { @stored.set(Map()) }

// Gives the cells that have an unsaved entry. It reads the drafts again, since another tab may have
// begun one without this one hearing.
pub fn read_unsaved() -> Set<Place> {
  @stored.read_again()
  Set.of(@all.keys())
}

// This stops a draft for a line that's out from showing up once the line is back.
pub fn drop_hidden() {
  shown = read_unsaved()
  if shown.size < @stored.value.size { @stored.set(@all) }
}

// Returns false if the cell has an entry that couldn't be saved.
pub fn save(place: Place, cell: Cell, answer: Retyping? = none) -> ignorable Bool {
  draft = copy (@all.get(place) else return true)
  entry = draft.text.trim()
  units = read_entry(entry, cell.label.case_size) catch _ {
    put(place, Draft { ..draft, was_refused: true })
    return false
  }

  if answer is none and draft.time_in_question(cell) is not none { return false }
  is_saved = if units is some(total) {
    // Goods may have moved since, if the entry was left in its cell.
    typed = Typed { entry, units: total, at: draft.typed_at, refused_at: draft.refused_at }
    entries.save_entry(place, typed, answer)
  } else {
    entries.remove_count(place)
  }

  if is_saved { drop(place) }
  is_saved
}
