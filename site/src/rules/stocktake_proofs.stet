// The claims that compare two calls.
part of stocktake

// These are all the changes to a count but `send_back`, `check` and `close`, which have to use its
// records, and those in stocktake_sheets.stet, whose claims say what they do without naming the
// records.
pub type Edit =
  | set_count(Count?)
  | enter(Typed, Retyping?)
  | set_time(Moment)
  | add_movement(Movement)
  | remove_movement(Movement)
  | add_found(Item)
  | remove_found

// Whatever the records expect, an edit leaves the same sheet, and gets the same refusal or none.
pub fn edits_are_blind(
  take stocktake: Stocktake,
  other_records: Map<Place, OnRecord>,
  place: Place,
  change: Edit,
) -> Bool fails nothing {
  claim result

  var twin = Stocktake { ..stocktake, on_record: other_records }
  refusal = attempt(edit stocktake, place, change)
  twin_refusal = attempt(edit twin, place, change)
  refusal == twin_refusal and stocktake.lines == twin.lines
}

fn attempt(edit stocktake: Stocktake, place: Place, change: Edit) -> Refusal? {
  {
    match change {
      :set_count(count) => stocktake.set_count(place, count)
      :enter(typed, answer) => stocktake.enter(place, typed, answer)
      :set_time(at) => stocktake.set_time(place, at)
      :add_movement(movement) => stocktake.add_movement(place, movement)
      :remove_movement(movement) => stocktake.remove_movement(place, movement)
      :add_found(item) => stocktake.add_found(place, item)
      :remove_found => stocktake.remove_found(place)
    }
  } catch refusal {
    return refusal
  }

  none
}

// A second check straight after the first changes nothing, and says so.
pub fn second_check_is_idle(take stocktake: Stocktake, unsaved: Set<Place>) -> Bool {
  claim result

  _ = stocktake.check(unsaved)
  checked_once = copy stocktake
  stocktake.check(unsaved) == Checked { sent_back: 0, put_back: 0 } and stocktake == checked_once
}
