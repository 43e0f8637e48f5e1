// Enters counts, their times, found items and movements. Each says why if it's refused.
import ../rules/cell { Retyping, Typed }
import ../rules/item { Place }
import ../rules/movement { Movement }
import ../rules/refusal { Refusal }
import ../rules/stocktake { Stocktake }
import ../rules/tally { Tally }
import ../rules/twins { unlisted_shelves }
import ./work

pub fn save_entry(place: Place, typed: Typed, answer: Retyping?) -> Bool {
  change_cell(it => it.enter(place, typed, answer), it => it.enter(place, typed, answer))
}

pub fn remove_count(place: Place) -> Bool {
  change_cell(it => it.set_count(place, none), it => it.set_count(place, none))
}

pub fn set_time(place: Place, at: Moment) {
  change_cell(it => it.set_time(place, at), it => it.set_time(place, at))
}

pub fn add_found(place: Place) -> Bool {
  change_cell(
    it => it.add_found(place, it.items().get(place.sku) else fail Refusal.no_such_item),
    it => it.add_found(place),
  )
}

pub fn remove_found(place: Place) {
  change_cell(it => it.remove_found(place), it => it.remove_found(place))
}

// Changes the count or the sheet, whichever this browser has.
fn change_cell(
  in_count: pure fn(edit Stocktake) fails Refusal,
  in_sheet: pure fn(edit Tally) fails Refusal,
) -> ignorable Bool {
  if not work.is_still_current(work.count_number) { return false }
  work.change(it => {
    if edit it.stocktake is some(stocktake) {
      in_count(edit stocktake)
    } else if edit it.tally is some(sheet) {
      in_sheet(edit sheet)
    } else {
      fail Refusal.closed
    }
  }) is not none
}

// Adds them all, or else none. Their recorded twins have to be among those that are `listed`.
pub fn add_movements(movements: [(Place, Movement)], listed: [(Place, Movement)]) -> Bool {
  if not work.is_still_current(work.count_number) { return false }
  work.change_count(it => {
    twins = unlisted_shelves(it.lines, listed)
    for (place, movement) in movements {
      if twins.has((place.sku, movement)) { fail Refusal.has_twin }
      it.add_movement(place, movement)
    }
  }) is not none
}

pub fn remove_movement(place: Place, movement: Movement) -> Bool {
  if not work.is_still_current(work.count_number) { return false }
  work.change_count(it => it.remove_movement(place, movement)) is not none
}
