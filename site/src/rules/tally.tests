import ./examples { assign, begin, counted, jam, minute, record, tea }
import ./stocktake { Stocktake }

const spare = Place { shelf: "B1", sku: "TEA" }
const stray = Place { shelf: "C7", sku: "JAM" }

// The sheet has just the tea at A1.
fn open_sheet() -> Tally {
  var stocktake = begin([tea, jam, spare].map(place => record(place, 40)))
  _ = stocktake.hand_out("1", assign("Red", "A1", "A1"), Set())
  Tally(BlankSheet(stocktake, "1"))
}

test "any item on the stock list can be found, wherever the count had no line for it" {
  var tally = open_sheet()
  tally.add_found(stray)
  expect tally.add_found(each(tea, spare, stray)) fails Refusal.line_exists
  expect tally.add_found(Place { shelf: "C7", sku: "GIN" }) fails Refusal.no_such_item
  expect tally.set_count(spare, counted(3)) fails Refusal.no_such_line
  expect tally.remove_found(tea) fails Refusal.no_such_line
  expect tally.cells().map((_, cell) => cell.is_found) == [false, true]
}

test "a sheet has no file until it's handed in, and then nothing can change" {
  var tally = open_sheet()
  tally.set_count(tea, counted(39))
  tally.add_found(stray)
  expect tally.filled() is none
  tally.hand_in()
  expect tally.filled()?.counts.get(tea) == counted(39)
  expect tally.set_count(tea, none) fails Refusal.handed_in
  expect tally.set_time(tea, minute(5)) fails Refusal.handed_in
  expect tally.remove_found(stray) fails Refusal.handed_in
}

type Step = enter(u8, at: i8, Retyping?) | empty | set_time(i8) | add | remove

test "a counter's cells behave as the lead's do" (steps: List<(Bool, Step)>) {
  var tally = open_sheet(), alone = begin([record(tea, 40)])
  for (is_stray, step) in steps {
    place = if is_stray { stray } else { tea }
    expect is_taken_by_counter(edit tally, place, step) == is_taken_by_lead(edit alone, place, step)
    expect tally.cells() == alone.cells()
  }
}

fn typed(units: u8, at: i8) -> Typed { Typed { entry: "{units}", units, at: minute(at) } }

fn is_taken_by_counter(edit tally: Tally, place: Place, step: Step) -> Bool {
  {
    match step {
      :enter(units, at, answer) => tally.enter(place, typed(units, at), answer)
      :empty => tally.set_count(place, none)
      :set_time(at) => tally.set_time(place, minute(at))
      :add => tally.add_found(place)
      :remove => tally.remove_found(place)
    }
  } catch _ {
    return false
  }

  true
}

fn is_taken_by_lead(edit alone: Stocktake, place: Place, step: Step) -> Bool {
  {
    match step {
      :enter(units, at, answer) => alone.enter(place, typed(units, at), answer)
      :empty => alone.set_count(place, none)
      :set_time(at) => alone.set_time(place, minute(at))
      :add => alone.add_found(place, record(place, 0).item)
      :remove => alone.remove_found(place)
    }
  } catch _ {
    return false
  }

  true
}
