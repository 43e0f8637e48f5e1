// A line of the sheet has all that a counter may see, so it has no expected quantity.
import json { Json }
import ./item { Item, Place, Units }
import ./movement { Count, Movement, Reckoning }

// `is_found` marks a line that a counter added, for goods that the records don't have there.
// When a line is sent back, its count moves to `first_count`, which leaves an empty recount cell.
// If it's sent back once more, its recount moves to `second_count`.
pub data Line is Json {
  item: Item,
  is_found: Bool = false,
  count: Count? = none,
  first_count: Count? = none,
  second_count: Count? = none,
  movements: List<Movement> = [],
}

pub fn Line.is_recount(self) -> Bool { @first_count is not none }

pub fn Line.earlier_counts(self) -> List<Count> {
  [@first_count, @second_count].filter_map(count => count)
}

pub fn Line.sent_back(self) -> Line {
  if @is_recount() {
    Line { ..self, count: none, second_count: @count }
  } else {
    Line { ..self, count: none, first_count: @count }
  }
}

pub fn Line.has_close_call(self) -> Bool {
  @count is some(count) and @movements.any(movement => movement.is_close_call(count.at))
}

// An entry that's ready to save. If it mends one that was refused, `refused_at` is that one's time.
pub data Typed { entry: Text, units: Units, at: Moment, refused_at: Moment? = none }

pub type Retyping = correction | counted_again

const quick_retyping = 2m

// Returns the time of the entry that's being retyped, if that's so long ago that someone has to
// say whether to keep it. A refused entry is unsaved, so it doesn't displace a count's time.
pub fn Line.time_in_question(self, typed_at: Moment, refused_at: Moment?) -> Moment? {
  earlier = @count?.at else try refused_at
  if typed_at > earlier + quick_retyping { earlier } else { none }
}

// Returns the count that an entry makes, or none until it has the answer that it needs.
pub fn Line.stamp(self, typed: Typed, answer: Retyping?) -> Count? {
  new_look = Count { entry: typed.entry, units: typed.units, at: typed.at }
  corrected = match @count {
    some(earlier) => Count { ..earlier, entry: typed.entry, units: typed.units }
    none => Count { ..new_look, at: typed.refused_at else typed.at }
  }

  match answer {
    some(:correction) => corrected
    some(:counted_again) => new_look
    none if @time_in_question(typed.at, typed.refused_at) is not none => none
    // A time that was set by hand, as from a paper sheet, is only given up when someone says so.
    none => if corrected.is_time_typed { Count { ..corrected, counter: none } } else { new_look }
  }
}

// What a closed count says about a line. An uncounted one has no reckoning. `earlier` has one for
// each count that was sent back, in order, which allows for the movements up to that count's time.
pub data Finding {
  place: Place,
  line: Line,
  on_record: Int,
  reckoning: Reckoning?,
  earlier: List<Reckoning> = [],
}

pub fn Finding.difference(self) -> Int {
  claim if @reckoning is some(sums) { result == sums.difference } else { result == 0 }

  @reckoning?.difference else 0
}
