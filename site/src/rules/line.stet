// A line of the sheet has all that a counter may see, so it has no expected quantity.
import json { Json }
import ./item { Item, Place, Units }
import ./movement { Count, Movement, Reckoning }

// `is_found` marks a line that a counter added, for goods that the records don't have there.
// When a line is sent back, its count moves to `first_count`, which leaves an empty recount cell.
pub data Line is Json {
  item: Item,
  is_found: Bool = false,
  count: Count? = none,
  first_count: Count? = none,
  movements: List<Movement> = [],
}

pub fn Line.is_recount(self) -> Bool { @first_count is not none }

pub fn Line.has_close_call(self) -> Bool {
  @count is some(count) and @movements.any(movement => movement.is_close_call(count.at))
}

// A new entry is a new look at the shelf, unless its time was typed, as from a paper sheet.
pub fn Line.stamp(self, entry: Str, units: Units, now: Moment) -> Count {
  claim result.entry == entry and result.units == units
  claim result.is_time_typed == (@count?.is_time_typed else false)
  claim if result.is_time_typed { @count?.at == result.at } else { result.at == now }

  match @count {
    some(earlier) if earlier.is_time_typed => Count { ..earlier, entry, units }
    else => Count { entry, units, at: now }
  }
}

// What a closed count says about a line. An uncounted one has no reckoning.
pub data Finding { place: Place, line: Line, on_record: Int, reckoning: Reckoning? }

pub fn Finding.difference(self) -> Int {
  claim if @reckoning is some(sums) { result == sums.difference } else { result == 0 }

  @reckoning?.difference else 0
}
