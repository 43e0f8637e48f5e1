// What a count keeps of one SKU on one shelf, apart from its expected quantity. That includes its
// cost and its earlier counts, so whoever is counting is shown a `Cell` instead.
import json { Json }
import ./item { Item, Place }
import ./movement { Count, Movement, Reckoning }

// `is_found` marks a line that a counter added, for goods that the records don't have there.
// When a line is sent back, its count moves to `first_count`, which leaves an empty recount cell.
// If it's sent back once more, its recount moves to `second_count`.
pub data Line is Json {
  item: Item,
  is_found: Bool = false,
  count: Count? = none,
  first_count: Count? = none,
  second_count: Count? = none,
  movements: List<Movement> = [],
}

pub fn Line.is_recount(self) -> Bool { @first_count is not none }

pub fn Line.earlier_counts(self) -> List<Count> {
  [@first_count, @second_count].filter_map(count => count)
}

pub fn Line.sent_back(self) -> Line {
  if @is_recount() {
    Line { ..self, count: none, second_count: @count }
  } else {
    Line { ..self, count: none, first_count: @count }
  }
}

// Undoes the last `sent_back`, for a line whose cell is empty.
pub fn Line.put_back(self) -> Line {
  if @second_count is none {
    Line { ..self, count: @first_count, first_count: none }
  } else {
    Line { ..self, count: @second_count, second_count: none }
  }
}

pub fn Line.has_close_call(self) -> Bool {
  @count is some(count) and @movements.any(movement => movement.is_close_call(count.at))
}

// What a closed count says about a line. An uncounted one has no reckoning. `earlier` has one for
// each count that was sent back, in order, which allows for the movements up to that count's time.
pub data Finding {
  place: Place,
  line: Line,
  on_record: Int,
  reckoning: Reckoning?,
  earlier: List<Reckoning> = [],
}

pub fn Finding.difference(self) -> Int {
  claim if @reckoning is some(sums) { result == sums.difference } else { result == 0 }

  @reckoning?.difference else 0
}
