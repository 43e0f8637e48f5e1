// Goods that came in or went out while the count went on, and how a count allows for them.
import json { Json }
import ./item { SomeUnits, Units }

pub table Direction | label: Str {
  receipt           | "Receipt"
  shipment          | "Shipment"
}

pub Direction is Json

pub data Movement is Json { reference: Text, direction: Direction, units: SomeUnits, at: Moment }

// `entry` is what was typed, and `units` is what it came to. Only a count that came in on a sheet
// has a `counter`.
pub data Count is Json {
  entry: Text,
  units: Units,
  at: Moment,
  is_time_typed: Bool = false,
  counter: Text? = none,
}

pub fn Movement.change(self) -> Int {
  claim result.abs() == @units and (result > 0) == (@direction == :receipt)

  match @direction {
    :receipt => @units
    :shipment => 0 - @units
  }
}

// A document moves an item at a shelf once, however often it's pasted.
pub fn Movement.is_same_document(self, other: Movement) -> Bool {
  @reference == other.reference and @direction == other.direction
}

pub type Timing = in_records | before_count | after_count

// Logs often give only the minute, which rounds down. So a tie with the records is after them, and
// a tie with the count is treated like the rest of the count's minute, as before it.
pub fn Movement.timing(self, records_at: Moment, counted_at: Moment) -> Timing {
  if @at < records_at {
    :in_records
  } else if @at <= counted_at {
    :before_count
  } else {
    :after_count
  }
}

// A log's row, or a count on a counter's sheet, is timed by another device. Its clock may be this
// far ahead of ours before that time is taken for one that hasn't come yet.
pub const clock_allowance = 2m

const close_call = 2m

// Clocks disagree, and a count is typed a little after it's made, so this one may be on the wrong
// side of the count.
pub fn Movement.is_close_call(self, counted_at: Moment) -> Bool {
  counted_at - close_call <= @at <= counted_at + close_call
}

// `expected` is what the shelf should have held as it was counted, and `on_hand` is what it holds
// after the last movement. A shortage has a negative `difference`.
pub data Reckoning { expected: Int, counted: Units, difference: Int, on_hand: Int }

pub fn reckon(
  on_record: Int,
  records_at: Moment,
  movements: [Movement],
  count: Count,
) -> Reckoning {
  spec before = movements.sum(m => if records_at <= m.at <= count.at { m.change() } else { 0 })
  spec after =
    movements.sum(m => if records_at <= m.at and count.at < m.at { m.change() } else { 0 })
  claim result.expected == on_record + before
  claim result.on_hand == count.units + after
  claim result.counted == count.units and result.difference == count.units - result.expected

  // Books that post every new movement once, and then this difference, agree with the shelf.
  spec posted = movements.sum(m => if records_at <= m.at { m.change() } else { 0 })
  claim on_record + posted + result.difference == result.on_hand

  var expected = on_record, on_hand: Int = count.units
  for movement in movements {
    match movement.timing(records_at, count.at) {
      :in_records => {}
      :before_count => expected += movement.change()
      :after_count => on_hand += movement.change()
    }
  }

  Reckoning { expected, counted: count.units, difference: count.units - expected, on_hand }
}
