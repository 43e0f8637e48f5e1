// What's shown of a line while it's being counted, and how an entry in it gets its time.
import ./item { Label, Units }
import ./movement { Count }

// On the lead's page, a cell that's out has the name of the counter who has it.
pub type Access = open | out(counter: Text) | handed_in

// It has no room for a cost, a movement or an earlier count.
pub data Cell { label: Label, is_found: Bool, is_recount: Bool, count: Count?, access: Access }

// An entry that's ready to save. If it mends one that was refused, `refused_at` is that one's time.
pub data Typed { entry: Text, units: Units, at: Moment, refused_at: Moment? = none }

pub type Retyping = correction | counted_again

const quick_retyping = 2m

// Returns the time of the entry that's being retyped, if that's so long ago that someone has to
// say whether to keep it. A refused entry is unsaved, so it doesn't displace a count's time.
pub fn time_in_question(count: Count?, typed_at: Moment, refused_at: Moment?) -> Moment? {
  earlier = count?.at else try refused_at
  if typed_at > earlier + quick_retyping { earlier } else { none }
}

// Returns the count that an entry makes of a cell's `count`, or none until it has the answer that
// it needs.
pub fn stamp(count: Count?, typed: Typed, answer: Retyping?) -> Count? {
  new_look = Count { entry: typed.entry, units: typed.units, at: typed.at }
  corrected = match count {
    some(earlier) => Count { ..earlier, entry: typed.entry, units: typed.units }
    none => Count { ..new_look, at: typed.refused_at else typed.at }
  }

  match answer {
    some(:correction) => corrected
    some(:counted_again) => new_look
    none if time_in_question(count, typed.at, typed.refused_at) is not none => none
    // A time that was set by hand, as from a paper sheet, is only given up when someone says so.
    none => if corrected.is_time_typed { Count { ..corrected, counter: none } } else { new_look }
  }
}
