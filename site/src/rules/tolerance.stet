// How far out a count can be before it's asked for again.
import json { Json }
import ./item { Cost, Money }
import ./movement { Reckoning }

pub type Percent = Int where 0 <= it <= 100, "Give a percentage from 0 to 100."
pub type WholeAmount = Int where 0 <= it <= 1_000_000, "Give a whole amount, up to a million."

pub data Tolerance is Json { percent: Percent, value: WholeAmount }

pub const usual_tolerance = Tolerance { percent: 10, value: 50 }

pub fn Tolerance.is_exceeded(self, reckoning: Reckoning, cost: Cost) -> Bool {
  claim if reckoning.difference == 0 { not result }

  one: Money = 1
  gap = reckoning.difference.abs()
  gap * 100 > reckoning.expected.abs() * @percent or cost * gap > one * @value
}
