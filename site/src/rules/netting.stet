// Sets shortages against overages. However the pairs are chosen, no unit is lost or used twice.

pub table Cause | label: Str {
  wrong_shelf   | "Wrong shelf"
  lookalike     | "Lookalike"
}

// `short` and `over` are positions among the differences.
pub data Pair { short: Size, over: Size, units: Int, cause: Cause }

// `left` is the part of each difference that no pair explains.
pub type Netting {
  pub readonly differences: List<Int>,
  pub readonly left: List<Int>,
  pub readonly pairs: List<Pair> = [],
}
  claim @left.size == @differences.size
  claim every i, difference in @differences { difference == @left[i] + explained(@pairs, i) }
  claim every i, difference in @differences { min(0, difference) <= @left[i] <= max(0, difference) }
  claim every pair in @pairs {
    pair.units > 0
      and pair.short < @differences.size
      and pair.over < @differences.size
      and @differences[pair.short] < 0 < @differences[pair.over]
  }
  // Lookalikes take all that the wrong shelves leave of both lines, and never just a part.
  claim every pair in @pairs {
    if pair.cause == :lookalike {
      @left[pair.short] == 0
        and @left[pair.over] == 0
        and @differences[pair.short] - misplaced(@pairs, pair.short) == -pair.units
        and @differences[pair.over] - misplaced(@pairs, pair.over) == pair.units
    }
  }
  claim every i, left in @left { left == 0 or left == @differences[i] - misplaced(@pairs, i) }

pub spec fn explained(pairs: [Pair], position: Int) -> Int {
  pairs.sum(pair => share(pair, position))
}

// This is the part of a difference that wrong shelves explain.
pub spec fn misplaced(pairs: [Pair], position: Int) -> Int {
  pairs.sum(pair => if pair.cause == :wrong_shelf { share(pair, position) } else { 0 })
}

spec fn share(pair: Pair, position: Int) -> Int {
  if pair.over == position { pair.units } else if pair.short == position { -pair.units } else { 0 }
}

pub fn Netting.new(differences: [Int]) -> Netting { Netting { differences, left: differences } }

// Pairs as many units as both sides have left, which may be none.
pub fn Netting.pair(edit self, short: Size, over: Size, cause: Cause) {
  proved require if cause == :lookalike {
    @left.get(short) is some(missing) and @left.get(over) is some(spare) and missing == -spare
  }

  claim @differences == old @differences

  units = min(-@left[short], @left[over])
  if units <= 0 { return }
  @left[short] += units
  @left[over] -= units
  @pairs.push(Pair { short, over, units, cause })
}

pub fn Netting.cancels_out(self, short: Size, over: Size) -> Bool { @left[short] == -@left[over] }
