// Sets shortages against overages. However the pairs are chosen, no unit is lost or used twice.

pub table Cause | label: Str {
  wrong_shelf   | "Wrong shelf"
  lookalike     | "Lookalike"
}

// `short` and `over` are positions among the differences.
pub data Pair { short: Size, over: Size, units: Int, cause: Cause }

// `left` is the part of each difference that no pair explains.
pub type Netting {
  pub readonly differences: List<Int>,
  pub readonly left: List<Int>,
  pub readonly pairs: List<Pair> = [],
}
  claim @left.size == @differences.size
  claim every i, difference in @differences { difference == @left[i] + explained(@pairs, i) }
  claim every i, difference in @differences { min(0, difference) <= @left[i] <= max(0, difference) }
  claim every pair in @pairs {
    pair.units > 0
      and pair.short < @differences.size
      and pair.over < @differences.size
      and @differences[pair.short] < 0 < @differences[pair.over]
  }

pub spec fn explained(pairs: [Pair], position: Int) -> Int {
  pairs.sum(pair => {
    if pair.over == position {
      pair.units
    } else if pair.short == position {
      -pair.units
    } else {
      0
    }
  })
}

pub fn Netting.new(differences: [Int]) -> Netting { Netting { differences, left: differences } }

// Pairs as many units as both sides have left, which may be none.
pub fn Netting.pair(edit self, short: Size, over: Size, cause: Cause) {
  claim @differences == old @differences

  units = min(-@left[short], @left[over])
  if units <= 0 { return }
  @left[short] += units
  @left[over] -= units
  @pairs.push(Pair { short, over, units, cause })
}

pub fn Netting.cancels_out(self, short: Size, over: Size) -> Bool { @left[short] == -@left[over] }
