// The final report: the likely mix-ups, the adjustments that remain, and what's held back.
import ./item { Money }
import ./likeness { is_same_or_swapped }
import ./line { Finding }
import ./mixups { Split, find_mixups, may_pair }
import ./netting { Pair, explained, misplaced }
import ./report_proofs { values_add_up, worth_of_pairs }

// A write-off has negative `units`.
pub data Adjustment { position: Size, units: Int, value: Money }

// Pairs and adjustments refer to findings by their position. `held_back` has the adjustments that
// aren't made, since an uncounted shelf of the same SKU could explain them.
pub type Report {
  pub readonly findings: List<Finding>,
  pub readonly pairs: List<Pair>,
  pub readonly adjustments: List<Adjustment>,
  pub readonly held_back: List<Adjustment>,
}

pub fn Report.new(findings: [Finding], splits: [Split]) -> Report {
  claim result.findings == findings

  // An uncounted line is never adjusted or paired.
  claim every it in result.adjustments { findings[it.position].reckoning is not none }
  claim every it in result.pairs {
    findings[it.short].reckoning is some(short)
      and short.difference < 0
      and findings[it.over].reckoning is some(over)
      and over.difference > 0
  }

  // An item isn't adjusted on any shelf while one of its lines is uncounted, and no other item is
  // held back.
  claim every it in result.adjustments { not is_partly_uncounted(findings, it.position) }
  claim every it in result.held_back { is_partly_uncounted(findings, it.position) }

  // Different items never pair on their names if one costs over twice the other.
  claim every it in result.pairs { may_pair(findings[it.short], findings[it.over]) }

  // A wrong shelf has one SKU, and lookalikes have two.
  claim every it in result.pairs {
    (it.cause == :wrong_shelf) == (findings[it.short].place.sku == findings[it.over].place.sku)
  }

  // A pair that was turned down stays apart.
  claim every it in result.pairs {
    every split in splits {
      split.short != findings[it.short].place or split.over != findings[it.over].place
    }
  }

  // Lookalikes match exactly, in what the wrong shelves leave of both differences.
  claim every it in result.pairs {
    if it.cause == :lookalike {
      findings[it.short].difference() - misplaced(result.pairs, it.short) == -it.units
        and findings[it.over].difference() - misplaced(result.pairs, it.over) == it.units
    }
  }

  // An item is never written off here and written on there, unless that pair was turned down.
  claim every loss in result.adjustments {
    every gain in result.adjustments {
      (short, over) = (findings[loss.position].place, findings[gain.position].place)
      if loss.units < 0 < gain.units and short.sku == over.sku { splits.has(Split { short, over }) }
    }
  }

  // A loss never drops out of the report behind other goods that are worth under half as much.
  claim every i, short in findings {
    if every over in findings { over.difference() <= 0 or is_far_cheaper_item(over, short) } {
      adjusted(result.adjustments, i) + adjusted(result.held_back, i) <= short.difference()
    }
  }

  // Nobody writes off more than went missing, or writes on more than turned up.
  claim every it in result.adjustments {
    difference = findings[it.position].difference()
    difference <= it.units < 0 or 0 < it.units <= difference
  }

  // Every unit of a difference is in one pair, one adjustment or one row that's held back.
  claim every i, finding in findings {
    finding.difference()
      == explained(result.pairs, i)
        + adjusted(result.adjustments, i)
        + adjusted(result.held_back, i)
  }

  claim every it in result.held_back {
    it.units != 0
      and it.units == findings[it.position].difference() - explained(result.pairs, it.position)
  }

  // The net change is what the differences are worth, less what's held back.
  claim if result.net_change() returns net {
    net.units == worth(findings) - result.held_back.sum(it => it.value.units)
  }

  claim is_listed_by_value(findings, result.adjustments)
  claim is_listed_by_value(findings, result.held_back)

  netting = find_mixups(findings, splits)
  var unexplained = List<Adjustment>()
  for position, units in netting.left {
    invariant every i, left in netting.left {
      adjusted(unexplained, i) == if i < position { left } else { 0 }
    }

    if units == 0 { continue }
    unexplained.push(Adjustment {
      position,
      units,
      value: findings[position].line.item.cost * units,
    })
  }

  prove every it in unexplained { it.units == netting.left[it.position] }
  proof values_add_up(findings, netting.pairs, unexplained)
  unfinished = skus_with_uncounted_lines(findings)
  var adjustments = unexplained.filter(it => not unfinished.has(findings[it.position].place.sku))
  var held_back = unexplained.filter(it => unfinished.has(findings[it.position].place.sku))
  prove every i, left in netting.left { adjusted(adjustments, i) + adjusted(held_back, i) == left }
  adjustments.sort_by(it => -it.value.abs().units)
  held_back.sort_by(it => -it.value.abs().units)
  prove unexplained.sum(it => it.value.units)
    == adjustments.sum(it => it.value.units) + held_back.sum(it => it.value.units)
  prove every it in adjustments { it.units != 0 and it.units == netting.left[it.position] }
  prove every i, left in netting.left { adjusted(adjustments, i) + adjusted(held_back, i) == left }
  Report { findings, pairs: netting.pairs, adjustments, held_back }
}

fn skus_with_uncounted_lines(findings: [Finding]) -> Set<Text> {
  claim every sku: Text {
    result.has(sku) == any it in findings { it.reckoning is none and it.place.sku == sku }
  }

  Set.of(findings.filter(it => it.reckoning is none).map(it => it.place.sku))
}

// Each row is valued at cost, and the largest comes first.
spec fn is_listed_by_value(findings: [Finding], rows: [Adjustment]) -> Bool {
  is_at_cost = every it in rows {
    findings.get(it.position) is some(finding) and it.value == finding.line.item.cost * it.units
  }

  is_at_cost and every i in 1..rows.size { rows[i - 1].value.abs() >= rows[i].value.abs() }
}

spec fn is_partly_uncounted(findings: [Finding], position: Int) -> Bool {
  any other in findings {
    other.reckoning is none and other.place.sku == findings.get(position)?.place.sku
  }
}

spec fn is_far_cheaper_item(over: Finding, short: Finding) -> Bool {
  not is_same_or_swapped(short.place.sku, over.place.sku)
    and over.line.item.cost * 2 < short.line.item.cost
}

pub spec fn adjusted(adjustments: [Adjustment], position: Int) -> Int {
  adjustments.sum(it => if it.position == position { it.units } else { 0 })
}

pub spec fn worth(findings: [Finding]) -> Int {
  findings.sum(it => it.line.item.cost.units * it.difference())
}

pub fn Report.losses(self) -> Money {
  claim result.units == @adjustments.sum(it => if it.units < 0 { it.value.units } else { 0 })

  @adjustments.filter(it => it.units < 0).sum(it => it.value)
}

pub fn Report.surplus(self) -> Money {
  claim result.units == @adjustments.sum(it => if it.units > 0 { it.value.units } else { 0 })

  @adjustments.filter(it => it.units > 0).sum(it => it.value)
}

pub fn Report.held_back_total(self) -> Money {
  claim result.units == @held_back.sum(it => it.value.units)

  @held_back.sum(it => it.value)
}

// A mix-up loses no units, but it changes the stock's value if the two items' costs differ.
pub fn Report.cost_gap(self, pair: Pair) -> Money {
  (@findings[pair.over].line.item.cost - @findings[pair.short].line.item.cost) * pair.units
}

pub fn Report.cost_gaps(self) -> Money { @pairs.sum(pair => @cost_gap(pair)) }

pub fn Report.net_change(self) -> Money {
  claim result.units
    == @adjustments.sum(it => if it.units != 0 { it.value.units } else { 0 })
      + worth_of_pairs(@findings, @pairs)

  @losses() + @surplus() + @cost_gaps()
}

pub fn Report.units_mixed_up(self, position: Size) -> Int {
  @pairs.sum(pair => if pair.short == position or pair.over == position { pair.units } else { 0 })
}

// Lists the shelves that could still explain a difference in this item.
pub fn Report.uncounted_shelves(self, sku: Str) -> List<Text> {
  @findings.filter(it => it.reckoning is none and it.place.sku == sku).map(it => it.place.shelf)
}
