// Shows that if each line's units add up, so do the report's values, by regrouping them by line.
import ./line { Finding }
import ./netting { Pair, explained }
import ./report { Adjustment, adjusted, worth }

pub proof fn values_add_up(findings: [Finding], pairs: [Pair], adjustments: [Adjustment]) {
  require every it in pairs { joins_two_lines(findings, it) }
  require every it in adjustments { is_at_cost(findings, it) }
  require every i, finding in findings {
    finding.difference() == explained(pairs, i) + adjusted(adjustments, i)
  }

  claim adjustments.sum(it => it.value.units) + worth_of_pairs(findings, pairs) == worth(findings)

  pairs_by_line(findings, pairs)
  adjustments_by_line(findings, adjustments)
  prove every n in 0..=findings.size {
    worth(findings[..n])
      == range_list(0, n).sum(i => cost_at(findings, i) * explained(pairs, i))
        + range_list(0, n).sum(i => cost_at(findings, i) * adjusted(adjustments, i))
  }
}

proof fn pairs_by_line(findings: [Finding], pairs: [Pair]) {
  require every it in pairs { joins_two_lines(findings, it) }
  claim worth_of_pairs(findings, pairs)
    == range_list(0, findings.size).sum(i => cost_at(findings, i) * explained(pairs, i))

  last = pairs.last() else return
  rest = pairs[..pairs.size - 1]
  pairs_by_line(findings, rest)
  prove every n in 0..=findings.size {
    range_list(0, n).sum(i => cost_at(findings, i) * explained(pairs, i))
      == range_list(0, n).sum(i => cost_at(findings, i) * explained(rest, i))
        + (if last.over < n { cost_at(findings, last.over) * last.units } else { 0 })
        - (if last.short < n { cost_at(findings, last.short) * last.units } else { 0 })
  }
}

proof fn adjustments_by_line(findings: [Finding], adjustments: [Adjustment]) {
  require every it in adjustments { is_at_cost(findings, it) }
  claim adjustments.sum(it => it.value.units)
    == range_list(0, findings.size).sum(i => cost_at(findings, i) * adjusted(adjustments, i))

  last = adjustments.last() else return
  rest = adjustments[..adjustments.size - 1]
  adjustments_by_line(findings, rest)
  sum_differs_at(
    range_list(0, findings.size),
    last.position,
    i => cost_at(findings, i) * adjusted(adjustments, i),
    i => cost_at(findings, i) * adjusted(rest, i),
  )
}

spec fn cost_at(findings: [Finding], position: Int) -> Int {
  findings.get(position)?.line.item.cost.units else 0
}

pub spec fn worth_of_pairs(findings: [Finding], pairs: [Pair]) -> Int {
  pairs.sum(it => (cost_at(findings, it.over) - cost_at(findings, it.short)) * it.units)
}

spec fn joins_two_lines(findings: [Finding], pair: Pair) -> Bool {
  pair.short < findings.size and pair.over < findings.size and pair.short != pair.over
}

spec fn is_at_cost(findings: [Finding], adjustment: Adjustment) -> Bool {
  adjustment.position < findings.size
    and adjustment.value.units == cost_at(findings, adjustment.position) * adjustment.units
}
