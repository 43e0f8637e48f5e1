import ./examples { finding }

test "what no mix-up explains is listed by value, largest first" {
  report = Report(
    [
      finding("A1", "Salt", -20, cost: 0.5),
      finding("A2", "Saffron", -2, cost: 12),
      finding("A3", "Jam", 5, cost: 3),
      finding("A4", "Oat milk", -6, cost: 2),
      finding("A5", "Soy milk", 6, cost: 1.25),
      finding("A6", "Caviar", none, cost: 90),
      finding("A7", "Salt", 8, cost: 0.5),
      finding("A8", "Rice", 0),
    ],
    [],
  )
  expect report.adjustments.map(it => (it.position, it.units)) == [(1, -2), (2, 5), (0, -12)]
  expect report.losses() == -30 and report.surplus() == 15
  expect report.cost_gaps() == -4.5 and report.net_change() == -19.5
}

test "a lookalike pairs before anything is held back, and ties are in the list's order" {
  report = Report(
    [
      finding("A1", "Oat milk", -6),
      finding("A2", "Oat milk", none),
      finding("A3", "Soy milk", 6),
      finding("C1", "Tea", -2),
      finding("B1", "Tea", -2),
      finding("B2", "Tea", none),
    ],
    [],
  )
  expect report.pairs.map(it => (it.short, it.over)) == [(0, 2)] and report.adjustments == []
  expect report.held_back.map(it => (it.position, it.units)) == [(3, -2), (4, -2)]
}

expect Report([], []).net_change() == 0

table Product | title: Str | cost: item.Cost {
  oat         | "Oat milk" | 2.10
  soy         | "Soy milk" | 1.35
  tea         | "Tea"      | 7
}

test "pairing never changes the net value, with what's held back" (lines: List<(Product, i8?)>) {
  findings = List.filled_by(lines.size, i => {
    (product, gap) = lines[i]
    finding("A{i}", product.title, gap.map(units => Int(units) % 5), cost: product.cost)
  })

  report = Report(findings, [])
  expect report.net_change() + report.held_back_total()
    == findings.sum(it => it.line.item.cost * it.difference())
}

// These are on both sides of twice each other, from the least cost to the greatest.
const costs: List<item.Cost> = [
  0, 0.0001, 0.0002, 0.0003, 10, 20, 20.0001, 499_999.9999, 500_000, 1_000_000,
]

fn is_within_twice(a: Finding, b: Finding) -> Bool {
  (a.line.item.cost - b.line.item.cost).abs() <= min(a.line.item.cost, b.line.item.cost)
}

test "like names pair just when their costs are within twice" (lines: List<(u8, i8)>) {
  findings = List.filled_by(lines.size, i => {
    (choice, gap) = lines[i]

    // The name is also the SKU, and with its number in twice, no SKU is another one swapped.
    finding("A{i}", "Ball valve {i}x{i}", Int(gap) % 3, cost: costs[Int(choice) % costs.size])
  })

  report = Report(findings, [])
  for pair in report.pairs {
    expect is_within_twice(findings[pair.short], findings[pair.over])
  }

  for one in report.adjustments {
    for other in report.adjustments.filter(it => it.units == -one.units) {
      expect not is_within_twice(findings[one.position], findings[other.position])
    }
  }
}
