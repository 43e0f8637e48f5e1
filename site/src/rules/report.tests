import ./examples { finding }

test "what no mix-up explains is listed by value, largest first" {
  report = Report(
    [
      finding("A1", "Salt", -20, cost: 0.5),
      finding("A2", "Saffron", -2, cost: 12),
      finding("A3", "Jam", 5, cost: 3),
      finding("A4", "Oat milk", -6, cost: 2),
      finding("A5", "Soy milk", 6, cost: 1.25),
      finding("A6", "Caviar", none, cost: 90),
      finding("A7", "Salt", 8, cost: 0.5),
      finding("A8", "Rice", 0),
    ],
    [],
  )
  expect report.adjustments.map(it => (it.position, it.units)) == [(1, -2), (2, 5), (0, -12)]
  expect report.losses() == -30 and report.surplus() == 15
  expect report.cost_gaps() == -4.5 and report.net_change() == -19.5
}

expect Report([], []).net_change() == 0

table Product | title: Str | cost: item.Cost {
  oat         | "Oat milk" | 2.10
  soy         | "Soy milk" | 1.35
  tea         | "Tea"      | 7
}

test "pairing never changes the net value" (lines: List<(Product, i8?)>) {
  findings = List.filled_by(lines.size, i => {
    (product, gap) = lines[i]
    finding("A{i}", product.title, gap.map(units => Int(units) % 5), cost: product.cost)
  })

  expect Report(findings, []).net_change()
    == findings.sum(it => it.line.item.cost * it.difference())
}
