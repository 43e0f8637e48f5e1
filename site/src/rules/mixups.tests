import ./examples { finding }

fn net(lines: [(Str, Int?)]) -> Netting {
  find_mixups(List.filled_by(lines.size, i => finding("A{i}", lines[i].0, lines[i].1)), [])
}

test "an item on the wrong shelf explains as much as it can" {
  netting = net([("Tea", -10), ("Jam", 10), ("Tea", 6), ("Tea", 1)])
  expect netting.left == [-3, 10, 0, 0]
  expect netting.pairs[0] == netting.Pair { short: 0, over: 2, units: 6, cause: :wrong_shelf }
}

test "an exact match beats a nearer shelf" {
  expect net([("Tea", -6), ("Tea", 4), ("Tea", 6)]).left == [0, 4, 0]
}

test "lookalikes are paired only if they match exactly" {
  expect net([("Oat milk", -6), ("Soy milk", 6)]).left == [0, 0]
  expect net([("Oat milk", -6), ("Soy milk", 5)]).left == [-6, 5]
}

test "the same item goes before a lookalike, which can take what's left" {
  expect net([("Oat milk", -6), ("Soy milk", 6), ("Oat milk", 6)]).left == [0, 6, 0]
  expect net([("Oat milk", -6), ("Soy milk", 2), ("Oat milk", 4)]).left == [0, 0, 0]
}

test "an overage explains just one shortage, the most alike" {
  expect net([("Hex bolt M6 zinc", -5), ("Hex bolt M8 black", -5), ("Hex bolt M5 zinc", 5)]).left
    == [0, -5, 0]
}

test "what a wrong shelf leaves of a loss isn't paired with a far cheaper item" {
  findings = [
    finding("A1", "Nova phone", -5, cost: 900),
    finding("A2", "Nova phone case", 2, cost: 4),
    finding("A3", "Nova phone", 3, cost: 900),
  ]
  expect find_mixups(findings, []).left == [-2, 2, 0]
}

test "an uncounted line isn't a shortage to pair with" {
  expect net([("Tea", none), ("Tea", 100)]).pairs == []
}

test "a pair that was split stays apart" {
  findings = [finding("A1", "Tea", -2), finding("A2", "Tea", 2)]
  split = Split { short: findings[0].place, over: findings[1].place }
  expect find_mixups(findings, [split]).left == [-2, 2]
}
