import ./examples { finding }
import ./item { Cost }
import ./netting { Pair }

fn net(lines: [(Str, Int?)]) -> Netting {
  find_mixups(List.filled_by(lines.size, i => finding("A{i}", lines[i].0, lines[i].1)), [])
}

test "an item on the wrong shelf explains as much as it can" {
  netting = net([("Tea", -10), ("Jam", 10), ("Tea", 6), ("Tea", 1)])
  expect netting.left == [-3, 10, 0, 0]
  expect netting.pairs[0] == Pair { short: 0, over: 2, units: 6, cause: :wrong_shelf }
}

test "an exact match beats a nearer shelf" {
  expect net([("Tea", -6), ("Tea", 4), ("Tea", 6)]).left == [0, 4, 0]
}

test "lookalikes are paired only if they match exactly" {
  expect net([("Oat milk", -6), ("Soy milk", 6)]).left == [0, 0]
  expect net([("Oat milk", -6), ("Soy milk", 5)]).left == [-6, 5]
}

test "the same item goes before a lookalike, which can take what's left" {
  expect net([("Oat milk", -6), ("Soy milk", 6), ("Oat milk", 6)]).left == [0, 6, 0]
  expect net([("Oat milk", -6), ("Soy milk", 2), ("Oat milk", 4)]).left == [0, 0, 0]
}

test "an overage explains just one shortage, the most alike" {
  expect net([("Hex bolt M6 zinc", -5), ("Hex bolt M8 black", -5), ("Hex bolt M5 zinc", 5)]).left
    == [0, -5, 0]
}

test "what a wrong shelf leaves of a loss isn't paired with a far cheaper item" {
  findings = [
    finding("A1", "Nova phone", -5, cost: 900),
    finding("A2", "Nova phone case", 2, cost: 4),
    finding("A3", "Nova phone", 3, cost: 900),
  ]
  expect find_mixups(findings, []).left == [-2, 2, 0]
}

test "an uncounted line isn't a shortage to pair with" {
  expect net([("Tea", none), ("Tea", 100)]).pairs == []
}

test "a pair that was split stays apart" {
  findings = [finding("A1", "Tea", -2), finding("A2", "Tea", 2)]
  split = Split { short: findings[0].place, over: findings[1].place }
  expect find_mixups(findings, [split]).left == [-2, 2]
}

test "of two shelves that explain as much, the nearer one is paired" {
  expect net([("Tea", 4), ("Jam", 0), ("Tea", -4), ("Tea", 4)]).left == [4, 0, 0, 0]
}

table Product | sku: Str | title: Str            | cost: Cost {
  oat         | "4512"   | "Fresh oat milk"      | 2
  soy         | "7000"   | "Fresh soy milk"      | 4
  barista     | "8000"   | "Barista oat milk 1L" | 1
  hammer      | "4521"   | "Hammer"              | 30
}

// These were worked out by hand. The hammer's SKU is the oat milk's, swapped.
table known_likeness(a: Product, b: Product) -> Int? {
  :oat | :soy     => 66
  :oat | :barista => 50
  :oat | :hammer  => 0
  _    | _        => none
}

type Difference = Int where -3 <= it <= 3
type Lines = [(Product, Difference); 8]
type Position = Int where 0 <= it < 8

// A slow model, which looks at every two lines for the best pair, until there's none to make.
fn pair_greedily(lines: Lines, turned_down: [(Position, Position)]) -> List<Pair> {
  var left = lines.map(line => Int(line.1)), pairs = List<Pair>()
  loop {
    var ranked = List<((Int, Int, Int), Pair)>()
    for short, (missing, _) in lines {
      for over, (spare, _) in lines {
        if left[short] >= 0 or left[over] <= 0 or turned_down.has((short, over)) { continue }
        (units, distance) = (min(-left[short], left[over]), (Int(short) - over).abs())
        likeness = known_likeness(missing, spare) else known_likeness(spare, missing)
        if missing == spare {
          is_whole = lines[short].1 + lines[over].1 == 0
          rank = (if is_whole { 0 } else { 1 }, 0, distance)
          ranked.push((rank, Pair { short, over, units, cause: :wrong_shelf }))
        } else if left[short] + left[over] == 0 and likeness is some(score) {
          ranked.push(((2, -score, distance), Pair { short, over, units, cause: :lookalike }))
        }
      }
    }

    (_, best) = ranked.min_by(it => it.0) else return pairs
    left[best.short] += best.units
    left[best.over] -= best.units
    pairs.push(best)
  }
}

test "the pairs are those of a plain model" (
  lines: Lines,
  turned_down: List<(Position, Position)>,
) {
  findings = List.filled_by(lines.size, i => {
    (product, difference) = lines[i]
    place = Place { shelf: "A{i}", sku: product.sku }
    Finding { ..finding(place.shelf, product.title, difference, cost: product.cost), place }
  })

  splits = turned_down.map(it => Split { short: findings[it.0].place, over: findings[it.1].place })
  expect find_mixups(findings, splits).pairs == pair_greedily(lines, turned_down)
}
