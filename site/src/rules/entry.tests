test "there are many ways to say forty" {
  text = each(
    "40",
    " 40 units ",
    "3 cases plus 4",
    "3 Cases and 4 loose",
    "3c+4",
    "3c4",
    "3 cs 4",
    "4 + 3 boxes",
    "4 loose 3 cases",
    "3x12+4",
    "3 × 12 + 4",
    "4 cases minus 8",
    "4c-8",
    "2 cases of 20",
    "2x2 cases less 8",
    "30 loose + 10",
    "10+10+20",
    "1c + 2c + 4",
  )
  expect read_entry(text, 12) == 40
}

test "an empty cell is no count, and a zero is one" {
  expect read_entry(each("", "  "), 12) is none
  expect read_entry(each("0", "0 cases"), 12) == 0
}

test "half an entry isn't guessed at" {
  text = each("3 cases plus", "cases", "3 4", "-3", "+", "3x", "3 pallets", "três", "4c - 1c 2")
  expect read_entry(text, 12) fails Problem.unreadable
}

test "two bare numbers are added only if neither could be cases" {
  expect read_entry("3+4", none) == 7
  expect read_entry("3+4", 12) fails Problem.unclear_cases
}

expect read_entry("3 cases", none) fails Problem.no_case_size
expect read_entry("3 cases of 6", none) == 18
expect read_entry(each("1.5 cases", "1,200"), 12) fails Problem.fraction
expect read_entry("1c - 13", 12) fails Problem.below_zero
expect read_entry(each("5012345678900", "9999999c", "9999999x9999999c"), 12) fails Problem.too_large

test "cases and loose units add up" (cases: u8, size: u8, loose: u16) {
  case_size = Int(size) + 1
  expect read_entry("{cases} cases plus {loose}", case_size) == cases * case_size + loose
}

test "no text makes it panic" (text: Text, case_size: SomeUnits?) {
  _ = read_entry(text, case_size) catch _ { none }
}

test "three plus four loose isn't taken for seven" {
  expect read_entry("3 plus 4 loose", 12) fails Problem.unclear_cases
}

test "if the word for cases is left out, they're never counted as units" (cases: u8, loose: u8) {
  rest = "{each("+", "plus", "and", "&")} {loose} {each("", "loose", "singles", "ea", "units")}"
  expect read_entry("{cases} {rest}", 12) fails Problem.unclear_cases

  // Either word settles it, and so does an item that has no cases.
  expect read_entry("{cases} cases {rest}", 12) == Int(cases) * 12 + loose
  expect read_entry("{cases} loose {rest}", 12) == Int(cases) + loose
  expect read_entry("{cases} {rest}", none) == Int(cases) + loose
}
