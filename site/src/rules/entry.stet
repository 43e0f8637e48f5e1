// Reads a count as someone would say it, such as "3 cases plus 4", "3c4" or "5x12 - 1".
import ./item { SomeUnits, Units }

pub table Problem | advice: Str {
  unreadable      | "Try 40, 3 cases plus 4, or 3c4."
  fraction        | "Use whole numbers, with no commas or points."
  no_case_size    | "This item has no case size. Type the units, or 3x12."
  unclear_cases   | "Cases or units? Type 3c+4 for cases, or 3 loose + 4."
  below_zero      | "That comes to less than nothing."
  too_large       | "That's too large. Was it a barcode?"
}

type Token = number(Units) | cases | loose | plus | minus | times

// Returns the units that an entry comes to, or none for an empty cell, which isn't a count of zero.
pub fn read_entry(text: Str, case_size: SomeUnits?) -> Units? fails Problem {
  claim if text.is_blank() { succeeds }
  claim if succeeds { (result is none) == text.is_blank() }

  if text.is_blank() { return none }
  tokens = tokenize(text)

  // People write "3+4" both for three cases and four, and for two piles that make seven.
  is_bare_sum = tokens is [:number(_), :plus, :number(_)] | [:number(_), :plus, :number(_), :loose]
  if is_bare_sum and case_size is not none { fail Problem.unclear_cases }
  add_up(tokens, case_size)
}

// With no number before it, a lone "C" is likelier to be a zone or a class.
pub fn means_cases(word: Str) -> Bool {
  word.size > 1 and (tokenize(word) catch _ { return false }) is [:cases]
}

pub fn names_its_unit(entry: Str) -> Bool {
  (tokenize(entry) catch _ { return false }).any(token => token is :cases | :loose)
}

fn add_up(tokens: [Token], case_size: SomeUnits?) -> Units fails Problem {
  var total = 0, sign = 1, at = 0
  loop {
    (units, length) = first_term(tokens[at..], case_size)
    total += sign * (Units.of(units) else fail Problem.too_large)
    at += length
    match tokens[at..] {
      [] => break
      [:plus, ..] => (sign, at) = (1, at + 1)
      [:minus, ..] => (sign, at) = (-1, at + 1)
      // The "plus" can be left out after a word, as in "3 cases 4".
      [:number(_), ..] if sign == 1 and tokens[at - 1] is :cases | :loose => {}
      else => fail Problem.unreadable
    }
  }

  if total < 0 { fail Problem.below_zero }
  Units.of(total) else fail Problem.too_large
}

// Returns the units in the first term, and how many tokens it takes.
fn first_term(tokens: [Token], case_size: SomeUnits?) -> (Int, Int) fails Problem {
  match tokens {
    [:number(cases), :cases, :times, :number(size), ..] => (cases * size, 4)
    [:number(rows), :times, :number(size), :cases, ..] => {
      cases = Units.of(rows * size) else fail Problem.too_large
      (cases * (case_size else fail Problem.no_case_size), 4)
    }
    [:number(rows), :times, :number(size), ..] => (rows * size, 3)
    [:number(cases), :cases, ..] => (cases * (case_size else fail Problem.no_case_size), 2)
    [:number(units), :loose, ..] => (units, 2)
    [:number(units), ..] => (units, 1)
    else => fail Problem.unreadable
  }
}

const digits = ascii_set("0123456789")
const letters = ascii_set_where(c => c is 'a'..='z')

fn tokenize(entry: Str) -> List<Token> fails Problem {
  text = entry.replace("×", "x").lower_ascii()
  if text.has('.') or text.has(',') { fail Problem.fraction }
  var tokens = List<Token>(), at = 0
  while at < text.size {
    end = max(at + 1, text.bytes.skip(at, if digits.has(text[at]) { digits } else { letters }))
    word = text.bytes[at..end].utf8() else fail Problem.unreadable
    if not word.is_blank() { tokens.push(read_token(word)) }
    at = end
  }

  tokens
}

fn read_token(word: Str) -> Token fails Problem {
  match word {
    "c" | "cs" | "case" | "cases" | "box" | "boxes" | "ctn" | "carton" | "cartons" => :cases
    "u" | "unit" | "units" | "ea" | "each" | "loose" | "single" | "singles" | "pcs" => :loose
    "+" | "&" | "plus" | "and" => :plus
    "-" | "minus" | "less" => :minus
    "x" | "*" | "of" | "times" => :times
    _ if digits.has(word[0]) => {
      number = word.to_int() else fail Problem.too_large
      :number(Units.of(number) else fail Problem.too_large)
    }
    else => fail Problem.unreadable
  }
}
