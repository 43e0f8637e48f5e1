// Reads numbers as spreadsheets write them, such as "$1,234.50" and "1.234,50 €".
import ../rules/item { Money }

// `usual_mark` is the decimal mark to assume. It only matters for a number such as "1,250".
pub fn read_amount(text: Str, usual_mark: Str) -> Money? {
  (is_negative, unsigned) = without_signs(text)
  mark = decimal_mark(unsigned, usual_mark)
  (whole, fraction) = unsigned.cut_text(mark)
  digits = try ungrouped(whole, other_mark(mark))
  decimals = fraction else ""
  if not is_digits("{digits}{decimals}") { return none }
  amount = try Money.from_float(try "0{digits}.{decimals}0".to_float(), :half_even)
  if is_negative { -amount } else { amount }
}

pub fn read_whole(text: Str, usual_mark: Str) -> Int? {
  amount = try read_amount(text, usual_mark)
  if amount.round(0, :down) == amount { amount.to_int(:down) } else { none }
}

// A list that writes "2,50" doesn't mean a thousand by "1,125", whoever reads it. The reader's mark
// is for numbers that show both marks.
pub fn shown_mark(numbers: [Text], readers_mark: Str) -> Text? {
  var shown = List<Text>()
  for text in numbers {
    (_, number) = without_signs(text)
    mark = decimal_mark(number, ".")
    if mark == decimal_mark(number, ",") and read_amount(text, mark) is not none {
      shown.push(mark)
    }
  }

  if shown.has(readers_mark) { Text(readers_mark) } else { shown.first() }
}

// Returns whether it has a minus sign, and the number without that or its currency.
fn without_signs(text: Str) -> (Bool, Text) {
  var bare: Text = text
  for sign in ["$", "€", "£", "¥", "₹", "\u{a0}", "\u{202f}"] { bare = bare.replace(sign, " ") }
  if bare.trim().strip_prefix("-") is some(rest) { return (true, rest.trim()) }
  (false, bare.trim())
}

fn decimal_mark(number: Str, usual_mark: Str) -> Text {
  last = max(number.find_last('.') else -1, number.find_last(',') else -1)
  if last < 0 { return usual_mark }
  mark = if number[last] == '.' { "." } else { "," }
  if number.find(number[last]) != last { return other_mark(mark) }
  could_be_thousands = 1 <= last <= 3 and number.size == last + 4 and number[0] != '0'
  if could_be_thousands { usual_mark } else { mark }
}

fn other_mark(mark: Str) -> Text {
  if mark == "." { "," } else { "." }
}

fn ungrouped(whole: Str, separator: Str) -> Text? {
  groups = whole.replace(" ", separator).split_text(separator).list()
  if groups.size > 1 and groups[0].size > 3 { return none }
  if groups[1..].all(group => group.size == 3) { groups.join("") } else { none }
}

fn is_digits(text: Str) -> Bool {
  not text.is_empty() and text.bytes.all(byte => byte.is_digit())
}

expect read_amount(each("1234.5", "$1,234.50", "1.234,50 €", "1 234,5"), each(".", ",")) == 1234.5
expect read_amount(each("0.035", "0,035", ".035", "0.0350001"), each(".", ",")) == 0.035
expect read_amount("1,250", ".") == 1250 and read_amount("1,250", ",") == 1.25
expect read_amount(each("", "-", "n/a", "1e5", "1.2.3", "1,2.5"), ".") is none
expect read_whole(each("-1200", "-1,200", "-1200.00"), ".") == -1200
expect read_whole("2.5", ".") is none
expect read_amount(each("-$5", "$ -5", "- 5 €"), ".") == -5
expect shown_mark(["1,250", "40", "n.a."], ",") is none
expect shown_mark(["2,50", "2.50"], ".") == "."
