// Reads numbers as spreadsheets write them, such as "$1,234.50" and "1.234,50 €".
import ../rules/item { Money }

// `usual_mark` is the reader's decimal mark. It only matters for a number such as "1,250".
pub fn read_amount(text: Str, usual_mark: Str) -> Money? {
  var bare: Text = text
  for sign in ["$", "€", "£", "¥", "₹", " ", "\u{a0}", "\u{202f}"] { bare = bare.replace(sign, "") }
  unsigned = bare.strip_prefix("-") else bare
  mark = decimal_mark(unsigned, usual_mark)
  (whole, fraction) = unsigned.cut_text(mark)
  digits = try ungrouped(whole, other_mark(mark))
  decimals = fraction else ""
  if not is_digits("{digits}{decimals}") { return none }
  amount = try Money.from_float(try "0{digits}.{decimals}0".to_float(), :half_even)
  if bare.starts_with("-") { -amount } else { amount }
}

pub fn read_whole(text: Str, usual_mark: Str) -> Int? {
  amount = try read_amount(text, usual_mark)
  if amount.round(0, :down) == amount { amount.to_int(:down) } else { none }
}

fn decimal_mark(number: Str, usual_mark: Str) -> Text {
  last = max(number.find_last('.') else -1, number.find_last(',') else -1)
  if last < 0 { return usual_mark }
  mark = if number[last] == '.' { "." } else { "," }
  if number.find(number[last]) != last { return other_mark(mark) }
  could_be_thousands = 1 <= last <= 3 and number.size == last + 4 and number[0] != '0'
  if could_be_thousands { usual_mark } else { mark }
}

fn other_mark(mark: Str) -> Text {
  if mark == "." { "," } else { "." }
}

fn ungrouped(whole: Str, separator: Str) -> Text? {
  groups = whole.split_text(separator).list()
  if groups[1..].all(group => group.size == 3) { groups.join("") } else { none }
}

fn is_digits(text: Str) -> Bool {
  not text.is_empty() and text.bytes.all(byte => byte.is_digit())
}

expect read_amount(each("1234.5", "$1,234.50", "1.234,50 €", "1 234,5"), each(".", ",")) == 1234.5
expect read_amount(each("0.035", "0,035", ".035", "0.0350001"), each(".", ",")) == 0.035
expect read_amount("1,250", ".") == 1250 and read_amount("1,250", ",") == 1.25
expect read_amount(each("", "-", "n/a", "1e5", "1.2.3", "1,2.5"), ".") is none
expect read_whole(each("-1200", "-1,200", "-1200.00"), ".") == -1200
expect read_whole("2.5", ".") is none
