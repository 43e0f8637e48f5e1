// Reads the times in a log, such as "14:05", "3/1/2027 2:05 PM" and "2027-03-01T14:05:00Z".
import locale
import time { Date, TimeOfDay }
import ./notation { Notation }
import ./pasted { Unreadable }

// A time with no date is on `usual_day`, and one with no offset is in the reader's zone.
pub fn read_time(text: Str, usual_day: Date?, notation: Notation) -> Moment fails Unreadable {
  if time.parse(text) is some(moment) { return moment }
  spaced = with_spaces(text)
  (first_word, rest) = spaced.cut(' ')
  date = read_date(first_word, notation)
  of_day = read_time_of_day(if date is none { spaced } else { rest else "" })
    else fail Unreadable { reason: "It needs a time, such as 14:05 or 2027-03-01 14:05." }
  day = date
    else usual_day
    else fail Unreadable { reason: "This count has run past midnight, so say which day it’s from." }
  locale.moment_at(day, of_day)
    else fail Unreadable { reason: "This browser’s time zone isn’t known." }
}

pub fn leading_date(text: Str, notation: Notation) -> Date? {
  read_date(with_spaces(text).cut(' ').0, notation)
}

fn with_spaces(text: Str) -> Text {
  text.lower_ascii().replace("t", " ").replace(",", " ").replace("\u{202f}", " ").trim()
}

fn read_date(text: Str, notation: Notation) -> Date? {
  parts = text.replace("-", "/").replace(".", "/").split('/').list()
  [some(first), some(second), some(third)] =
    parts.map(part => part.parse_digits(10)) else return none
  if parts[0].size == 4 { return Date.of(first, second, third) }
  year = if third < 100 { 2000 + third } else { third }
  is_month_first = notation.is_month_first and not text.has('.')
  if is_month_first { Date.of(year, first, second) } else { Date.of(year, second, first) }
}

fn read_time_of_day(text: Str) -> TimeOfDay? {
  compact = text.replace(" ", "")
  digits =
    compact.strip_suffix("am") else compact.strip_suffix("pm") else return read_clock(compact)
  clock = try read_clock(digits)
  if not (1 <= clock.hour <= 12) { return none }
  hour = clock.hour % 12 + if compact.ends_with("pm") { 12 } else { 0 }
  TimeOfDay.of(hour, clock.minute, clock.second)
}

fn read_clock(digits: Str) -> TimeOfDay? {
  TimeOfDay.parse(digits) else TimeOfDay.parse("0{digits}")
}
