// How times and amounts are written on the page.
import locale
import ../rules/stocktake { Settings }

// The day is left out if it's the one on which the count began.
pub fn time_text(at: Moment, settings: Settings) -> Text {
  time = locale.moment_time(at)
  if locale.local_date(at) == locale.local_date(settings.records_at) { return time }
  "{locale.moment_date(at, :month_and_day)}, {time}"
}

pub fn signed(units: Int) -> Text { "{sign(units)}{units.abs().with_commas()}" }

fn sign(number: Int) -> Str {
  if number > 0 { "+" } else if number < 0 { "−" } else { "" }
}

pub fn lines(count: Int) -> Text { count.with_noun("line", "lines") }
