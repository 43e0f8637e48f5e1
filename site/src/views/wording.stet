// How times, amounts and notes are written on the page.
import locale
import ../rules/handout { Assignment, Handout }
import ../rules/item { Money, Place }
import ../rules/line { Finding }
import ../rules/movement { Count }
import ../rules/report { Report }

// The day is left out if it's the one on which the count began.
pub fn time_text(at: Moment, records_at: Moment) -> Text {
  time = locale.moment_time(at)
  if locale.local_date(at) == locale.local_date(records_at) { return time }
  "{locale.moment_date(at, :month_and_day)}, {time}"
}

pub fn signed(units: Int) -> Text { "{sign(units)}{units.abs().with_commas()}" }

pub fn signed_money(amount: Money, currency: Str) -> Text {
  "{sign(amount.units)}{locale.money(amount.abs(), currency)}"
}

fn sign(number: Int) -> Str {
  if number > 0 { "+" } else if number < 0 { "−" } else { "" }
}

pub fn lines(count: Int) -> Text { count.with_noun("line", "lines") }

pub fn listed(places: [Place]) -> Text { locale.list(places.map(it => "{it.sku} at {it.shelf}")) }

pub fn sheet_name(handout: Handout) -> Text {
  "{handout.assignment.counter}’s sheet {handout.number}"
}

pub fn shelf_range(assignment: Assignment) -> Text {
  (first, last) = (assignment.first_shelf, assignment.last_shelf)
  if first == last { first } else { "{first} to {last}" }
}

// Adds the name of whoever made a count to a line's detail, unless it was typed here.
pub fn with_counter(detail: Str, count: Count?) -> Text {
  if count?.counter is some(name) { "{detail} · counted by {name}" } else { detail }
}

pub fn count_text(count: Count) -> Text {
  if count.counter is some(name) { "{count.units} (by {name})" } else { "{count.units}" }
}

// Says what someone should know before they post a line's adjustment.
pub fn notes(report: Report, position: Size, currency: Str) -> List<Text> {
  finding = report.findings[position]
  var sentences = recount_notes(finding)
  mixed_up = report.units_mixed_up(position)
  if mixed_up > 0 {
    sentences.push("A mix-up explains {mixed_up} of {finding.difference().abs()}.")
  }

  if finding.line.has_close_call() {
    sentences.push("Goods moved close to the time of the count.")
  }

  if report.held_back.first_where(it => it.position == position) is some(held) {
    amount = "{signed(held.units)} ({signed_money(held.value, currency)})"
    shelves = report.uncounted_shelves(finding.place.sku).join(" or ")
    sentences.push("Held back {amount}, since this item wasn’t counted at {shelves}.")
  } else if finding.difference() < 0
      and report.uncounted_shelves(finding.place.sku) is [shelf, ..] {
    sentences.push("This item wasn’t counted at {shelf}.")
  }

  sentences
}

// Counts agree if their differences do, since goods may have moved between them.
fn recount_notes(finding: Finding) -> List<Text> {
  var sentences = List<Text>()
  counts = finding.line.earlier_counts().map(count_text).join(" and ")
  match finding.earlier {
    [first] => {
      last = finding.reckoning
        else return ["The recount wasn’t done, so the first count of {counts} isn’t used."]
      sentences.push("The first count was {counts}.")
      if last.difference == first.difference { sentences.push("The recount agreed.") }
    }
    [first, second] => {
      last = finding.reckoning
        else return ["The third count wasn’t done, so the earlier counts of {counts} aren’t used."]
      sentences.push("The earlier counts were {counts}.")
      if last.difference == second.difference {
        sentences.push("The third count agreed with the second.")
      } else if last.difference == first.difference {
        sentences.push("The third count agreed with the first.")
      }
    }
    else => {}
  }

  sentences
}
