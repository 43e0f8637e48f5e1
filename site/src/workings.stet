// The sums behind each line of the report, as its last table and its download show them.
import fields
import ./rules/item { Place }
import ./rules/line { Finding }
import ./views/wording { count_text, with_counter }

pub type Outcome = agrees | short | over | uncounted

// An uncounted line has no figures but its record, and any counts that were sent back.
pub data Workings is fields.Fields {
  place: Place,
  name: Text,
  detail: Text,
  outcome: Outcome,
  on_record: Int,
  moved_before: Int? = none,
  expected: Int? = none,
  counted: Int? = none,
  difference: Int? = none,
  moved_after: Int? = none,
  on_hand: Int? = none,
  earlier_counts: Text,
}

pub fn Workings.new(finding: Finding) -> Workings {
  uncounted = Workings {
    place: finding.place,
    name: finding.line.item.name,
    detail: with_counter(finding.place.sku, finding.line.count),
    outcome: :uncounted,
    on_record: finding.on_record,
    earlier_counts: finding.line.earlier_counts().map(count_text).join(", then "),
  }

  sums = finding.reckoning else return uncounted
  Workings {
    ..uncounted,
    outcome: if sums.difference < 0 {
      :short
    } else if sums.difference > 0 {
      :over
    } else {
      :agrees
    },
    moved_before: sums.expected - finding.on_record,
    expected: sums.expected,
    counted: sums.counted,
    difference: sums.difference,
    moved_after: sums.on_hand - sums.counted,
    on_hand: sums.on_hand,
  }
}
