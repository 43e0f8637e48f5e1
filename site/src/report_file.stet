// The report as a CSV file, with a row for each line. The adjustments come first, and then what's
// held back, each by value.
import csv
import ./rules/report { Adjustment, Report }
import ./views/wording { notes }
import ./workings { Workings }

const headings: List<Text> = [
  "Shelf", "SKU", "Item", "Result", "Adjustment", "Adjustment value", "Records", "Moved before",
  "Expected", "Counted", "Difference", "Moved after", "On hand", "Counted at", "Notes",
  "Counted by",
]

// A spreadsheet mustn't take these for numbers or dates.
table column_format(heading: Str) -> csv.ColumnFormat {
  "Shelf" or "SKU" or "Item" or "Counted by" => :words
  else                                       => :general
}

pub fn report_csv(report: Report, currency: Str) -> Text {
  var writer = csv.Writer.for_people(',', columns: headings.map(it => column_format(it)))
  writer.write_row(headings)
  for adjustment in report.adjustments {
    writer.write_row(cells(report, adjustment.position, adjustment, currency))
  }

  for held in report.held_back {
    writer.write_row(cells(report, held.position, none, currency))
  }

  written = Set.of((report.adjustments + report.held_back).map(it => it.position))
  for position in 0..report.findings.size {
    if not written.has(position) { writer.write_row(cells(report, position, none, currency)) }
  }

  // Excel needs this mark to read the file as UTF-8.
  "\u{feff}{writer.take_text()}"
}

fn cells(report: Report, position: Size, adjustment: Adjustment?, currency: Str) -> List<Text> {
  finding = report.findings[position]
  sums = Workings(finding)
  [
    sums.place.shelf,
    sums.place.sku,
    sums.name,
    sums.outcome.name,
    figure(adjustment?.units),
    adjustment?.value.text() else "",
    figure(sums.on_record),
    figure(sums.moved_before),
    figure(sums.expected),
    figure(sums.counted),
    figure(sums.difference),
    figure(sums.moved_after),
    figure(sums.on_hand),
    finding.line.count.map(count => "{count.at}") else "",
    (notes(report, position, currency) + partners(report, position)).join(" "),
    finding.line.count?.counter else "",
  ]
}

fn figure(number: Int?) -> Text { number.map(it => "{it}") else "" }

fn partners(report: Report, position: Size) -> List<Text> {
  report.pairs.filter(pair => pair.short == position or pair.over == position).map(pair => {
    other = report.findings[if pair.short == position { pair.over } else { pair.short }].place
    "{pair.cause.label}: {pair.units} with {other.sku} at {other.shelf}."
  })
}
