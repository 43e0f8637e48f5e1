// Reads back a closed count's report, for the page tests to share.
import csv
import test_tabs { BrowserTab, css }

// These are the real losses, the surplus, the number of mix-ups and the net change.
pub fn totals(tab: BrowserTab) -> List<Text> { tab.texts(css(".stats dt + dd"))[..4] }

// Gives each adjustment's item, units and value.
pub fn adjusted_items(tab: BrowserTab) -> List<Text> {
  tab.texts(css(".adjustments :is(.item-name b, .signed)"))
}

// Gives each adjustment's SKU and counter, any notes, and its units and value.
pub fn adjustment_details(tab: BrowserTab) -> List<Text> {
  tab.texts(css(".adjustments :is(small, .signed)"))
}

// `rows` leaves out the row of headings.
pub data Download { headings: List<Text>, rows: List<List<Text>> }

pub fn download_report(tab: BrowserTab) -> Download {
  tab.click("Download CSV")
  file = tab.downloads().last() else panic("the button downloads a file")
  rows = csv.rows(file.text(), ',')
  expect rows.all(cells => cells.size == rows[0].size)
  Download { headings: rows[0], rows: rows[1..] }
}

// Gives each row's cells under these headings. Both are written with bars, as in "Shelf|SKU".
pub fn Download.columns(self, headings: Str) -> List<Text> {
  positions = headings.split('|').list().map(heading => {
    @headings.find(heading) else panic("the download has no column “{heading}”")
  })

  @rows.map(cells => positions.map(column => cells[column]).join("|"))
}
