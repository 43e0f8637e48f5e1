// How items' costs bear on the mix-ups, from a pasted list to the report.
import test_tabs { BrowserTab, css }
import ./report_steps { adjusted_items, download_report, totals }
import ./steps { close_count, enter, go_to_step, start_count }

with test_tabs

// Takes each row of a stock list with its count. A line that comes back gets the same count again.
fn count_and_close(rows: [(Str, Int)]) -> BrowserTab {
  tab = start_count(list: "Shelf,SKU,Item,Unit cost,Expected\n{rows.map(row => row.0).join("\n")}")
  fill_empty_cells(tab, rows)
  go_to_step(tab, "Finish")
  tab.click("Check for recounts")
  fill_empty_cells(tab, rows)
  close_count(tab)
  expect tab.is_visible("0 uncounted")
  tab
}

fn fill_empty_cells(tab: BrowserTab, rows: [(Str, Int)]) {
  for (row, units) in rows {
    cells = row.split(',').list()
    line = "{cells[2]} at {cells[0]}"
    if tab.is_visible("Count of {line}") and tab.value("Count of {line}") == "" {
      enter(tab, line, "{units}")
    }
  }
}

fn mixups(tab: BrowserTab) -> List<Text> { tab.texts(css(".mixups .badge, .mixups .advice")) }

const phones = "A1,P1,Nova 15 phone,900,10"
const cases = "Z9,C7,Nova 15 phone case,4,50"

test "spare phone cases don't hide missing phones, on the page or in the download" {
  set_time_limit(120s)
  tab = count_and_close([(phones, 8), (cases, 52)])
  expect totals(tab) == ["−$1,800.00", "+$8.00", "0", "−$1,792.00"]
  expect mixups(tab) == []
  expect adjusted_items(tab)
    == ["Nova 15 phone", "−2", "−$1,800.00", "Nova 15 phone case", "+2", "+$8.00"]

  expect download_report(tab).columns("Shelf|SKU|Item|Result|Adjustment|Adjustment value|Notes")
    == [
      "A1|P1|Nova 15 phone|short|-2|-1800.0000|The first count was 8. The recount agreed.",
      "Z9|C7|Nova 15 phone case|over|2|8.0000|",
    ]
}

test "spare phones don't hide missing phone cases" {
  set_time_limit(120s)
  tab = count_and_close([(phones, 12), (cases, 48)])
  expect totals(tab) == ["−$8.00", "+$1,800.00", "0", "+$1,792.00"]
}

test "a phone that can't pair with its case still pairs with another phone" {
  set_time_limit(120s)
  tab = count_and_close([(phones, 8), (cases, 52), ("A2,P2,Nova 14 phone,700,10", 12)])
  expect mixups(tab)
    == ["Lookalike", "Rebook 2 from SKU P1 to SKU P2. The value changes by −$400.00."]
  expect adjusted_items(tab) == ["Nova 15 phone case", "+2", "+$8.00"]
  expect totals(tab) == ["$0.00", "+$8.00", "1", "−$392.00"]
}

const small_valves = "A1,V15,Ball valve 15mm,10,40"

test "names pair at exactly twice the cost" {
  set_time_limit(120s)
  tab = count_and_close([(small_valves, 42), ("A2,V22,Ball valve 22mm,20,40", 38)])
  expect mixups(tab)
    == ["Lookalike", "Rebook 2 from SKU V22 to SKU V15. The value changes by −$20.00."]
  expect adjusted_items(tab) == []
}

test "names don't pair at 0.0001 over twice the cost" {
  set_time_limit(120s)
  tab = count_and_close([(small_valves, 42), ("A2,V22,Ball valve 22mm,20.0001,40", 38)])
  expect totals(tab) == ["−$40.00", "+$20.00", "0", "−$20.00"]
}

const free_sachets = "A1,S1,Sample sachet mint,0,100"

test "two free items pair on their names" {
  set_time_limit(120s)
  tab = count_and_close([(free_sachets, 97), ("A2,S2,Sample sachet lemon,0,100", 103)])
  expect mixups(tab) == ["Lookalike", "Rebook 3 from SKU S1 to SKU S2."]
  expect adjusted_items(tab) == []
}

test "a free item doesn't pair on its name with one that costs something" {
  set_time_limit(120s)
  tab = count_and_close([(free_sachets, 97), ("A2,S2,Sample sachet lemon,0.01,100", 103)])
  expect mixups(tab) == []
  expect adjusted_items(tab)
    == ["Sample sachet lemon", "+3", "+$0.03", "Sample sachet mint", "−3", "$0.00"]
}

test "swapped SKUs pair whatever they cost" {
  set_time_limit(120s)
  tab = count_and_close([("A1,4512,Hammer,30,20", 19), ("B1,4521,Oat milk,2,20", 21)])
  expect mixups(tab)
    == ["Lookalike", "Rebook 1 from SKU 4512 to SKU 4521. The value changes by −$28.00."]
  expect adjusted_items(tab) == []
}

test "a wrong shelf pairs whatever its lines cost" {
  set_time_limit(120s)
  tab = count_and_close([("A1,TEA,Green tea,1,50", 48), ("B1,TEA,Green tea,5,50", 52)])
  expect mixups(tab) == [
    "Wrong shelf",
    "Move 2 back to A1, or transfer the record to B1. The value changes by +$8.00.",
  ]
  expect adjusted_items(tab) == []
}

test "items with no names don't pair because their SKUs begin alike" {
  set_time_limit(120s)
  tab = start_count(list: "Shelf,SKU,Unit cost,Expected\nA1,SKU-1001,12,50\nZ9,SKU-7350,9,50")
  enter(tab, "SKU-1001 at A1", "47")
  enter(tab, "SKU-7350 at Z9", "53")
  close_count(tab)
  expect totals(tab) == ["−$36.00", "+$27.00", "0", "−$9.00"]
}

test "spare paint doesn't hide missing gin because both come by the litre" {
  set_time_limit(120s)
  tab = count_and_close([("A1,G,Gin 1 litre,12,50", 47), ("Z9,P,Paint 1 litre,9,50", 53)])
  expect totals(tab) == ["−$36.00", "+$27.00", "0", "−$9.00"]
}
