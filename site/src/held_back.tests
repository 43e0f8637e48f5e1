// What becomes of an item's differences while one of its shelves is uncounted.
import test_tabs { BrowserTab, css }
import ./report_steps { download_report, totals }
import ./steps { add_found, check_for_recounts, close_count, enter, short_list, start_count }

with test_tabs

test "tea that may be on an uncounted shelf isn't written off" {
  set_time_limit(120s)
  tab = start_count(list: short_list)
  enter(tab, "Green tea at A2", "50")
  check_for_recounts(tab)
  enter(tab, "Green tea at A2", "50")
  close_count(tab)
  expect tab.texts(css(".adjustments .signed")) == []
  expect tab.is_visible("There’s nothing to write off, or to write on.")
}

fn count_oat_and_some_tea() -> BrowserTab {
  tab = start_count(list: short_list)
  enter(tab, "Oat milk at A1", "46")
  enter(tab, "Green tea at A2", "50")
  check_for_recounts(tab)
  enter(tab, "Green tea at A2", "50")
  tab.click("All lines")
  tab
}

fn held_back(tab: BrowserTab) -> List<Text> {
  tab.texts(css(".held-back .shelf-tag, .held-back .signed"))
}

test "what's held back is listed apart, and is outside the totals" {
  set_time_limit(120s)
  tab = count_oat_and_some_tea()
  close_count(tab)
  expect tab.texts(css(".adjustments .signed")) == ["−2", "−$4.00"]
  expect totals(tab) == ["−$4.00", "$0.00", "0", "−$4.00"]
  expect held_back(tab) == ["A2", "−20", "−$60.00"]
  expect tab.texts(css(".held-total, .held-back .notes")) == [
    "−$60.00",
    "The first count was 50. The recount agreed. Held back −20 (−$60.00), since this item wasn’t counted at B1.",
  ]
}

test "once its last shelf is counted, an item's loss is real" {
  set_time_limit(120s)
  tab = count_oat_and_some_tea()
  enter(tab, "Green tea at B1", "24")
  close_count(tab)
  expect tab.count(css(".held-back, .held-total")) == 0
  expect totals(tab) == ["−$64.00", "$0.00", "0", "−$64.00"]
}

test "the download has no adjustment for what's held back, and names each uncounted shelf" {
  set_time_limit(120s)
  tab = count_oat_and_some_tea()
  add_found(tab, "C7", "TEA")
  close_count(tab)
  report = download_report(tab)
  expect report.columns("Shelf|SKU|Item|Result|Adjustment|Adjustment value") == [
    "A1|OAT|Oat milk|short|-2|-4.0000",
    "A2|TEA|Green tea|short||",
    "B1|TEA|Green tea|uncounted||",
    "C7|TEA|Green tea|uncounted||",
  ]
  expect report.columns("Notes")[1]
    .ends_with("Held back −20 (−$60.00), since this item wasn’t counted at B1 or C7.")
}

test "pairs are made first, and what they leave is held back, short or over" {
  set_time_limit(120s)
  tab = start_count(list: short_list)
  enter(tab, "Green tea at A2", "68")
  add_found(tab, "C7", "TEA")
  enter(tab, "Green tea at C7", "5")
  check_for_recounts(tab)
  enter(tab, "Green tea at C7", "5")
  close_count(tab)
  expect tab.texts(css(".mixups .badge, .mixups .link-line")) == ["Wrong shelf", "2 units"]
  expect held_back(tab) == ["C7", "+3", "+$9.00"]
  expect totals(tab) == ["$0.00", "$0.00", "1", "$0.00"]

  tab.click("Not a mix-up: TEA at A2 and TEA at C7")
  expect held_back(tab) == ["C7", "+5", "+$15.00", "A2", "−2", "−$6.00"]
  expect tab.texts(css(".held-total")) == ["+$9.00"]
  expect totals(tab) == ["$0.00", "$0.00", "0", "$0.00"]
}
