// When a recount is final, and what the report says of the earlier counts.
import test_tabs { css, wait }
import ./report_steps { download_report }
import ./steps { add_movement, check_for_recounts, close_count, enter, short_list, start_count }

with test_tabs

test "a slip in a recount comes back empty" {
  set_time_limit(120s)
  tab = start_count(list: short_list)
  enter(tab, "Oat milk at A1", "40")
  check_for_recounts(tab)
  enter(tab, "Oat milk at A1", "4")
  check_for_recounts(tab)
  expect tab.texts(css(".recount .total")) == ["uncounted"]
  expect tab.value("Count of Oat milk at A1") == ""
}

test "a third count is final, and so is a recount that's close or that agrees" {
  set_time_limit(180s)
  (entries, result, note) = each(
    ("40,4,48", "agrees||", "The earlier counts were 40 and 4."),
    (
      "40,4,4",
      "short|-44|-88.0000",
      "The earlier counts were 40 and 4. The third count agreed with the second.",
    ),
    (
      "40,4,40",
      "short|-8|-16.0000",
      "The earlier counts were 40 and 4. The third count agreed with the first.",
    ),
    (
      "40,4,",
      "uncounted||",
      "The third count wasn’t done, so the earlier counts of 40 and 4 aren’t used.",
    ),
    ("40,46", "short|-2|-4.0000", "The first count was 40."),
    ("40,40", "short|-8|-16.0000", "The first count was 40. The recount agreed."),
  )
  tab = start_count(list: short_list)
  counts = entries.split(',').list()
  for round, entry in counts {
    if round > 0 { check_for_recounts(tab) }
    enter(tab, "Oat milk at A1", entry)
  }

  close_count(tab)
  expect tab.texts(css(".all-lines .item-name small"))[0]
    == "OAT · first counted {if counts.size == 3 { "40, then 4" } else { "40" }}"
  rows = download_report(tab).columns("Result|Adjustment|Adjustment value|Notes")
  expect rows[0] == "{result}|{note}"
}

test "a recount agrees if its difference does, whatever has been shipped in between" {
  set_time_limit(120s)
  tab = start_count(list: short_list)
  wait(10m)
  enter(tab, "Oat milk at A1", "30")
  wait(20m)
  add_movement(tab, "S1,9:20,shipment,OAT,6")
  check_for_recounts(tab)
  if each(true, false) {
    enter(tab, "Oat milk at A1", "24")
    close_count(tab)
    expect tab.texts(css(".adjustments .notes, .adjustments .signed"))
      == ["The first count was 30. The recount agreed.", "−18", "−$36.00"]
  } else {
    enter(tab, "Oat milk at A1", "30")
    check_for_recounts(tab)
    expect tab.value("Count of Oat milk at A1") == ""
  }
}

test "equal counts aren't said to agree if goods moved between them" {
  set_time_limit(120s)
  tab = start_count(list: short_list)
  enter(tab, "Oat milk at A1", "40")
  wait(30m)
  add_movement(tab, "S1,9:20,shipment,OAT,6")
  check_for_recounts(tab)
  enter(tab, "Oat milk at A1", "40")
  close_count(tab)
  expect tab.texts(css(".adjustments .notes, .adjustments .signed"))
    == ["The first count was 40.", "−2", "−$4.00"]
}
