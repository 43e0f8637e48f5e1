// Counts of 3,000 lines, which is the most that README.md says is tested.
import test_tabs { css, open_tab }
import ./rules/examples { warehouse }
import ./state/work { Saved }
import ./steps { check_for_recounts, close_count, enter }
import ./storage_steps { store_work, stored_work }
import ./team_steps { choose_file, hand_in, hand_out, open_sheet, sheets_out }

with test_tabs

test "a count of 3,000 lines can be typed into and closed" {
  set_time_limit(180s)
  tab = open_tab("/")
  store_work(tab, Saved { stocktake: warehouse(3000) })
  for i in 0..4 {
    enter(tab, "Hex bolt zinc M{i} at A{i}", "9c7")
    tab.click("Correction keep 8:30 AM")
  }

  close_count(tab)
  expect tab.texts(css(".stats dd"))[..5] == ["−$12.00", "on 4 lines", "$0.00", "on 0 lines", "500"]
}

test "one check can put back 2,000 counts and send 1,000 lines back" {
  set_time_limit(180s)
  var made = warehouse(3000)
  places = made.lines.keys()
  for place in places[..2000] { made.set_count(place, examples.counted(50)) }
  expect made.send_back() == 2000
  for place in places { made.add_movement(place, examples.shipment(50, 5)) }
  tab = open_tab("/")
  store_work(tab, Saved { stocktake: made })
  check_for_recounts(tab)
  expect tab.is_visible("2,000 counts were put back.")
  expect tab.is_visible("1,000 lines came back for a recount.")
  expect tab.is_visible("2000 of 3000 counted")
}

test "3,000 lines can be handed out, counted and brought in on phones" {
  set_time_limit(180s)
  var empty = warehouse(3000)
  for place in empty.lines.keys() { empty.set_count(place, none) }
  lead = open_tab("/")
  lead.resize(360, 740)
  store_work(lead, Saved { stocktake: empty })
  red = open_sheet("red", hand_out(lead, "Red", "A0", "A2999"))
  red.resize(360, 740)
  expect sheets_out(lead) == ["Red A0 to A2999 · 3,000 lines · sheet 1"]

  // Red has counted all but the first four, and every third count is a year ahead.
  opened = stored_work(red)
  var sheet = opened.tally else panic("it's open")
  for i, place in empty.lines.keys()[4..] {
    sheet.set_count(place, examples.counted(100, at: if i % 3 == 0 { 525_600 } else { 30 }))
  }

  store_work(red, Saved { tally: sheet })
  for i in 0..4 { enter(red, "Hex bolt zinc M{i} at A{i}", "9c7") }
  choose_file(lead, hand_in(red))
  expect lead.is_visible("999 counts won’t be used.")
  lead.click("Accept the sheet")
  close_count(lead)
  expect lead.texts(css(".stats dd"))[..2] == ["−$12.00", "on 4 lines"]
  expect lead.is_visible("999 uncounted")
}
