import test_tabs { BrowserTab, TestFile, css, open_tab, role }
import ./steps { close_count, enter, go_to_step, paste_movements, start_count }
import ./team_steps { choose_file, hand_in, hand_out, open_sheet, start_lead }

with test_tabs

test "closing in one tab closes the others, once a half-typed entry there is dropped" {
  set_time_limit(120s)
  first = start_count()
  second = open_tab("/")
  second.type("Count of Oat milk at A2", "4")
  go_to_step(first, "Finish")
  expect first.is_disabled("Close the count")
  second.press("escape")
  close_count(first)
  expect second.is_visible("5 uncounted") and second.count(css(".count-cell")) == 0
}

test "a yes that was meant for one count doesn't close or discard the next" {
  set_time_limit(120s)
  (question, yes) = each(("Close the count", "Close and reveal"), ("New count", "Discard it"))
  first = start_count()
  go_to_step(first, "Finish")
  first.click(question)

  // The next count has the same name, time and list.
  second = open_tab("/")
  second.click("New count")
  second.click("Discard it")
  enter(start_count(), "Oat milk at A2", "48")
  first.click(yes)
  expect second.is_visible("1 of 5 counted")
  expect first.is_visible("That count was discarded in another tab, so nothing has been changed.")
  close_count(first)
  expect second.is_visible("4 uncounted")
}

test "a saved count that can't be read is reported" {
  set_time_limit(120s)
  tab = open_tab("/")
  tab.store(:unsent, "stocktake", "damaged")
  tab.reload()
  expect tab.is_visible("This browser had a saved count, but it couldn’t be read.")
}

test "an unreadable count's unsaved entries don't follow into the next count" {
  set_time_limit(120s)
  tab = start_count()
  enter(tab, "Oat milk at A2", "lots")
  tab.store(:unsent, "stocktake", "damaged")
  expect start_count().value("Count of Oat milk at A2") == ""
}

test "a count that the browser couldn't store doesn't pass in silence" {
  set_time_limit(120s)
  tab = start_count()
  tab.set_storage_full(true)
  enter(tab, "Oat milk at A2", "48")
  expect tab.has_text(role(:alert), "save")
}

fn expect_fit(tab: BrowserTab) { expect not tab.overflows_horizontally(css("html")) }

test "every screen fits a phone" {
  set_time_limit(120s)
  tab = open_tab("/")
  tab.resize(360, 740)
  expect_fit(tab)
  tab.click("Try the practice stockroom")
  expect_fit(tab)
  paste_movements(tab, "SO-9,8:55,out,2010,3")
  expect_fit(tab)
  tab.click("Clear the box")
  go_to_step(tab, "Finish")
  expect_fit(tab)
  tab.click("Check for recounts")
  close_count(tab)
  expect_fit(tab)
}

test "a team's screens fit a phone, even with a long name and a clock that's ages out" {
  set_time_limit(120s)
  lead = start_lead()
  lead.resize(360, 740)
  red = open_sheet("red", hand_out(lead, "Red".repeat(20), "A1", "A10"))
  red.resize(360, 740)
  enter(red, "Oat milk at A1", "48")
  expect_fit(red)
  file = hand_in(red)
  expect_fit(red)
  go_to_step(lead, "Count")
  expect not lead.overflows_horizontally(css(".sheet"))
  expect not lead.overflows_horizontally(css(".steps"))
  choose_file(lead, TestFile {
    ..file,
    body: file.text().replace("2027-03-01", each("0001-01-01", "9999-12-31")).bytes,
  })

  expect lead.is_visible("1 count won’t be used.")
  expect_fit(lead)
  lead.click("Accept the sheet")
  expect_fit(lead)
}

test "random presses and typing break nothing while a sheet is out" {
  set_time_limit(180s)
  lead = start_lead()
  red = open_sheet("red", hand_out(lead, "Red", "A1", "A2"))
  for tab in [lead, red] { tab.run_random_steps(40) }
}

test "random presses and typing break nothing" {
  set_time_limit(180s)
  start_count().run_random_steps(80)
}

test "an item's name keeps its room on a tablet, and on paper" {
  set_time_limit(120s)
  tab = open_tab("/")
  tab.resize(760, 1000)
  tab.click("Try the practice stockroom")
  tab.set_printing(each(false, true))
  expect tab.bounding_boxes(css(".item-name"))[0].height < 60.0
  expect not tab.overflows_horizontally(css(".sheet"))
}
