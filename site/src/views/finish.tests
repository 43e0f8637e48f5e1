import test_tabs { css, open_tab, role }
import ../steps { close_count, enter, go_to_step, paste_movements, start_count }

with test_tabs

test "large differences come back as empty cells, whichever button is pressed" {
  set_time_limit(120s)
  tab = start_count()
  enter(tab, "Green tea at A1", "72")
  enter(tab, "Oat milk at A2", "4")
  enter(tab, "Saffron at A10", "20")
  go_to_step(tab, "Finish")
  tab.click(each("Check for recounts", "Close the count"))
  expect tab.is_visible("2 lines came back for a recount.")
  expect tab.texts(css(".item-name b")) == ["Oat milk", "Saffron"]
  expect tab.texts(css(".total")) == ["uncounted", "uncounted"]
  enter(tab, "Saffron at A10", "20")
  go_to_step(tab, "Finish")
  expect tab.texts(css(".finish h2"))
    == ["3 lines uncounted", "0 movements added", "1 line to recount"]
  tab.click("Check for recounts")
  expect tab.is_visible("No more lines need a recount.")
}

test "an entry that wasn't saved holds up the close" {
  set_time_limit(120s)
  tab = start_count()
  enter(tab, "Oat milk at A2", "48")
  enter(tab, "Oat milk at A2", "48 and")
  go_to_step(tab, "Finish")
  expect tab.is_disabled("Close the count") and tab.is_visible("Mend or empty OAT at A2.")
  tab.click("Show the sheet")
  expect tab.value("Count of Oat milk at A2") == "48 and"
}

test "so do rows that were pasted and never added" {
  set_time_limit(120s)
  tab = start_count()
  paste_movements(tab, "SO-1,9:00,out,OAT,4")
  go_to_step(tab, "Finish")
  expect tab.is_disabled("Close the count")
  tab.click("Show the rows")
  tab.click("Clear the box")
  go_to_step(tab, "Finish")
  expect tab.is_enabled("Close the count")
}

test "a wild count from another tab can't slip in while the question is open" {
  set_time_limit(120s)
  first = start_count()
  go_to_step(first, "Finish")
  first.click("Close the count")
  expect first.has_text(css("dialog"), "5 lines will stay uncounted.")
  enter(open_tab("/"), "Oat milk at A2", "4")
  first.click("Close and reveal")
  expect first.is_visible("Some lines have to be recounted first.")
  expect first.is_visible(role(:tab, "Count"))
}

test "rows that another tab pastes while the question is open hold up the close" {
  set_time_limit(120s)
  first = start_count()
  enter(first, "Oat milk at A2", "44")
  go_to_step(first, "Finish")
  first.click("Close the count")
  paste_movements(open_tab("/"), "SO-1,9:00,out,OAT,4")
  first.click("Close and reveal")
  expect first.texts(css(".adjustments .signed")) == []
  expect first.is_visible("The count is still open, since more rows have been pasted.")
  first.click("Show the rows")
  first.click("Add 1 movement")
  close_count(first)
  expect first.is_visible("There’s nothing to write off, or to write on.")
}

test "a reload doesn't let a count close on a number that was being corrected" {
  set_time_limit(120s)
  tab = start_count()
  enter(tab, "Oat milk at A2", "45")
  enter(tab, "Oat milk at A2", "4+0")
  tab.reload()
  expect tab.value("Count of Oat milk at A2") == "4+0"
  go_to_step(tab, "Finish")
  expect tab.is_disabled("Close the count")
}

test "whatever becomes of its tab, what was typed is kept, and holds up the close" {
  set_time_limit(180s)
  tab = start_count()
  other = open_tab("/")
  go_to_step(other, "Finish")
  other.click("Close the count")
  (entry, is_refused) = each(("4c", false), ("4+0", true))
  tab.type("Count of Oat milk at A2", entry)
  if is_refused { tab.press("enter") }
  match each("reloaded", "closed", "left open") {
    "reloaded" => tab.reload()
    "closed" => tab.close()
    else => {}
  }

  other.click("Close and reveal")
  expect other.is_visible("Some entries aren’t saved")
  other.click("Show the sheet")
  expect other.value("Count of Oat milk at A2") == entry
  expect other.has_text(css(".count-cell small"), "Not saved")
  other.press_in("Count of Oat milk at A2", if is_refused { "escape" } else { "enter" })
  close_count(other)
  expect other.is_visible(if is_refused { "0 of 0" } else { "1 of 1" })
}
