import test_tabs { css, open_blank_tab, wait }
import ../steps { add_movement, enter, go_to_step, paste_movements, start_count }

with test_tabs

test "each movement falls on one side of its own line's count" {
  set_time_limit(120s)
  tab = start_count()
  wait(10m)
  enter(tab, "Oat milk at A2", "72")
  wait(20m)
  enter(tab, "Soy milk at A2", "30")
  paste_movements(tab, """
    SO-2,9:20,out,OAT,5
    SO-2,9:29,out,SOY,6
    PO-1,9:05,in,OAT,2 cases
    SO-1,8:50,out,OAT,1
    SO-3,9:25,out,SAF,2
    """)
  tab.click("Add 5 movements")
  expect tab.texts(css(".moved"))
    == ["−1 at 8:50 AM", "+24 at 9:05 AM", "−5 at 9:20 AM", "−2 at 9:25 AM", "−6 at 9:29 AM"]
  expect tab.texts(css(".timing")) == [
    "Already in the records",
    "Before the 9:10 AM count",
    "After the 9:10 AM count",
    "Line not counted yet",
    "Before the 9:30 AM count A close call. Check both times.",
  ]
}

test "a longer log adds only its new rows, and its bad ones stay in the box" {
  set_time_limit(120s)
  tab = start_count()
  paste_movements(tab, "PO-1,9:00,in,OAT,24")
  tab.double_click("Add 1 movement")
  paste_movements(tab, "PO-1,9:00,in,OAT,24\nSO-1,9:01,out,SOY,3\nSO-2,9:00,out,TEA,1")
  expect tab.texts(css(".preview li")) == [
    "Row 3 Say which shelf: A1 or B1.",
    "Skipped Row 1 is already recorded.",
    "New SO-1: −3 of SOY at A2, 9:01 AM",
  ]
  tab.click("Add 1 movement")
  tab.reload()
  go_to_step(tab, "Movements")
  expect tab.texts(css(".moved")) == ["+24 at 9:00 AM", "−3 at 9:01 AM"]
  expect tab.value("Paste receipts and shipments") == "SO-2,9:00,out,TEA,1\n"
}

test "after midnight a bare time needs its day, and the next paste asks again" {
  set_time_limit(120s)
  tab = start_count()
  wait(26h)
  paste_movements(tab, "SO-1,10:00,,OAT,4")
  expect tab.is_disabled("Add 0 movements")
  expect tab.has_text(css(".preview"), "say which day")
  tab.type("Rows with no date are from", "2027-03-01")
  tab.type("Rows with no type or sign are", "Shipments")
  tab.click("Add 1 movement")
  expect tab.texts(css(".moved")) == ["−4 at 10:00 AM"]
  expect tab.value("Rows with no date are from") == ""
  expect tab.value("Rows with no type or sign are") == ""
}

test "Undo brings back a removed movement, unless it's been pasted again" {
  set_time_limit(120s)
  tab = start_count()
  add_movement(tab, "PO-1,9:00,in,OAT,24")
  tab.click("Remove PO-1 of Oat milk at A2")
  expect tab.count(css(".moved")) == 0
  if each(false, true) { add_movement(tab, "PO-1,9:00,in,OAT,24") }

  tab.click("Undo")
  expect tab.texts(css(".moved")) == ["+24 at 9:00 AM"]
}

test "a date's day and month are in the reader's order" {
  set_time_limit(120s)
  _ = start_count()
  tab = open_blank_tab()
  tab.set_language("en-GB")
  tab.visit("/")
  add_movement(tab, "PO-1,01/03/2027 09:00,in,OAT,24")
  expect tab.texts(css(".timing")) == ["Line not counted yet"]
}

test "Undo doesn't put a movement into the next count" {
  set_time_limit(120s)
  tab = start_count()
  add_movement(tab, "PO-1,9:00,in,OAT,24")
  tab.click("Remove PO-1 of Oat milk at A2")
  tab.click("New count")
  tab.click("Discard it")
  _ = start_count()
  tab.click("Undo")
  go_to_step(tab, "Finish")
  expect tab.is_visible("0 movements added")
}
