import test_tabs { css, open_tab, wait }
import ../steps {
  add_movement, close_count, enter, four_lines, go_to_step, paste_movements, short_list,
  start_count,
}

with test_tabs

const at_a2 = "R1,9:05,receipt,TEA,2,A2"
const at_b1 = "R1,9:05,receipt,TEA,2,B1"

test "a receipt that's pasted again with another shelf isn't applied at both" {
  set_time_limit(120s)
  tab = start_count(list: short_list)
  wait(10m)
  add_movement(tab, at_a2)
  paste_movements(tab, at_b1)
  expect tab.texts(css(".preview li")) == [
    "Row 1 It’s already recorded at A2. Remove that movement, or give this one its own reference.",
  ]
  expect tab.is_disabled("Add 0 movements")
  tab.click("Remove R1 of Green tea at A2")
  tab.click("Add 1 movement")
  expect tab.texts(css(".shelf-tag")) == ["B1"]
}

test "Undo doesn't bring back a movement that has since been added for another shelf" {
  set_time_limit(120s)
  tab = start_count(list: short_list)
  wait(10m)
  add_movement(tab, at_a2)
  tab.click("Remove R1 of Green tea at A2")
  add_movement(tab, at_b1)
  tab.click("Undo")
  expect tab.texts(css(".shelf-tag")) == ["B1"]
}

test "a paste with both shelves adds the second, and Undo then brings back either" {
  set_time_limit(120s)
  tab = start_count(list: short_list)
  wait(10m)
  add_movement(tab, at_a2)
  paste_movements(tab, "{at_a2}\n{at_b1}")
  expect tab.texts(css(".preview .badge")) == ["Skipped", "New"]
  tab.click("Add 1 movement")
  tab.click("Remove R1 of Green tea at {each("A2", "B1")}")
  tab.click("Undo")
  expect tab.texts(css(".shelf-tag")).sorted() == ["A2", "B1"]
}

test "a reference can bring another quantity to another shelf" {
  set_time_limit(120s)
  tab = start_count(list: short_list)
  wait(10m)
  add_movement(tab, at_a2)
  add_movement(tab, "R1,9:05,receipt,TEA,3,B1")
  expect tab.texts(css(".moved")) == ["+2 at 9:05 AM", "+3 at 9:05 AM"]
}

const sale = "S1,9:05,sale,OAT,5"
const refund = "S2,9:06,sale,OAT,-2"

test "a return among positive sales isn't shipped, and can be entered as a receipt" {
  set_time_limit(120s)
  tab = start_count(list: short_list)
  wait(10m)
  enter(tab, "Oat milk at A1", "45")
  paste_movements(tab, "{sale}\n{refund}")
  reason = "It’s negative, and came with positive shipments. Enter a return as a receipt, with no minus sign."
  expect tab.texts(css(".preview li"))[0] == "Row 2 {reason}"
  tab.click("Add 1 movement")
  expect tab.texts(css(".preview li")) == ["Row 1 {reason}"]
  tab.type("Paste receipts and shipments", "S2,9:06,receipt,OAT,2")
  tab.click("Add 1 movement")
  close_count(tab)
  expect tab.is_visible("1 of 1")
}

test "a return that's left in the box stays refused, in any tab, whatever else is mended" {
  set_time_limit(180s)
  first = start_count(list: short_list)
  wait(10m)
  (flawed, mended) = each(
    ("S2,9:06,,OAT,-2", refund),
    (",9:06,sale,OAT,-2", refund),
    ("S2,906,sale,OTA,-2", refund),
    ("S2,9:06,sale,TEA,-2", "S2,9:06,sale,TEA,-2,A2"),
  )
  paste_movements(first, "S1,9:05,,OAT,5\n{flawed}")
  first.type("Rows with no type or sign are", "Shipments")
  first.click(css(".movements button.primary"))
  expect first.texts(css(".moved")) == ["−5 at 9:05 AM"]
  first.close()

  tab = open_tab("/")
  go_to_step(tab, "Movements")
  tab.type("Paste receipts and shipments", "{mended}\n{at_a2}")
  tab.click("Add 1 movement")
  expect tab.has_text(css(".preview"), "Enter a return as a receipt")
  expect tab.is_disabled("Add 0 movements")
}

test "a log whose shipments are all negative is shipped, even after one that had a return" {
  set_time_limit(120s)
  tab = start_count(list: short_list)
  wait(10m)
  enter(tab, "Oat milk at A1", "41")
  if each(false, true) {
    add_movement(tab, "S1,9:05,sale,TEA,5,A2\n{refund}")
    tab.click("Clear the box")
  }

  paste_movements(tab, "S1,9:05,sale,OAT,-5\n{refund}")
  tab.click("Add 2 movements")
  close_count(tab)
  expect tab.is_visible("1 of 1")
}

test "a return that was shipped on its own is pointed out when its log has grown" {
  set_time_limit(120s)
  tab = start_count(list: short_list)
  wait(10m)
  add_movement(tab, refund)
  paste_movements(tab, "{refund}\n{sale}")
  expect tab.has_text(css(".preview"), "If this row was added before, remove that shipment.")
}

test "a shipment at 2:15 that meant 14:15 isn't ignored in silence" {
  set_time_limit(120s)
  tab = start_count(list: short_list)
  wait(6h)
  enter(tab, "Oat milk at A1", "44")
  paste_movements(tab, "S1,2:15,shipment,OAT,4")
  expect tab.texts(css(".preview li")) == [
    "Too early S1: −4 of OAT at A1, 2:15 AM. It’s from before the records, and won’t be applied.",
  ]
  tab.type("Paste receipts and shipments", "S1,14:15,shipment,OAT,4")
  expect tab.texts(css(".preview li")) == ["New S1: −4 of OAT at A1, 2:15 PM"]
  tab.click("Add 1 movement")
  close_count(tab)
  expect tab.is_visible("1 of 1")
}

test "the preview warns of just the rows that the report doesn't apply" {
  set_time_limit(120s)
  tab = start_count(list: "Shelf,SKU,Unit cost,Expected\nA1,OAT,0,100000")
  wait(6h)
  enter(tab, "OAT at A1", "100000")
  times: List<Str> = [
    "9:00", "8:59:59", "2:15 PM", "2:15", "3/1/27 10:00", "1/3/27 10:00", "12:30", "12:30 AM",
    "2027-03-01T08:30:00-01:00", "2027-03-01T09:30:00+01:00",
  ]

  // Each row brings its own power of two, so that a sum tells which rows are in it.
  log = List.filled_by(times.size, i => "R{i},{times[i]},receipt,OAT,{1 << i}").join("\n")
  paste_movements(tab, log)
  warned = tab.texts(css(".preview li")).filter(row => row.contains("won’t be applied"))
  expect tab.texts(css(".preview li"))[..warned.size] == warned
  var promised = 0
  for i in 0..times.size {
    if not warned.any(row => row.contains("R{i}:")) { promised += 1 << i }
  }

  tab.click("Add {times.size} movements")
  paste_movements(tab, log)
  expect tab.texts(css(".preview li")).count(row => row.contains("won’t be applied")) == warned.size
  tab.click("Clear the box")
  close_count(tab)
  expect tab.texts(css(".all-lines tbody tr > :nth-child(4)")) == ["+{promised.with_commas()}"]
}

test "four cases aren't received as four units, and the row can be mended" {
  set_time_limit(120s)
  tab = start_count(list: short_list)
  wait(10m)
  enter(tab, "Oat milk at A1", "96")
  paste_movements(tab, "Ref,Time,Type,SKU,Qty,UOM\nP1,9:05,in,OAT,4,Case of 12")
  expect tab.texts(css(".preview li"))
    == ["Row 2 It says “Case of 12”, so add “cases” or “units” to its quantity."]
  tab.type(
    "Paste receipts and shipments",
    "Ref,Time,Type,SKU,Qty,UOM\nP1,9:05,in,OAT,4 cases,Case of 12",
  )
  tab.click("Add 1 movement")
  close_count(tab)
  expect tab.is_visible("1 of 1")
}

test "a row's time may be two minutes ahead, and no more" {
  set_time_limit(120s)
  tab = start_count(list: four_lines)
  wait(10m)
  paste_movements(tab, "S1,9:12,out,OAT,1\nS2,9:13,out,OAT,1")
  expect tab.texts(css(".preview li"))
    == ["Row 2 That time hasn’t come yet.", "New S1: −1 of OAT at A1, 9:12 AM"]
}
