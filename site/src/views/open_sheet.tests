import test_tabs { TestFile, css, open_tab, role, wait }
import ../steps { add_found, enter, four_lines }
import ../team_steps { choose_sheet, hand_in, hand_out, open_sheet, start_lead }

with test_tabs

test "a counter's device has just its own lines, in shelf order, and none of the lead's steps" {
  set_time_limit(120s)
  lead = start_lead()
  red = open_sheet("red", hand_out(lead, "Red", "A1", "A10"))
  blue = open_sheet("blue", hand_out(lead, "Blue", "A2", "B1"))
  expect red.texts(css("h1")) == ["Red’s sheet"]
  expect red.texts(css(".shelf-tag")) == ["A1", "A2", "A10"]
  expect blue.texts(css(".shelf-tag")) == ["B1"]
  for step in ["Movements", "Finish", "Team"] {
    expect lead.is_visible(step) and not red.is_visible(step)
  }
}

test "entries, times, the search and found items work on a counter's device" {
  set_time_limit(120s)
  red = open_sheet("red", hand_out(start_lead(), "Red", "A1", "A2"))
  wait(10m)
  enter(red, "Oat milk at A1", "3c4")
  expect red.is_focused("Count of Green tea at A2")
  red.click(css(".count-time"))
  red.type("Date and time", "2027-03-01T09:05")
  red.click("Save the time")
  add_found(red, "b1", "TEA")
  expect red.texts(role(:alert)) == ["That item already has a line on that shelf."]
  red.click("Cancel")
  for shelf in ["A1", "C7"] { add_found(red, shelf, "RICE") }
  red.click("Remove Rice from A1")
  enter(red, "Rice at C7", "2")

  red.reload()
  expect red.texts(css(".total")) == ["= 40", "uncounted", "= 2"]
  expect red.texts(css(".count-time")) == ["9:05 AM", "9:10 AM"]
  red.type("Find a shelf or item", "rice")
  expect red.texts(css(".shelf-tag")) == ["C7"] and red.is_visible("2 of 3 counted")
}

test "another file isn't opened, and a sheet is only replaced after a yes" {
  set_time_limit(120s)
  lead = start_lead()
  red = open_sheet("red", TestFile { name: "stock.csv", body: four_lines.bytes })
  expect red.texts(role(:alert)) == ["That file isn’t a count sheet, or it’s damaged."]
  choose_sheet(red, hand_out(lead, "Red", "A1", "A1"))
  enter(red, "Oat milk at A1", "lots")
  red.click("New sheet")
  red.press("escape")
  expect red.value("Count of Oat milk at A1") == "lots" and not red.is_visible("Open a sheet")
  red.click("New sheet")
  red.click("Discard it")
  choose_sheet(red, hand_out(lead, "Red", "A2", "A2"))
  expect red.texts(css(".shelf-tag")) == ["A2"]
}

test "a saved count that can't be read is only replaced after a yes" {
  set_time_limit(120s)
  file = hand_out(start_lead(), "Red", "A1", "A1")
  red = open_tab("/", browser: "red")
  red.store(:unsent, "stocktake", "damaged")
  choose_sheet(red, file)
  red.press("escape")
  expect red.stored(:unsent, "stocktake") == "damaged"
  choose_sheet(red, file)
  red.click("Replace it")
  expect red.texts(css("h1")) == ["Red’s sheet"]
}

test "a file that's been handed in doesn't show its counts on another counter's device" {
  set_time_limit(120s)
  red = open_sheet("red", hand_out(start_lead(), "Red", "A1", "A1"))
  enter(red, "Oat milk at A1", "40")
  blue = open_sheet("blue", hand_in(red))
  expect blue.texts(role(:alert))
    == ["That sheet has been handed in. The count’s lead brings it in, under Team."]
  expect blue.stored(:unsent, "stocktake") is none
}
