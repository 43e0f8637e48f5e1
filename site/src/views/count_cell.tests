import test_tabs { BrowserTab, css, in_row, open_blank_tab, wait }
import ../steps { add_movement, close_count, enter, go_to_step, short_list, start_count }

with test_tabs

test "mending a typo doesn't move its count past a delivery" {
  set_time_limit(120s)
  tab = start_count(list: short_list)
  wait(10m)
  enter(tab, "Oat milk at A1", "84")
  wait(50m)
  add_movement(tab, "R1,9:30,receipt,OAT,4")
  go_to_step(tab, "Count")
  enter(tab, "Oat milk at A1", "48")
  expect tab.texts(css(".count-time")) == ["9:10 AM"]
}

test "no late retyping is saved unasked, whatever it replaces and however its cell is left" {
  set_time_limit(180s)
  tab = start_count(list: short_list)
  enter(tab, "Oat milk at A1", each("84", "48", "3+12"))
  times = tab.texts(css(".count-time"))
  wait(3m)
  for way in ["enter", "down", "up", "tab", "click", "reload"] {
    tab.type("Count of Oat milk at A1", "")
    for key in ["4", "8"] { tab.press(key) }
    match way {
      "click" => tab.click("All lines")
      "reload" => {
        tab.reload()
        tab.press_in("Count of Oat milk at A1", "enter")
      }
      key => tab.press(key)
    }

    expect tab.texts(css(".count-time")) == times
    go_to_step(tab, "Finish")
    expect tab.is_disabled("Close the count")
    go_to_step(tab, "Count")
  }
}

fn is_asking(tab: BrowserTab) -> Bool { tab.count(css(".question")) > 0 }

test "a correction keeps its time, and counting again takes the retyping's" {
  set_time_limit(180s)
  tab = start_count(list: short_list)
  wait(10m)
  first = each("84", "3+12", "48")
  enter(tab, "Oat milk at A1", first)
  wait(50m)
  add_movement(tab, "R1,9:30,receipt,OAT,4")
  go_to_step(tab, "Count")
  expect not is_asking(tab)
  if first == "48" {
    tab.type("Count of Oat milk at A1", "48q")
    tab.press("backspace")
  } else {
    enter(tab, "Oat milk at A1", "48")
  }

  wait(15m)
  go_to_step(tab, "Finish")
  expect tab.is_disabled("Close the count")
  expect tab.is_visible("Say whether you corrected OAT at A1, or counted again.")
  tab.click("Show the sheet")
  is_correction = each(true, false)
  tab.click(if is_correction { "Correction keep 9:10 AM" } else { "Counted again at 10:00 AM" })
  expect tab.texts(css(".count-time")) == [if is_correction { "9:10 AM" } else { "10:00 AM" }]
  close_count(tab)
  adjusted = tab.texts(css(".adjustments .signed"))
  sums = tab.texts(css(".all-lines tbody tr:first-child > *"))[1..9].join("|")
  if is_correction {
    expect adjusted == [] and sums == "Agrees|48||48|48|0|+4|52"
  } else {
    expect adjusted == ["−4", "−$8.00"] and sums == "Short|48|+4|52|48|−4||48"
  }
}

test "a quick retyping asks nothing, and nor does emptying a cell, or filling it afresh" {
  set_time_limit(120s)
  tab = start_count(list: short_list)
  first = each("84", "3+12")
  wait(10m)
  enter(tab, "Oat milk at A1", first)
  enter(tab, "Green tea at A2", first)
  wait(1m)
  enter(tab, "Oat milk at A1", "48")
  wait(49m)
  enter(tab, "Green tea at A2", "")
  expect not is_asking(tab) and tab.texts(css(".count-time")) == ["9:11 AM"]
  enter(tab, "Green tea at A2", "70")
  expect not is_asking(tab) and tab.texts(css(".count-time")) == ["9:11 AM", "10:00 AM"]
}

test "a mend that's refused too doesn't lose the first time" {
  set_time_limit(120s)
  tab = start_count(list: short_list)
  enter(tab, "Oat milk at A1", each("84", "3+12"))
  wait(1h)
  enter(tab, "Oat milk at A1", "4+0")
  expect tab.is_focused("Count of Oat milk at A1")
  enter(tab, "Oat milk at A1", "4c")
  tab.click("Correction keep 9:00 AM")
  expect tab.texts(css(".count-time")) == ["9:00 AM"] and tab.is_visible("= 48")
}

test "the keys alone give either answer, or take the retyping back" {
  set_time_limit(120s)
  tab = start_count(list: short_list)
  enter(tab, "Oat milk at A1", "84")
  wait(1h)
  enter(tab, "Oat milk at A1", "48")
  tab.press("enter")
  expect is_asking(tab)
  (keys, total, time, next) = each(
    ("tab enter", "= 48", "9:00 AM", "Green tea at A2"),
    ("tab tab space", "= 48", "10:00 AM", "Green tea at A2"),
    ("escape", "= 84", "9:00 AM", "Oat milk at A1"),
  )
  for key in keys.words() { tab.press(key) }
  expect tab.texts(css(".count-time")) == [time] and tab.is_visible(total)
  expect not is_asking(tab) and tab.is_focused("Count of {next}")
}

test "one tap gives either answer on a phone" {
  set_time_limit(120s)
  enter(start_count(list: short_list), "Green tea at B1", "42")
  tab = open_blank_tab()
  tab.add_touch_screen()
  tab.resize(360, 740)
  tab.visit("/")
  wait(25h)
  tab.type("Count of Green tea at B1", "24")
  expect not tab.overflows_horizontally(css(".sheet"))
  (answer, time) = each(("Correction keep", "9:00 AM"), ("Counted again at", "Mar 2, 10:00 AM"))
  tab.tap("{answer} {time}")
  expect tab.texts(css(".count-time")) == [time] and not is_asking(tab)
}

test "the question's outline has room around its text" {
  set_time_limit(120s)
  tab = start_count(list: short_list)
  tab.resize(each(360, 1100), 740)
  enter(tab, "Oat milk at A1", "84")
  wait(1h)
  enter(tab, "Oat milk at A1", "48")
  (outline, text) = (tab.bounding_box(css(".question:focus")), tab.bounding_box(css("legend")))
  expect text.x - outline.x >= 6.0 and text.y - outline.y >= 6.0
  expect (outline.x + outline.width) - (text.x + text.width) >= 6.0
}

test "a press on a row below isn't missed when it leaves an entry that's refused" {
  set_time_limit(120s)
  tab = start_count(list: short_list)
  enter(tab, "Green tea at B1", "24")
  if each(false, true) {
    enter(tab, "Oat milk at A1", "48")
    wait(1h)
  }

  tab.type("Count of Oat milk at A1", "-1")
  tab.click(in_row("B1", css(".count-time")))
  expect tab.is_visible("When was Green tea counted at B1?")
  tab.click("Cancel")
  expect tab.is_visible("Not saved. Try 40, 3 cases plus 4, or 3c4.")
}
