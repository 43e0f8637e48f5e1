import test_tabs { css, open_tab, role, wait }
import ../steps { add_movement, close_count, enter, start_count, stock_list }

with test_tabs

test "Enter saves a count with its time, and moves down the shelves" {
  set_time_limit(120s)
  tab = start_count()
  enter(tab, "Green tea at A1", "3 cases plus 4")
  expect tab.is_focused("Count of Oat milk at A2")
  wait(5m)
  enter(tab, "Oat milk at A2", "3c4")
  enter(tab, "Soy milk at A2", "0")
  expect tab.is_focused("Count of Saffron at A10")
  tab.reload()
  expect tab.texts(css(".total")) == ["= 22", "= 40", "= 0", "uncounted", "uncounted"]
  expect tab.texts(css(".count-time")) == ["9:00 AM", "9:05 AM", "9:05 AM"]
  expect tab.is_visible("3 of 5 counted")
}

test "passing through a cell keeps its time, and emptying it uncounts it" {
  set_time_limit(120s)
  tab = start_count()
  enter(tab, "Green tea at A1", "70")
  wait(5m)
  tab.press("up")
  tab.press("enter")
  expect tab.texts(css(".count-time")) == ["9:00 AM"]
  enter(tab, "Green tea at A1", "")
  expect tab.is_visible("0 of 5 counted") and tab.count(css(".count-time")) == 0
}

test "an entry that can't be read stays in its cell, until Escape brings back the saved one" {
  set_time_limit(120s)
  tab = start_count()
  enter(tab, "Oat milk at A2", "48")
  tab.type("Count of Oat milk at A2", "3 cases plus")
  expect tab.count(role(:alert)) == 0
  tab.press("enter")
  expect tab.texts(role(:alert)) == ["Not saved. Try 40, 3 cases plus 4, or 3c4."]
  expect tab.is_focused("Count of Oat milk at A2")
  tab.press("escape")
  expect tab.value("Count of Oat milk at A2") == "48"
}

test "leaving a cell saves it, and Enter skips the lines that aren't shown" {
  set_time_limit(120s)
  tab = start_count()
  tab.type("Count of Oat milk at A2", "48")
  tab.click("Left to count")
  enter(tab, "Green tea at A1", "70")
  expect tab.is_focused("Count of Soy milk at A2")
  expect tab.texts(css(".total")) == ["= 70", "uncounted", "uncounted", "uncounted"]
  tab.type("Find a shelf or item", "tea")
  tab.press_in("Count of Green tea at A1", "enter")
  expect tab.is_focused("Count of Green tea at B1")
}

test "two tabs count at once" {
  set_time_limit(120s)
  first = start_count()
  second = open_tab("/")
  first.type("Count of Green tea at A1", "2c")
  enter(second, "Oat milk at A2", "1c")
  first.press("enter")
  expect first.texts(css(".total"))[..2] == ["= 12", "= 12"]
  expect second.is_visible("2 of 5 counted")
}

test "an unsaved entry doesn't follow into the next count" {
  set_time_limit(120s)
  tab = start_count()
  enter(tab, "Oat milk at A2", "lots")
  tab.click("New count")
  tab.click("Discard it")
  _ = start_count()
  expect tab.value("Count of Oat milk at A2") == ""
}

test "typing in a cell that was just reached replaces its entry" {
  set_time_limit(120s)
  tab = start_count()
  enter(tab, "Green tea at A1", "70")
  tab.press("up")
  tab.press("8")
  expect tab.value("Count of Green tea at A1") == "8"
}

test "the keys alone walk down a sheet that's longer than the window" {
  set_time_limit(120s)
  tab = start_count(list: stock_list + List.filled_by(200, i => "\nC{i},NUT,Nuts,,1,5").join(""))
  tab.focus("Count of Green tea at A1")
  for _ in 0..35 {
    tab.press("5")
    tab.press("enter")
  }

  expect tab.is_focused("Count of Nuts at C30") and tab.is_visible("35 of 205 counted")
}

test "goods that arrive after the last entry was typed aren't written off" {
  set_time_limit(120s)
  tab = start_count()
  tab.type("Count of Oat milk at A2", "48")
  wait(1h)
  add_movement(tab, "PO-1,9:30,in,OAT,4")
  close_count(tab)
  expect tab.is_visible("There’s nothing to write off, or to write on.")
}

test "a count has the time of its last keystroke, however it's saved" {
  set_time_limit(120s)
  tab = start_count()
  tab.type("Count of Oat milk at A2", "3c")
  wait(5m)
  tab.press("4")
  wait(1h)
  match each("enter", "down", "up", "tab", "click") {
    "click" => tab.click("All lines")
    key => tab.press(key)
  }

  expect tab.texts(css(".count-time")) == ["9:05 AM"]
}
