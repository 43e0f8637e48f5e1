import test_tabs { css, wait }
import ../steps { add_movement, enter, go_to_step, short_list, start_count }

with test_tabs

test "mending a typo doesn't move its count past a delivery" {
  set_time_limit(120s)
  tab = start_count(list: short_list)
  wait(10m)
  enter(tab, "Oat milk at A1", "84")
  wait(50m)
  add_movement(tab, "R1,9:30,receipt,OAT,4")
  go_to_step(tab, "Count")
  enter(tab, "Oat milk at A1", "48")
  expect tab.texts(css(".count-time")) == ["9:10 AM"]
}

test "no late retyping is saved unasked, whatever it replaces and however its cell is left" {
  set_time_limit(180s)
  tab = start_count(list: short_list)
  enter(tab, "Oat milk at A1", each("84", "48", "3+12"))
  times = tab.texts(css(".count-time"))
  wait(3m)
  for way in ["enter", "down", "up", "tab", "click", "reload"] {
    tab.type("Count of Oat milk at A1", "")
    for key in ["4", "8"] { tab.press(key) }
    match way {
      "click" => tab.click("All lines")
      "reload" => {
        tab.reload()
        tab.press_in("Count of Oat milk at A1", "enter")
      }
      key => tab.press(key)
    }

    expect tab.texts(css(".count-time")) == times
    go_to_step(tab, "Finish")
    expect tab.is_disabled("Close the count")
    go_to_step(tab, "Count")
  }
}
