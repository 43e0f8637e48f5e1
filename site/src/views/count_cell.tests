import test_tabs { css, wait }
import ../steps { add_movement, enter, go_to_step, short_list, start_count }

with test_tabs

test "mending a typo doesn't move its count past a delivery" {
  set_time_limit(120s)
  tab = start_count(list: short_list)
  wait(10m)
  enter(tab, "Oat milk at A1", "84")
  wait(50m)
  add_movement(tab, "R1,9:30,receipt,OAT,4")
  go_to_step(tab, "Count")
  enter(tab, "Oat milk at A1", "48")
  expect tab.texts(css(".count-time")) == ["9:10 AM"]
}
