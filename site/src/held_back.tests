// What becomes of an item's differences while one of its shelves is uncounted.
import test_tabs { css }
import ./steps { check_for_recounts, close_count, enter, short_list, start_count }

with test_tabs

test "tea that may be on an uncounted shelf isn't written off" {
  set_time_limit(120s)
  tab = start_count(list: short_list)
  enter(tab, "Green tea at A2", "50")
  check_for_recounts(tab)
  enter(tab, "Green tea at A2", "50")
  close_count(tab)
  expect tab.texts(css(".adjustments .signed")) == []
  expect tab.is_visible("There’s nothing to write off, or to write on.")
}
