// When a recount is final, and what the report says of the earlier counts.
import test_tabs { css }
import ./steps { check_for_recounts, enter, short_list, start_count }

with test_tabs

test "a slip in a recount comes back empty" {
  set_time_limit(120s)
  tab = start_count(list: short_list)
  enter(tab, "Oat milk at A1", "40")
  check_for_recounts(tab)
  enter(tab, "Oat milk at A1", "4")
  check_for_recounts(tab)
  expect tab.texts(css(".recount .total")) == ["uncounted"]
  expect tab.value("Count of Oat milk at A1") == ""
}
