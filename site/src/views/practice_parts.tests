import test_tabs { css, open_blank_tab }
import ../steps { close_count, enter, go_to_step, start_count }

with test_tabs

test "the practice can be played to its report, in any time zone" {
  set_time_limit(120s)
  tab = open_blank_tab()

  // In Los Angeles, it runs past midnight.
  tab.set_time_zone(each("Asia/Kolkata", "America/Los_Angeles"))
  tab.visit("/")
  tab.click("Try the practice stockroom")
  first_row = `tr:has([aria-label="Count of Oat milk 1L at A1"])`
  expect tab.count(css("{first_row} .case")) == 3 and tab.count(css("{first_row} .loose")) == 4
  enter(tab, "Oat milk 1L at A1", "3 cases plus 4")
  tab.click("Count the rest for me")
  go_to_step(tab, "Movements")
  tab.click("Add 4 movements")
  go_to_step(tab, "Finish")
  tab.click("Check for recounts")
  expect tab.is_visible("9 lines came back for a recount.")
  tab.click("Count the rest for me")
  close_count(tab)
  expect tab.texts(css(".mixups .link-line")) == ["10 units", "6 units", "50 units"]
  expect tab.texts(css(".adjustments .signed"))
    == ["−3", "−$55.50", "−2", "−$19.60", "+2", "+$4.80", "−1", "−$4.15"]
  expect tab.is_visible("6 of 16")
}

test "a real count has no pictures, and can't be counted for you" {
  set_time_limit(120s)
  tab = start_count()
  expect tab.count(css(".shelf")) == 0 and not tab.is_visible("Count the rest for me")
}
