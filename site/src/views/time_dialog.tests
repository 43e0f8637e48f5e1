import test_tabs { BrowserTab, css, role, wait }
import ../steps { enter, start_count }

with test_tabs

fn set_time(tab: BrowserTab, time: Str) {
  tab.type("Date and time", "2027-03-01T{time}")
  tab.click("Save the time")
}

test "a time that was set by hand is asked about too, and a correction keeps it" {
  set_time_limit(120s)
  tab = start_count()
  enter(tab, "Oat milk at A2", "47")
  wait(10m)
  enter(tab, "Oat milk at A2", "46")
  tab.click("Counted again at 9:10 AM")
  expect tab.texts(css(".count-time")) == ["9:10 AM"]
  tab.click(css(".count-time"))
  set_time(tab, "09:04")
  enter(tab, "Oat milk at A2", "48")
  tab.click("Correction keep 9:04 AM")
  expect tab.texts(css(".count-time")) == ["9:04 AM"]
  enter(tab, "Oat milk at A2", "48")
  tab.click("Counted again at 9:10 AM")
  expect tab.texts(css(".count-time")) == ["9:10 AM"]
}

test "a time has to be between the records and now" {
  set_time_limit(120s)
  tab = start_count()
  enter(tab, "Oat milk at A2", "48")
  tab.click(css(".count-time"))
  set_time(tab, "09:30")
  expect tab.texts(role(:alert)) == ["That time hasn’t come yet."]
  set_time(tab, "08:59")
  expect tab.has_text(role(:alert), "before the records were taken")
  tab.click("Cancel")
  expect tab.texts(css(".count-time")) == ["9:00 AM"]
}
