import test_tabs { BrowserTab, css, open_tab, role }
import ./steps { close_count, enter, go_to_step, paste_movements, start_count }

with test_tabs

// Returns each screen of an open count, in which the tea passes and the jam comes back.
fn screens(tea: Int, jam: Int) -> List<Text> {
  tab = open_tab("/", browser: "{tea}")
  tab.paste("Paste your stock list", "Shelf,SKU,Cost,Expected\nA1,TEA,1,{tea}\nA2,JAM,1,{jam}")
  tab.click("Start the blind count")
  var seen: List<Text> = [tab.screen()]
  enter(tab, "TEA at A1", "100")
  enter(tab, "JAM at A2", "50")
  seen.push(tab.screen())
  paste_movements(tab, "SO-1,9:00,out,JAM,20")
  seen.push(tab.screen())
  tab.click("Add 1 movement")
  go_to_step(tab, "Finish")
  tab.click("Check for recounts")
  for step in ["Count", "Movements", "Finish"] {
    go_to_step(tab, step)
    seen.push(tab.screen())
  }

  tab.click("Close the count")
  seen.push(tab.screen())
  tab.click("Close and reveal")
  expect tab.has_text(css(".all-lines"), "{jam}")
  seen
}

test "an open count looks the same whatever the records expect" {
  set_time_limit(120s)
  expect screens(100, 13) == screens(107, 8642)
}

test "closing in one tab closes the others, and a half-typed entry there is dropped" {
  set_time_limit(120s)
  first = start_count()
  second = open_tab("/")
  second.type("Count of Oat milk at A2", "4")
  close_count(first)
  expect second.is_visible("5 uncounted") and second.count(css(".count-cell")) == 0
}

test "a saved count that can't be read is reported" {
  set_time_limit(120s)
  tab = open_tab("/")
  tab.store(:unsent, "stocktake", "damaged")
  tab.reload()
  expect tab.is_visible("This browser had a saved count, but it couldn’t be read.")
}

test "a count that the browser couldn't store doesn't pass in silence" {
  set_time_limit(120s)
  tab = start_count()
  tab.set_storage_full(true)
  enter(tab, "Oat milk at A2", "48")
  expect tab.has_text(role(:alert), "save")
}

fn expect_fit(tab: BrowserTab) { expect not tab.overflows_horizontally(css("html")) }

test "every screen fits a phone" {
  set_time_limit(120s)
  tab = open_tab("/")
  tab.resize(360, 740)
  expect_fit(tab)
  tab.click("Try the practice stockroom")
  expect_fit(tab)
  paste_movements(tab, "SO-9,8:55,out,2010,3")
  expect_fit(tab)
  tab.click("Clear the box")
  go_to_step(tab, "Finish")
  expect_fit(tab)
  tab.click("Check for recounts")
  close_count(tab)
  expect_fit(tab)
}

test "random presses and typing break nothing" {
  set_time_limit(180s)
  start_count().run_random_steps(80)
}

test "an item's name keeps its room on a tablet, and on paper" {
  set_time_limit(120s)
  tab = open_tab("/")
  tab.resize(760, 1000)
  tab.click("Try the practice stockroom")
  tab.set_printing(each(false, true))
  expect tab.bounding_boxes(css(".item-name"))[0].height < 60.0
  expect not tab.overflows_horizontally(css(".sheet"))
}
