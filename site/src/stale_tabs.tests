// A count with several tabs, of which one has fallen behind. A team's are in team_tabs.tests.
import json
import test_tabs { BrowserTab, css, in_row, open_tab, role, wait }
import ./rules/examples
import ./rules/mixups { Split }
import ./state/work { Saved }
import ./steps {
  add_movement, close_count, enter, fill_in_found, go_to_step, paste_movements, start_count,
  stock_list, type_unheard, unknown_to,
}
import ./storage_steps { stored_work }

with test_tabs

test "a tab that's behind can't add a movement again, or half of its paste" {
  set_time_limit(120s)
  tab = start_count()
  paste_movements(tab, "SO-1,9:00,out,SOY,3\nPO-1,9:00,in,OAT,24")
  unknown_to(tab, other => { add_movement(other, "PO-1,9:00,in,OAT,24") })

  tab.click("Add 2 movements")
  expect tab.is_visible("That movement is already recorded.")
  expect tab.texts(css(".moved")) == ["+24 at 9:00 AM"]
  tab.click("Add 1 movement")
  expect tab.texts(css(".moved")) == ["+24 at 9:00 AM", "−3 at 9:00 AM"]
}

test "a tab that's behind can't add a movement again on another shelf" {
  set_time_limit(120s)
  tab = start_count()
  paste_movements(tab, "R1,9:00,in,TEA,2,B1")
  unknown_to(tab, other => add_movement(other, "R1,9:00,in,TEA,2,A1"))
  tab.click("Add 1 movement")
  expect tab.texts(css(".shelf-tag")) == ["A1"]
  expect tab.has_text(css(".preview"), "already recorded at A1.")
}

test "a correction in a tab that's behind keeps the time that another tab set" {
  set_time_limit(120s)
  tab = start_count()
  enter(tab, "Oat milk at A2", "84")
  wait(1h)
  enter(tab, "Oat milk at A2", "48")
  unknown_to(tab, other => {
    other.click(css(".count-time"))
    other.type("Date and time", "2027-03-01T09:20")
    other.click("Save the time")
  })

  tab.click("Correction keep 9:00 AM")
  expect tab.texts(css(".count-time")) == ["9:20 AM"] and tab.is_visible("= 48")
}

test "a tab that's behind can't change a count that's been closed" {
  set_time_limit(120s)
  tab = start_count()
  unknown_to(tab, close_count)
  enter(tab, "Oat milk at A2", "48")
  expect tab.is_visible("This count is closed.")
  tab.reload()
  expect tab.is_visible("5 uncounted")
}

test "a tab that's behind can't close while rows are waiting" {
  set_time_limit(120s)
  tab = start_count()
  tab.store(:unsent, "pasted-log", `"SO-1,9:00,out,OAT,4"`, is_heard: false)
  close_count(tab)
  expect tab.is_visible("Some pasted rows haven’t been added")
}

test "a tab that's behind can't close while an entry is waiting" {
  set_time_limit(120s)
  tab = start_count()
  type_unheard(tab, "Oat milk at A2", "lots")
  close_count(tab)
  expect tab.is_visible("Some entries aren’t saved")
}

test "a tab that's behind can't start a count over another" {
  set_time_limit(120s)
  tab = open_tab("/")
  tab.paste("Paste your stock list", stock_list)
  unknown_to(tab, other => other.click("Try the practice stockroom"))
  tab.click("Start the blind count")
  expect tab.texts(css("h1")) == ["Practice stockroom"]
}

type Step = count | fill | time | found | add_rows | remove_row | check | close | split | pair_again

// Does all of a step but its last press, and returns what's to be pressed.
fn prepare(tab: BrowserTab, step: Step) -> Text {
  enter(tab, "Oat milk at A2", "47")
  enter(tab, "Soy milk at A2", "37")
  split = "Not a mix-up: OAT at A2 and SOY at A2"
  match step {
    :count => {
      tab.type("Count of Oat milk at A2", "4c")
      "All lines"
    }
    :fill => {
      for button in ["New count", "Discard it", "Try the practice stockroom"] { tab.click(button) }
      "Count the rest for me"
    }
    :time => {
      tab.click(in_row("Oat milk", css(".count-time")))
      "Save the time"
    }
    :found => {
      tab.click("Add a found item")
      fill_in_found(tab, "C1", "OAT")
      "Add the line"
    }
    :add_rows => {
      paste_movements(tab, "PO-2,9:00,in,OAT,6")
      "Add 1 movement"
    }
    :remove_row => {
      add_movement(tab, "PO-1,9:00,in,OAT,24")
      "Remove PO-1 of Oat milk at A2"
    }
    :check | :close => {
      go_to_step(tab, "Finish")
      if step == :check { "Check for recounts" } else { "Close the count" }
    }
    :split => {
      close_count(tab)
      split
    }
    :pair_again => {
      close_count(tab)
      tab.click(split)
      "Pair them again"
    }
  }
}

test "no step that was meant for one count changes the next" {
  set_time_limit(180s)
  tab = start_count()
  button = prepare(tab, Step.all[each(0..Step.all.size)])

  // The next count has the same lines, and something for each step to change.
  other = open_tab("/", browser: "other")
  other.paste("Paste your stock list", stock_list)
  other.click("Start the blind count")
  enter(other, "Oat milk at A2", "5")
  add_movement(other, "PO-1,9:00,in,OAT,24")
  next = stored_work(other)
  split = Split { short: examples.tea, over: examples.jam }
  text = json.encode(Saved { ..next, splits: [split], count_number: 2 })
  tab.store(:unsent, "stocktake", text, is_heard: false)

  tab.click(button)
  expect tab.stored(:unsent, "stocktake") == text
  expect tab.is_visible("That count was discarded in another tab, so nothing has been changed.")
  expect tab.count(role(:dialog)) == 0 and not tab.is_visible("No more lines need a recount.")
}
