// Typing counts down the sheet without looking at it, as from a printed one.
import test_tabs { BrowserTab, css }
import ./steps { check_for_recounts, close_count, enter, start_count, totals }
import ./team_steps { add_found }

with test_tabs

const five_lines = """
  Shelf,SKU,Item,Unit cost,Expected
  A1,OAT,Oat milk,2,48
  A2,TEA,Green tea,3,70
  A3,RICE,Rice,5,30
  A4,SALT,Salt,1,32
  A5,SOY,Soy milk,2,28
  """

// The keys go wherever the focus is.
fn type_down(tab: BrowserTab, entries: [Str], key: Str = "tab") {
  for entry in entries {
    for char in entry.chars { tab.press("{char}") }
    tab.press(key)
  }
}

test "Tab from a found item's cell doesn't lose the counts that follow" {
  set_time_limit(120s)
  tab = start_count(list: five_lines)
  tab.focus("Count of Oat milk at A1")
  type_down(tab, ["44", "70"])
  add_found(tab, "A2", "OAT")
  type_down(tab, ["4", "30", "32", "28"])
  expect tab.texts(css(".total")) == ["= 44", "= 70", "= 4", "= 30", "= 32", "= 28"]
  check_for_recounts(tab)
  enter(tab, "Oat milk at A2", "4")
  close_count(tab)
  expect totals(tab) == ["$0.00", "$0.00", "1", "$0.00"]
  expect tab.texts(css(".mixups .advice")) == ["Move 4 back to A1, or transfer the record to A2."]
  expect tab.texts(css(".all-lines tbody .badge")).count(word => word == "Agrees") == 4
}
