// Typing counts down the sheet without looking at it, as from a printed one.
import test_tabs { BrowserTab, css, wait }
import ./report_steps { totals }
import ./steps { add_found, check_for_recounts, close_count, enter, go_to_step, start_count }
import ./team_steps { hand_out, open_sheet }

with test_tabs

const five_lines = """
  Shelf,SKU,Item,Unit cost,Expected
  A1,OAT,Oat milk,2,48
  A2,TEA,Green tea,3,70
  A3,RICE,Rice,5,30
  A4,SALT,Salt,1,32
  A5,SOY,Soy milk,2,28
  """

// The keys go wherever the focus is.
fn type_down(tab: BrowserTab, entries: [Str], key: Str = "tab") {
  for entry in entries {
    for char in entry.chars { tab.press("{char}") }
    tab.press(key)
  }
}

test "Tab from a found item's cell doesn't lose the counts that follow" {
  set_time_limit(120s)
  tab = start_count(list: five_lines)
  tab.focus("Count of Oat milk at A1")
  type_down(tab, ["44", "70"])
  add_found(tab, "A2", "OAT")
  type_down(tab, ["4", "30", "32", "28"])
  expect tab.texts(css(".total")) == ["= 44", "= 70", "= 4", "= 30", "= 32", "= 28"]
  check_for_recounts(tab)
  enter(tab, "Oat milk at A2", "4")
  close_count(tab)
  expect totals(tab) == ["$0.00", "$0.00", "1", "$0.00"]
  expect tab.texts(css(".mixups .advice")) == ["Move 4 back to A1, or transfer the record to A2."]
  expect tab.texts(css(".all-lines tbody .badge")).count(word => word == "Agrees") == 4
}

// A counted line has a button for its time, and an uncounted found one has a button to remove it.
fn with_every_kind_of_line(is_counters: Bool) -> BrowserTab {
  lead = start_count(list: five_lines)
  tab = if is_counters { open_sheet("red", hand_out(lead, "Red", "A1", "A5")) } else { lead }
  for shelf in ["A2", "A3"] { add_found(tab, shelf, "OAT") }
  for line in ["Green tea at A2", "Oat milk at A3"] { enter(tab, line, "9") }
  tab.focus("Count of Oat milk at A1")
  tab
}

const every_line: List<Str> = [
  "Oat milk at A1", "Green tea at A2", "Oat milk at A2", "Rice at A3", "Oat milk at A3",
  "Salt at A4", "Soy milk at A5",
]

test "each count that's typed down the sheet lands on its own line, whatever was there" {
  set_time_limit(180s)
  tab = with_every_kind_of_line(each(false, true))
  entries: List<Str> = ["11", "12", "13", "14", "15", "16", "17"]
  type_down(tab, entries, key: each("tab", "enter"))
  expect tab.texts(css(".total")) == entries.map(entry => "= {entry}")
}

test "Tab leaves an entry that's refused in its cell, and the next still lands on the next line" {
  set_time_limit(180s)
  tab = with_every_kind_of_line(false)

  // After an hour, a retyping is asked about until it's found to be unreadable.
  wait(each(0s, 1h))
  entries: List<Str> = ["11", "x", "y", "14", "z", "16", "17"]
  type_down(tab, entries)
  expect every_line.map(line => tab.value("Count of {line}")) == entries.map(it => Text(it))
}

test "Tab from a cell that's just been emptied keeps the focus on the sheet" {
  set_time_limit(120s)
  tab = with_every_kind_of_line(false)
  for (line, next) in [
    ("Green tea at A2", "Count of Oat milk at A2"),
    ("Oat milk at A3", "Remove Oat milk from A3"),
  ] {
    tab.focus("Count of {line}")
    for key in ["backspace", "tab"] { tab.press(key) }
    expect tab.is_focused(next)
  }
}

test "Tab after a count passes over any number of lines that are out" {
  set_time_limit(120s)
  rows = List.filled_by(100, i => "\nB{i},NUT,Nuts,1,5").join("")
  tab = start_count(list: "{five_lines}{rows}\nC1,JAM,Jam,1,5")
  _ = hand_out(tab, "Red", "B0", "B99")
  go_to_step(tab, "Count")
  tab.focus("Count of Soy milk at A5")
  type_down(tab, ["28"])
  expect tab.is_focused("Count of Jam at C1")
}

test "the keys alone still remove a found item, and change a count's time" {
  set_time_limit(120s)
  tab = with_every_kind_of_line(each(false, true))
  tab.press_in("Count of Oat milk at A2", "tab")
  tab.press("enter")
  expect tab.is_visible("2 of 6 counted")
  tab.press_in("Count of Green tea at A2", "tab")
  tab.press("enter")
  expect tab.is_visible("When was Green tea counted at A2?")
}
