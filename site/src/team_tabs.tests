// A lead or a counter with several tabs, of which one has fallen behind.
import test_tabs { TestFile, css, open_tab }
import ./steps { add_found, enter, go_to_step, sheet_rows, type_unheard, unknown_to }
import ./team_steps {
  bring_in, choose_file, choose_sheet, hand_in, hand_out, open_sheet, sheets_out, start_lead,
  take_back,
}

with test_tabs

// Red counts 46 of the oat milk, and finds 2 of the tea at C7.
fn counted_by_red(sheet: TestFile) -> TestFile {
  red = open_sheet("red", sheet)
  enter(red, "Oat milk at A1", "46")
  add_found(red, "C7", "TEA")
  enter(red, "Green tea at C7", "2")
  hand_in(red)
}

test "when two tabs preview one file, only the first can accept it" {
  set_time_limit(120s)
  first = start_lead()
  second = open_tab("/")
  file = counted_by_red(hand_out(first, "Red", "A1", "A1"))
  choose_file(second, file)
  expect second.is_visible("Accept the sheet")
  bring_in(first, file)
  expect not second.is_visible("Accept the sheet")
  expect second.is_visible("That sheet is already in. Nothing has been changed.")
}

test "a tab that's behind can't accept a sheet that has ended, or drop a count unseen" {
  set_time_limit(180s)
  lead = start_lead()
  file = counted_by_red(hand_out(lead, "Red", "A1", "A1"))
  choose_file(lead, file)
  (news, reason) = each(
    ("in", "That sheet is already in."),
    ("back", "That sheet was taken back."),
    ("found", "The count has changed in another tab, so look over the preview again."),
  )
  unknown_to(lead, other => match news {
    "in" => bring_in(other, file)
    "back" => take_back(other, "Red’s sheet 1")
    else => add_found(other, "C7", "TEA")
  })

  before = lead.stored(:unsent, "stocktake")
  lead.click("Accept the sheet")
  expect lead.is_visible(reason) and lead.stored(:unsent, "stocktake") == before
  expect lead.is_visible("1 count won’t be used.") == (news == "found")
}

test "a tab that's behind doesn't take a new sheet's file for another count's" {
  set_time_limit(120s)
  lead = start_lead()
  var files = List<TestFile>()
  unknown_to(lead, other => files.push(counted_by_red(hand_out(other, "Red", "A1", "A1"))))
  bring_in(lead, files[0])
  expect lead.is_visible("2 of 5 counted")
}

test "a tab that's behind can't hand a line out again, or close while it's out" {
  set_time_limit(120s)
  lead = start_lead()
  unknown_to(lead, other => _ = hand_out(other, "Red", "A1", "A2"))
  _ = hand_out(lead, "Blue", "A1", "A10")
  expect sheets_out(lead)
    == ["Red A1 to A2 · 2 lines · sheet 1", "Blue A1 to A10 · 1 line · sheet 2"]
  for sheet in ["Red’s sheet 1", "Blue’s sheet 2"] { take_back(lead, sheet) }

  go_to_step(lead, "Finish")
  lead.click("Close the count")
  unknown_to(lead, other => _ = hand_out(other, "Green", "B1", "B1"))
  lead.click("Close and reveal")
  expect lead.is_visible("The count can’t close while a sheet is out.")
  expect lead.is_visible("1 sheet is out")
}

test "what a tab that's behind types on a line that's out is refused, and doesn't come back" {
  set_time_limit(120s)
  lead = start_lead()
  var files = List<TestFile>()
  unknown_to(lead, other => files.push(counted_by_red(hand_out(other, "Red", "A1", "A1"))))
  enter(lead, "Oat milk at A1", "7")
  expect lead.is_visible("That line is out on a counter’s sheet.")
  if each(true, false) {
    bring_in(lead, files[0])
    expect sheet_rows(lead)[0] == "A1|OAT · cases of 12 · counted by Red|= 46|9:00 AM"
  } else {
    take_back(lead, "Red’s sheet 1")
    expect sheet_rows(lead)[0] == "A1|OAT · cases of 12|uncounted"
  }
}

test "another tab's unsaved entry keeps its line off a sheet, and a sheet from being handed in" {
  set_time_limit(120s)
  lead = start_lead()
  red = open_sheet("red", hand_out(lead, "Red", "A1", "A1"))
  type_unheard(red, "Oat milk at A1", "lots")
  go_to_step(red, "Hand in")
  for button in ["Hand in the sheet", "Lock and download"] { red.click(button) }
  expect red.downloads().is_empty() and red.is_visible("Some entries aren’t saved")

  take_back(lead, "Red’s sheet 1")
  go_to_step(lead, "Count")
  type_unheard(lead, "Oat milk at A1", "lots")
  _ = hand_out(lead, "Blue", "A1", "A2")
  expect sheets_out(lead) == ["Blue A1 to A2 · 1 line · sheet 2"]
}

test "a counter's tab that's behind can't change a sheet that's been handed in" {
  set_time_limit(120s)
  red = open_sheet("red", hand_out(start_lead(), "Red", "A1", "A1"))
  unknown_to(red, other => _ = hand_in(other))
  enter(red, "Oat milk at A1", "48")
  expect red.is_visible("This sheet has been handed in.")
  expect red.value("Count of Oat milk at A1") == "" and red.is_visible("0 of 1 counted")
}

test "a tab that's behind can't open a sheet over other work, or start a count over a sheet" {
  set_time_limit(120s)
  lead = start_lead()
  (for_red, for_blue) = (hand_out(lead, "Red", "A1", "A1"), hand_out(lead, "Blue", "A2", "A2"))
  tab = open_tab("/", browser: "red")
  (earlier, later) = each(("sheet", "sheet"), ("count", "sheet"), ("sheet", "count"))
  practice = "Try the practice stockroom"
  unknown_to(tab, other => if earlier == "sheet" {
    choose_sheet(other, for_red)
  } else {
    other.click(practice)
  })

  if later == "sheet" { choose_sheet(tab, for_blue) } else { tab.click(practice) }
  expect tab.texts(css("h1"))
    == [if earlier == "sheet" { "Red’s sheet" } else { "Practice stockroom" }]
  expect tab.is_visible("The sheet wasn’t opened, since another tab has begun other work.")
    == (later == "sheet")
}
