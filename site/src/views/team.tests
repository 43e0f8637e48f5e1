import test_tabs { css, open_tab, role }
import ../steps { add_found, add_movement, check_for_recounts, close_count, enter, go_to_step }
import ../team_steps { ask_for_sheet, hand_out, sheets_out, start_lead, take_back }

with test_tabs

test "a line is out on one sheet, and the lead can't type in it or close, even after a reload" {
  set_time_limit(120s)
  lead = start_lead()
  red = hand_out(lead, "Red", "A1", "A10")
  _ = hand_out(lead, " Blue ", "a2", "b1")
  ask_for_sheet(lead, "Green", "A1", "B1")
  expect lead.is_visible(
    "Every line on those shelves is counted, is already out, or has an unsaved entry."
  )
  expect lead.downloads().map(file => file.name)
    == ["Stock count - sheet 1 for Red.json", "Stock count - sheet 2 for Blue.json"]

  lead.reload()
  expect lead.texts(css(".holder"))
    == ["Out with Red", "Out with Red", "Out with Red", "Out with Blue"]
  expect lead.count(css(".sheet input")) == 0
  go_to_step(lead, "Finish")
  expect lead.is_visible("2 sheets are out") and lead.is_disabled("Close the count")
  lead.click("Show the sheets")
  lead.click("Download again: Red’s sheet 1")
  expect lead.downloads().last() == red
  expect sheets_out(lead)
    == ["Red A1 to A10 · 3 lines · sheet 1", "Blue A2 to B1 · 1 line · sheet 2"]
}

test "a sheet needs a name, and two of the count's shelves in order" {
  set_time_limit(120s)
  lead = start_lead()
  for (counter, first, last, reason) in [
    ("Red", "A1", "", "Give the first shelf and the last."),
    ("Red", "A1", "A1O", "This count has no shelf A1O."),
    ("Red", "A10", "A2", "A2 comes before A10."),
    ("  ", "A1", "A2", "Give the counter’s name."),
  ] {
    ask_for_sheet(lead, counter, first, last)
    expect lead.is_visible(reason)
  }

  expect lead.downloads().is_empty() and sheets_out(lead) == []
}

test "the lead counts around the lines that are out, which take movements and can't be removed" {
  set_time_limit(120s)
  lead = start_lead()
  add_found(lead, "A3", "OAT")
  enter(lead, "Oat milk at A1", "lots")
  _ = hand_out(lead, "Red", "A1", "A10")
  add_movement(lead, "R1,9:00,receipt,RICE,2")
  go_to_step(lead, "Count")
  expect lead.count(css(".holder")) == 3 and not lead.is_visible("Remove Oat milk from A3")
  enter(lead, "Oat milk at A1", "4")
  expect lead.is_focused("Count of Green tea at B1")
  check_for_recounts(lead)
  expect lead.is_visible("1 line came back for a recount.")

  go_to_step(lead, "Team")
  lead.click("Take back: Red’s sheet 1")
  lead.press("escape")
  expect sheets_out(lead).size == 1
  take_back(lead, "Red’s sheet 1")
  go_to_step(lead, "Count")
  lead.click("All lines")
  lead.click("Remove Oat milk from A3")
  close_count(lead)
  expect lead.is_visible("4 uncounted")
}

test "the practice's counts are filled in around a sheet" {
  set_time_limit(120s)
  lead = open_tab("/")
  lead.click("Try the practice stockroom")
  _ = hand_out(lead, "Red", "A1", "A1")
  go_to_step(lead, "Count")
  lead.click("Count the rest for me")
  expect lead.is_visible("14 of 16 counted")
}

test "a sheet that the browser couldn't save isn't downloaded, since it couldn't come back" {
  set_time_limit(120s)
  lead = start_lead()
  lead.set_storage_full(true)
  ask_for_sheet(lead, "Red", "A1", "A2")
  expect lead.downloads().is_empty()
  expect lead.is_visible("The sheet can’t be downloaded until this browser can save the count.")
}
