// Whole counts by a team, each of whom has a browser.
import test_tabs { css, open_tab, wait }
import ./report_steps { adjustment_details, download_report, totals }
import ./steps {
  check_for_recounts, close_count, enter, go_to_step, paste_movements, sheet_rows, start_count,
}
import ./team_steps {
  ask_for_sheet, bring_in, expect_refused, hand_in, hand_out, open_sheet, sheets_out, start_lead,
  take_back,
}

with test_tabs

test "movements fall before or after each counter's own time, whichever file comes in first" {
  set_time_limit(180s)
  lead = start_lead()
  red = open_sheet("red", hand_out(lead, "Red", "A1", "A10"))
  blue = open_sheet("blue", hand_out(lead, "Blue", "A2", "B1"))
  wait(10m)
  enter(red, "Oat milk at A1", "4c")
  wait(2m)
  enter(red, "Green tea at A2", "11c2")
  wait(2m)
  enter(red, "Rice at A10", "30")
  wait(6m)
  enter(blue, "Green tea at B1", "26")
  wait(40m)
  paste_movements(lead, "R1,9:05,receipt,RICE,2\nS1,9:30,shipment,OAT,6")
  lead.click("Add 2 movements")
  files = [hand_in(red), hand_in(blue)]
  first = each(0, 1)
  bring_in(lead, files[first])
  bring_in(lead, files[1 - first])

  close_count(lead)
  expect totals(lead) == ["−$10.00", "$0.00", "1", "−$10.00"]
  expect lead.texts(css(".mixups .advice")) == ["Move 2 back to A2, or transfer the record to B1."]
  expect lead.texts(css(".adjustments .signed")) == ["−2", "−$10.00"]
  report = download_report(lead)
  expect report.columns("Shelf|Result|Adjustment|On hand|Counted by")
    == ["A10|short|-2|30|Red", "A1|agrees||42|Red", "A2|short||68|Red", "B1|over||26|Blue"]
  expect report.columns("Counted at").map(time => Text(time[11..16]))
    == ["09:14", "09:10", "09:12", "09:20"]
}

test "counts that came in are corrected and checked like any other, and can't come in again" {
  set_time_limit(180s)
  lead = start_lead()
  red = open_sheet("red", hand_out(lead, "Red", "A1", "A10"))
  wait(10m)
  enter(red, "Oat milk at A1", "46")
  enter(red, "Green tea at A2", "50")
  file = hand_in(red)
  bring_in(lead, file)
  wait(50m)
  go_to_step(lead, "Count")
  expect lead.is_enabled("Count of Rice at A10")
  enter(lead, "Oat milk at A1", "48")
  (answer, oat) = each(
    ("Correction keep 9:10 AM", "A1|OAT · cases of 12 · counted by Red|= 48|9:10 AM"),
    ("Counted again at 10:00 AM", "A1|OAT · cases of 12|= 48|10:00 AM"),
  )
  lead.click(answer)
  check_for_recounts(lead)
  expect_refused(lead, file, "That sheet is already in.")
  expect sheet_rows(lead)[..2] == [oat, "A2|TEA · cases of 6|uncounted"]
  _ = hand_out(lead, "Red", "A10", "A10")
  expect sheets_out(lead) == ["Red A10 · 1 line · sheet 2"]
}

test "each recount goes to fresh eyes, and the report names all three" {
  set_time_limit(180s)
  lead = start_lead()
  refusal = "That counter has counted every free line there, and a recount needs fresh eyes."
  red = open_sheet("red", hand_out(lead, "Red", "A1", "A1"))
  enter(red, "Oat milk at A1", "40")
  bring_in(lead, hand_in(red))
  check_for_recounts(lead)
  ask_for_sheet(lead, " red ", "A1", "A1")
  expect lead.is_visible(refusal)
  _ = hand_out(lead, "Red", "A1", "A2")
  expect lead.texts(css(".left-out")) == [
    "The sheet leaves out OAT at A1, which Red has counted before, since a recount needs fresh eyes.",
  ]
  expect sheets_out(lead) == ["Red A1 to A2 · 1 line · sheet 2"]
  take_back(lead, "Red’s sheet 2")

  blue = open_sheet("blue", hand_out(lead, "Blue", "A1", "A1"))
  expect blue.texts(css(".recount .total")) == ["uncounted"]
  expect blue.value("Count of Oat milk at A1") == ""
  enter(blue, "Oat milk at A1", "4")
  bring_in(lead, hand_in(blue))
  check_for_recounts(lead)
  for name in ["Red", "Blue"] {
    wait(10s)
    expect not lead.is_visible(refusal)
    ask_for_sheet(lead, name, "A1", "A1")
    expect lead.is_visible(refusal) and sheets_out(lead) == []
  }

  green = open_sheet("green", hand_out(lead, "Green", "A1", "A1"))
  enter(green, "Oat milk at A1", "46")
  bring_in(lead, hand_in(green))
  close_count(lead)
  note = "The earlier counts were 40 (by Red) and 4 (by Blue)."
  expect adjustment_details(lead) == ["OAT · counted by Green", note, "−2", "−$4.00"]
  expect download_report(lead).columns("Notes|Counted by")[0] == "{note}|Green"
}

test "the file of a sheet that was taken back doesn't stand for the next one like it" {
  set_time_limit(180s)
  lead = start_lead()
  red = open_sheet("red", hand_out(lead, "Red", "A2", "A2"))
  enter(red, "Green tea at A2", "50")
  file = hand_in(red)
  take_back(lead, "Red’s sheet 1")
  _ = hand_out(lead, "Red", "A2", "A2")
  expect_refused(lead, file, "That sheet was taken back.")
  expect sheets_out(lead) == ["Red A2 · 1 line · sheet 2"]
  take_back(lead, "Red’s sheet 2")
  go_to_step(lead, "Count")
  enter(lead, "Green tea at B1", "22")
  close_count(lead)
  expect lead.is_visible("There’s nothing to write off, or to write on.")
  expect lead.texts(css(".held-back :is(.shelf-tag, .signed)")) == ["B1", "−2", "−$6.00"]
}

test "a counter's correction outlasts reloads, and either copy of the file brings it in once" {
  set_time_limit(180s)
  lead = start_lead()
  red = open_sheet("red", hand_out(lead, "Red", "A1", "A2"))
  wait(10m)
  enter(red, "Oat milk at A1", "84")
  enter(red, "Green tea at A2", "3+4")
  red.reload()
  expect red.value("Count of Oat milk at A1") == "84"
    and red.value("Count of Green tea at A2") == "3+4"
  go_to_step(red, "Hand in")
  expect red.is_disabled("Hand in the sheet")
  wait(20m)
  go_to_step(red, "Count")
  enter(red, "Green tea at A2", "")
  enter(red, "Oat milk at A1", "48")
  red.click("Correction keep 9:10 AM")
  _ = hand_in(red)
  red.reload()
  expect red.is_disabled("Count of Oat milk at A1") and red.is_disabled("Count of Green tea at A2")
  red.click("Download again")

  first = each(0, 1)
  bring_in(lead, red.downloads()[first])
  expect_refused(open_tab("/"), red.downloads()[1 - first], "That sheet is already in.")
  expect sheet_rows(lead)[0] == "A1|OAT · cases of 12 · counted by Red|= 48|9:10 AM"
}

test "when over five lines are left out for fresh eyes, the page says how many" {
  set_time_limit(180s)
  rows = List.filled_by(7, i => "\nA{i + 1},K{i + 1},1,10").join("")
  lead = start_count(list: "Shelf,SKU,Unit cost,Expected{rows}")
  red = open_sheet("red", hand_out(lead, "Red", "A1", "A6"))
  for i in 1..=6 { enter(red, "K{i} at A{i}", "0") }
  bring_in(lead, hand_in(red))
  check_for_recounts(lead)
  expect lead.is_visible("6 lines came back for a recount.")
  _ = hand_out(lead, "Red", "A1", "A7")
  expect sheets_out(lead) == ["Red A1 to A7 · 1 line · sheet 2"]
  expect lead.texts(css(".left-out")) == [
    "The sheet leaves out 6 lines, which Red has counted before, since a recount needs fresh eyes.",
  ]
}
