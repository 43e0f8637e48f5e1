import test_tabs { TestFile, css, wait }
import ../steps { add_found, check_for_recounts, enter, four_lines, sheet_rows }
import ../team_steps {
  bring_in, choose_file, expect_refused, hand_in, hand_out, open_sheet, sheets_out, start_lead,
}

with test_tabs

test "of two counts of one found item, the second is listed, and isn't added to the first" {
  set_time_limit(120s)
  lead = start_lead()
  red = open_sheet("red", hand_out(lead, "Red", "A1", "A2"))
  blue = open_sheet("blue", hand_out(lead, "Blue", "A10", "B1"))
  for (tab, entry) in [(red, "2"), (blue, "3")] {
    add_found(tab, "C7", "TEA")
    enter(tab, "Green tea at C7", entry)
  }

  enter(blue, "Rice at A10", "30")
  add_found(blue, "C8", "OAT")
  bring_in(lead, hand_in(red))
  choose_file(lead, hand_in(blue))
  expect lead.texts(css(".summary > *")) == [
    "Blue’s sheet 2, A10 to B1",
    "4 lines, including 2 found: 2 counted and 2 empty.",
    "1 count won’t be used.",
  ]
  expect lead.texts(css(".unused tbody tr > *"))
    == ["C7 Green tea TEA", "3", "Mar 1, 2027, 9:00 AM", "That found item has a line by now."]
  lead.click("Accept the sheet")
  expect sheets_out(lead) == []
  expect sheet_rows(lead) == [
    "A1|OAT · cases of 12|uncounted",
    "A2|TEA · cases of 6|uncounted",
    "A10|RICE · loose · counted by Blue|= 30|9:00 AM",
    "B1|TEA · cases of 6|uncounted",
    "C7|TEA · cases of 6 · counted by Red|= 2|9:00 AM",
    "C8|OAT · cases of 12|uncounted",
  ]
  check_for_recounts(lead)
  expect lead.texts(css(".shelf-tag")) == ["C7"] and lead.value("Count of Green tea at C7") == ""
}

test "a file from another count, half a file, a blank sheet and the stock list are refused" {
  set_time_limit(120s)
  lead = start_lead()
  earlier = hand_in(open_sheet("earlier", hand_out(lead, "Red", "A1", "A10")))
  lead.click("New count")
  expect lead.has_text(css("dialog"), "The sheets that are out can’t be brought in afterward.")
  lead.click("Discard it")
  _ = start_lead()
  blank = hand_out(lead, "Red", "A1", "A10")
  good = hand_in(open_sheet("red", blank))

  damaged = "That file isn’t a count sheet, or it’s damaged."
  expect_refused(lead, earlier, "That sheet is from another count.")
  expect_refused(lead, TestFile { ..good, body: good.body[..good.body.size / 2] }, damaged)
  expect_refused(lead, blank, "That sheet hasn’t been handed in.")
  expect_refused(lead, TestFile { name: "stock.csv", body: four_lines.bytes }, damaged)
  expect_refused(lead, TestFile { name: "photo.jpg", body: [0xff, 0xd8] }, damaged)
  bring_in(lead, good)
  expect lead.is_visible("Red’s sheet 1 is in.")
}

test "a count that's over two minutes ahead is listed, and its line is left free" {
  set_time_limit(120s)
  lead = start_lead()
  red = open_sheet("red", hand_out(lead, "Red", "A1", "A10"))
  enter(red, "Oat milk at A1", "4c")
  wait(1m)
  enter(red, "Rice at A10", "5x6")
  file = hand_in(red)
  wait(59m)

  // The tests' browsers share a clock, so this puts Red's forward.
  ahead = file.text().replace("T09:00:", "T10:02:").replace("T09:01:", "T10:03:")
  choose_file(lead, TestFile { ..file, body: ahead.bytes })
  expect lead.texts(css(".unused tbody tr > *")) == [
    "A10 Rice RICE",
    "5x6",
    "Mar 1, 2027, 10:03 AM",
    "It’s over two minutes ahead of this device’s clock.",
  ]
  wait(5m)
  lead.click("Accept the sheet")
  expect sheet_rows(lead)[..3] == [
    "A1|OAT · cases of 12 · counted by Red|= 48|10:02 AM",
    "A2|TEA · cases of 6|uncounted",
    "A10|RICE · loose|uncounted",
  ]
  expect lead.value("Count of Oat milk at A1") == "4c" and lead.is_enabled("Count of Rice at A10")
}
