import test_tabs { css, role }
import ../steps { add_found, enter, go_to_step }
import ../team_steps { hand_in, hand_out, open_sheet, start_lead }

with test_tabs

test "handing in waits for unsaved entries, says what's empty, asks, and locks the sheet" {
  set_time_limit(120s)
  red = open_sheet("red", hand_out(start_lead(), "Red", "A1", "A10"))
  enter(red, "Oat milk at A1", "48")
  add_found(red, "C7", "TEA")
  enter(red, "Green tea at A2", "3+4")
  go_to_step(red, "Hand in")
  expect red.is_disabled("Hand in the sheet") and red.is_visible("Mend or empty TEA at A2.")
  red.click("Show the sheet")
  enter(red, "Green tea at A2", "70")
  go_to_step(red, "Hand in")
  red.click("Hand in the sheet")
  expect red.has_text(role(:dialog), "2 cells are empty.")
  red.press("escape")
  expect red.downloads().is_empty()

  file = hand_in(red)
  expect file.name == "Stock count - sheet 1 from Red.json"
  red.reload()
  expect red.texts(css(".total")) == ["= 48", "= 70", "uncounted", "uncounted"]
  expect red.count(css(".sheet tbody :is(input, button):enabled")) == 0
  expect not red.is_visible("Add a found item")
  red.click("Download again")
  expect red.downloads() == [file, file]
}
