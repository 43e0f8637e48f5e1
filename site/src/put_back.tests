// A check puts back the counts that the movements have since explained. The clock starts at 9:00.
import test_tabs { BrowserTab, css, role, wait }
import ./report_steps { adjustment_details, download_report }
import ./steps {
  add_movement, check_for_recounts, close_count, enter, four_lines, go_to_step, sheet_rows,
  start_count, type_unheard, unknown_to,
}
import ./team_steps { bring_in, hand_in, hand_out, open_sheet, start_lead, take_back }

with test_tabs

const oat = "Oat milk at A1"
const empty_oat = "A1|OAT · cases of 12|uncounted"
const none_sent = "No more lines need a recount."
const one_sent = "1 line came back for a recount."
const one_put_back = "1 count was put back."

// Checks, and returns what the page says of it, oldest first. Earlier notices are given time to go.
fn check(tab: BrowserTab) -> List<Text> {
  wait(10s)
  check_for_recounts(tab)
  tab.texts(css("[data-kind]")).map(toast => toast.replace(" ×", "")).reversed()
}

fn expect_no_change(tab: BrowserTab) {
  before = tab.stored(:unsent, "stocktake")
  expect check(tab) == [none_sent] and tab.stored(:unsent, "stocktake") == before
}

// The oat milk is counted at 9:10, and a check sends it back.
fn oat_sent_back(entry: Str) -> BrowserTab {
  tab = start_count(list: four_lines)
  wait(10m)
  enter(tab, oat, entry)
  expect check(tab) == [one_sent]
  tab
}

fn recounts(tab: BrowserTab) -> List<Text> {
  go_to_step(tab, "Count")
  tab.click("Recounts")
  tab.texts(css(".sheet .item-name b"))
}

// Closes the count, and gives the oat milk's row of the download.
fn closed_oat(tab: BrowserTab) -> Text {
  close_count(tab)
  report = download_report(tab)
  row = report.columns("SKU").find("OAT") else panic("every line has a row")
  report.columns("Result|Adjustment|Adjustment value|On hand|Notes|Counted by")[row]
}

test "a count that a late shipment explains returns with its entry and time" {
  set_time_limit(120s)
  tab = oat_sent_back("3c6")
  add_movement(tab, "S1,9:05,shipment,OAT,6")
  expect sheet_rows(tab)[0] == empty_oat and recounts(tab) == ["Oat milk"]
  wait(50m)
  expect check(tab) == [none_sent, one_put_back]
  expect tab.texts(css(".finish h2")) == ["3 lines uncounted", "1 movement added"]
  expect sheet_rows(tab)[0] == "A1|OAT · cases of 12|= 42|9:10 AM"
  expect tab.value("Count of {oat}") == "3c6" and recounts(tab) == []
  expect closed_oat(tab) == "agrees|||42||"
  expect tab.texts(css(".all-lines .item-name small"))[0] == "OAT"
}

test "one press puts a count back and sends another, and a second changes nothing" {
  set_time_limit(120s)
  tab = start_count(list: four_lines)
  wait(10m)
  enter(tab, oat, "40")
  enter(tab, "Rice at A10", "20")
  expect check(tab) == ["2 lines came back for a recount."]
  wait(50m)
  add_movement(tab, "S1,9:05,shipment,OAT,6")
  add_movement(tab, "S2,9:30,shipment,RICE,10")
  _ = sheet_rows(tab)
  enter(tab, "Green tea at A2", "50")
  expect check(tab) == [one_sent, one_put_back]
  expect tab.texts(css(".sheet .item-name b")) == ["Green tea", "Rice"]
  expect tab.texts(css(".total")) == ["uncounted", "uncounted"]
  expect_no_change(tab)
  close_count(tab)
  expect adjustment_details(tab) == ["OAT", "−2", "−$4.00"]
}

test "a count returns at exactly 10%, and can be sent back again" {
  set_time_limit(120s)
  tab = oat_sent_back("36")
  add_movement(tab, "S1,9:05,shipment,OAT,7")
  expect_no_change(tab)
  add_movement(tab, "S2,9:10,shipment,OAT,1")
  expect check(tab) == [none_sent, one_put_back]
  go_to_step(tab, "Movements")
  tab.click("Remove S2 of {oat}")
  expect check(tab) == [one_sent]
  enter(tab, oat, "36")
  close_count(tab)
  expect adjustment_details(tab)
    == ["OAT", "The first count was 36. The recount agreed.", "−5", "−$10.00"]
}

test "a recount that's been typed in stays" {
  set_time_limit(120s)
  tab = oat_sent_back("42")
  wait(10m)
  enter(tab, oat, "41")
  add_movement(tab, "S1,9:05,shipment,OAT,6")
  expect_no_change(tab)
  close_count(tab)
  expect adjustment_details(tab) == ["OAT", "The first count was 42.", "−1", "−$2.00"]
}

test "a recount returns if its difference is now the first count's" {
  set_time_limit(120s)
  tab = oat_sent_back("30")
  wait(20m)
  enter(tab, oat, "24")
  expect check(tab) == [one_sent]
  add_movement(tab, "S1,9:20,shipment,OAT,6")
  expect check(tab) == [none_sent, one_put_back]
  expect sheet_rows(tab)[0] == "A1|OAT · cases of 12|= 24|9:30 AM" and recounts(tab) == ["Oat milk"]
  close_count(tab)
  expect adjustment_details(tab)
    == ["OAT", "The first count was 30. The recount agreed.", "−18", "−$36.00"]
}

test "only the last count to be sent back can return" {
  set_time_limit(120s)
  tab = oat_sent_back("42")
  wait(20m)
  enter(tab, oat, "4")
  expect check(tab) == [one_sent]
  add_movement(tab, "S1,9:05,shipment,OAT,6")
  expect_no_change(tab)
  expect sheet_rows(tab)[0] == empty_oat
  enter(tab, oat, "42")
  expect closed_oat(tab)
    == "agrees|||42|The earlier counts were 42 and 4. The third count agreed with the first.|"
}

test "a count that's put back can be corrected, and keeps its time" {
  set_time_limit(120s)
  tab = oat_sent_back("42")
  add_movement(tab, "S1,9:05,shipment,OAT,6")
  wait(50m)
  check_for_recounts(tab)
  _ = sheet_rows(tab)
  enter(tab, oat, "41")
  tab.click("Correction keep 9:10 AM")
  expect closed_oat(tab) == "short|-1|-2.0000|41||"
}

test "Finish says that a check puts counts back, and closing without one doesn't" {
  set_time_limit(120s)
  tab = oat_sent_back("40")
  add_movement(tab, "S1,9:05,shipment,OAT,6")
  go_to_step(tab, "Finish")
  expect tab.has_text(css(".finish"), "“Check for recounts” also puts a count back")
  tab.click("Close the count")
  expect tab.has_text(role(:dialog), "4 lines will stay uncounted.")
  tab.press("escape")
  expect closed_oat(tab)
    == "uncounted||||The recount wasn’t done, so the first count of 40 isn’t used.|"
}

test "a counter's count returns with their name, after a reload" {
  set_time_limit(120s)
  lead = start_lead()
  red = open_sheet("red", hand_out(lead, "Red", "A1", "A1"))
  wait(10m)
  enter(red, oat, "42")
  bring_in(lead, hand_in(red))
  expect check(lead) == [one_sent]
  add_movement(lead, "S1,9:05,shipment,OAT,6")
  lead.reload()
  expect check(lead) == [none_sent, one_put_back]
  expect sheet_rows(lead)[0] == "A1|OAT · cases of 12 · counted by Red|= 42|9:10 AM"
  expect closed_oat(lead) == "agrees|||42||Red"
}

test "a line that's out is left to its counter, and is only put back if it's then empty" {
  set_time_limit(180s)
  lead = oat_sent_back("42")
  blue = open_sheet("blue", hand_out(lead, "Blue", "A1", "A1"))
  add_movement(lead, "S1,9:05,shipment,OAT,6")
  expect_no_change(lead)
  ending = each("taken back", "left empty", "recounted")
  if ending == "recounted" { enter(blue, oat, "41") }
  if ending == "taken back" {
    take_back(lead, "Blue’s sheet 1")
  } else {
    bring_in(lead, hand_in(blue))
  }

  check_for_recounts(lead)
  expect closed_oat(lead)
    == if ending == "recounted" {
      "short|-1|-2.0000|41|The first count was 42.|Blue"
    } else {
      "agrees|||42||"
    }
}

test "a tab that's behind puts nothing back on a line that another is recounting" {
  set_time_limit(180s)
  tab = oat_sent_back("42")
  add_movement(tab, "S1,9:05,shipment,OAT,6")
  match each("saved", "unsaved", "out") {
    "saved" => unknown_to(tab, other => enter(other, oat, "41"))
    "out" => unknown_to(tab, other => _ = hand_out(other, "Blue", "A1", "A1"))
    else => {
      go_to_step(tab, "Count")
      type_unheard(tab, oat, "3+5")
    }
  }

  expect_no_change(tab)
}

test "a tab that's behind asks before it types over a count that's been put back" {
  set_time_limit(120s)
  tab = oat_sent_back("42")
  add_movement(tab, "S1,9:05,shipment,OAT,6")
  wait(50m)
  go_to_step(tab, "Count")
  tab.click("All lines")
  unknown_to(tab, check_for_recounts)
  enter(tab, oat, "41")
  tab.click("Counted again at 10:00 AM")
  expect closed_oat(tab) == "short|-1|-2.0000|41||"
}
