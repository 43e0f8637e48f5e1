// What earlier releases saved in the browser still opens.
import json
import test_tabs { css, open_tab, wait }
import ./rules/examples { warehouse }
import ./rules/item { Place }
import ./rules/movement { Count }
import ./state/work { Saved }
import ./report_steps { adjustment_details }
import ./steps {
  add_movement, check_for_recounts, close_count, enter, four_lines, go_to_step, sheet_rows,
  start_count,
}
import ./storage_steps { store_work }
import ./team_steps { bring_in, hand_in, hand_out, open_sheet }

with test_tabs

test "a count that was saved before counts had numbers can be closed" {
  set_time_limit(120s)
  tab = open_tab("/")
  earlier = `{"splits":[],"is_practice":false,"stocktake":` + json.encode(warehouse(6)) + "}"
  tab.store(:unsent, "stocktake", earlier)
  close_count(tab)
  expect tab.is_visible("4 of 6")
}

test "a count that was saved before there were third counts follows today's rules" {
  set_time_limit(120s)
  spare = Place { shelf: "B1", sku: "TEA" }
  var earlier = examples.begin([examples.record(examples.tea, 48), examples.record(spare, 5)])
  earlier.set_count(examples.tea, examples.counted(40))
  _ = earlier.send_back()
  earlier.set_count(examples.tea, examples.counted(4))
  text = json.encode(Saved { stocktake: earlier }).replace(`"second_count":null,`, "")
  expect not text.contains("second_count")

  tab = open_tab("/")
  tab.store(:unsent, "stocktake", text)
  check_for_recounts(tab)
  expect tab.is_visible("1 line came back for a recount.")
  tab.store(:unsent, "stocktake", text.replace(`"is_closed":false`, `"is_closed":true`))
  expect tab.texts(css(".held-back .signed")) == ["−44", "−$44.00"]
}

test "a count that was saved before there were teams can be handed out" {
  set_time_limit(120s)
  lead = open_tab("/")
  earlier = `{"stocktake":{"settings":{"title":"Old","records_at":"2027-03-01T08:00:00Z",`
    + `"currency":"USD","tolerance":{"percent":10,"value":50}},`
    + `"lines":[[{"shelf":"A1","sku":"TEA"},{"item":{"name":"Tea","cost":3},"is_found":false,`
    + `"first_count":{"entry":"4","units":4,"at":"2027-03-01T08:30:00Z","is_time_typed":false},`
    + `"movements":[]}]],"is_closed":false,"on_record":[[{"shelf":"A1","sku":"TEA"},40]]},`
    + `"splits":[],"is_practice":false,"count_number":3}`
  lead.store(:unsent, "stocktake", earlier)
  red = open_sheet("red", hand_out(lead, "Red", "A1", "A1"))
  enter(red, "Tea at A1", "39")
  bring_in(lead, hand_in(red))
  close_count(lead)
  expect adjustment_details(lead)
    == ["TEA · counted by Red", "The first count was 4.", "−1", "−$3.00"]
}

test "a count that an earlier release sent back can be put back" {
  set_time_limit(120s)
  tab = open_tab("/")
  earlier = `{"stocktake":{"settings":{"title":"Old","records_at":"2027-03-01T08:00:00Z",`
    + `"currency":"USD","tolerance":{"percent":10,"value":50}},`
    + `"lines":[[{"shelf":"A1","sku":"TEA"},{"item":{"name":"Tea","cost":3},"is_found":false,`
    + `"first_count":{"entry":"2x2","units":4,"at":"2027-03-01T08:30:00Z","is_time_typed":false},`
    + `"movements":[]}]],"is_closed":false,"on_record":[[{"shelf":"A1","sku":"TEA"},40]]},`
    + `"splits":[],"is_practice":false,"count_number":3}`
  tab.store(:unsent, "stocktake", earlier)
  add_movement(tab, "S1,8:05,shipment,TEA,36")
  check_for_recounts(tab)
  expect sheet_rows(tab) == ["A1|TEA · loose|= 4|8:30 AM"]
  expect tab.value("Count of Tea at A1") == "2x2"
}

test "an entry that an earlier release refused can be corrected" {
  set_time_limit(120s)
  tab = start_count()
  enter(tab, "Oat milk at A2", "3+12")
  text = (tab.stored(:unsent, "drafts") else "").replace(`,"refused_at":null`, "")
  expect not text.contains("refused_at")
  tab.store(:unsent, "drafts", text)
  wait(1h)
  enter(tab, "Oat milk at A2", "48")
  tab.click("Correction keep 9:00 AM")
  expect tab.texts(css(".count-time")) == ["9:00 AM"]
}

test "a cell shows the units that were saved, even if its entry would now be refused" {
  set_time_limit(120s)
  var earlier = warehouse(1)
  count = Count { ..examples.counted(7), entry: "3 + 4 loose" }
  earlier.set_count(Place { shelf: "A0", sku: "K0" }, count)
  tab = open_tab("/")
  store_work(tab, Saved { stocktake: earlier })
  expect tab.texts(css(".total")) == ["= 7"]
}

test "a paste that an earlier release saved keeps its decimal marks and likely returns" {
  set_time_limit(120s)
  tab = start_count(list: four_lines)
  wait(10m)

  // The first row has been given its shelf since the marks were saved.
  rows = `"S1;9:05;out;TEA;4,000;A2\nS2;9:06;out;OAT;-3\n"`
  marks =
    `{"text":` + rows.replace("A2", "") + `,"marks":[{"settled":","},{"settled":","}],"known":{}}`
  tab.store(:unsent, "pasted-log", rows)
  tab.store(:unsent, "decimal-marks", marks)
  go_to_step(tab, "Movements")
  expect tab.texts(css(".preview li"))[1] == "New S1: −4 of TEA at A2, 9:05 AM"

  tab.store(:unsent, "pasted-log", `"S2;9:06;out;OAT;-3\n"`)
  expect tab.texts(css(".preview li")) == ["New S2: −3 of OAT at A1, 9:06 AM"]
  tab.store(:unsent, "likely-returns", `[{"reference":"S2","time":" 9:06","sku":"OAT"}]`)
  expect tab.has_text(css(".preview"), "Enter a return as a receipt")
}
