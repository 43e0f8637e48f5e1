import test_tabs { BrowserTab, css, in_row, open_tab, role, wait }
import ./rules/examples
import ./rules/item { Item }
import ./rules/movement { Count }
import ./rules/stocktake { Record }
import ./report_steps { adjustment_details, download_report }
import ./steps {
  add_movement, check_for_recounts, close_count, enter, fill_in_found, go_to_step, paste_movements,
  sheet_rows, start_count, stock_list, type_unheard, unknown_to,
}
import ./team_steps { choose_file, sheets_out }

// Every name is like every other, and a third of the lines differ, which is hard work for pairing.
fn warehouse(size: Int) -> Stocktake {
  records = List.filled_by(size, i => {
    item = Item { name: "Hex bolt zinc M{i}", case_size: 10, cost: 1 }
    Record { place: Place { shelf: "A{i}", sku: "K{i}" }, item, on_record: 100 }
  })

  var made = examples.begin(records)
  for i, record in records {
    made.set_count(record.place, examples.counted([100, 100, 100, 100, 99, 101][i % 6]))
  }

  made
}

test "a count of 3,000 lines can be typed into and closed" with test_tabs {
  set_time_limit(180s)
  tab = open_tab("/")
  tab.store(:unsent, "stocktake", json.encode(Saved { stocktake: warehouse(3000) }))
  for i in 0..4 {
    enter(tab, "Hex bolt zinc M{i} at A{i}", "9c7")
    tab.click("Correction keep 8:30 AM")
  }

  close_count(tab)
  expect tab.texts(css(".stats dd"))[..5] == ["−$12.00", "on 4 lines", "$0.00", "on 0 lines", "500"]
}

test "one check can put back 2,000 counts and send 1,000 lines back" with test_tabs {
  set_time_limit(180s)
  var made = warehouse(3000)
  places = made.lines.keys()
  for place in places[..2000] { made.set_count(place, examples.counted(50)) }
  expect made.send_back() == 2000
  for place in places { made.add_movement(place, examples.shipment(50, 5)) }
  tab = open_tab("/")
  tab.store(:unsent, "stocktake", json.encode(Saved { stocktake: made }))
  check_for_recounts(tab)
  expect tab.is_visible("2,000 counts were put back.")
  expect tab.is_visible("1,000 lines came back for a recount.")
  expect tab.is_visible("2000 of 3000 counted")
}

test "3,000 lines can be handed out, counted and brought in on phones" with test_tabs {
  set_time_limit(180s)
  var empty = warehouse(3000)
  for place in empty.lines.keys() { empty.set_count(place, none) }
  lead = open_tab("/")
  lead.resize(360, 740)
  lead.store(:unsent, "stocktake", json.encode(Saved { stocktake: empty }))
  red = team_steps.open_sheet("red", team_steps.hand_out(lead, "Red", "A0", "A2999"))
  red.resize(360, 740)
  expect sheets_out(lead) == ["Red A0 to A2999 · 3,000 lines · sheet 1"]

  // Red has counted all but the first four, and every third count is a year ahead.
  opened = json.decode<Saved>(red.stored(:unsent, "stocktake") else "")
  var sheet = opened.tally else panic("it's open")
  for i, place in empty.lines.keys()[4..] {
    sheet.set_count(place, examples.counted(100, at: if i % 3 == 0 { 525_600 } else { 30 }))
  }

  red.store(:unsent, "stocktake", json.encode(Saved { tally: sheet }))
  for i in 0..4 { enter(red, "Hex bolt zinc M{i} at A{i}", "9c7") }
  choose_file(lead, team_steps.hand_in(red))
  expect lead.is_visible("999 counts won’t be used.")
  lead.click("Accept the sheet")
  close_count(lead)
  expect lead.texts(css(".stats dd"))[..2] == ["−$12.00", "on 4 lines"]
  expect lead.is_visible("999 uncounted")
}

test "a tab that's behind can't add a movement again, or half of its paste" with test_tabs {
  set_time_limit(120s)
  tab = start_count()
  paste_movements(tab, "SO-1,9:00,out,SOY,3\nPO-1,9:00,in,OAT,24")
  unknown_to(tab, other => { add_movement(other, "PO-1,9:00,in,OAT,24") })

  tab.click("Add 2 movements")
  expect tab.is_visible("That movement is already recorded.")
  expect tab.texts(css(".moved")) == ["+24 at 9:00 AM"]
  tab.click("Add 1 movement")
  expect tab.texts(css(".moved")) == ["+24 at 9:00 AM", "−3 at 9:00 AM"]
}

test "a tab that's behind can't add a movement again on another shelf" with test_tabs {
  set_time_limit(120s)
  tab = start_count()
  paste_movements(tab, "R1,9:00,in,TEA,2,B1")
  unknown_to(tab, other => add_movement(other, "R1,9:00,in,TEA,2,A1"))
  tab.click("Add 1 movement")
  expect tab.texts(css(".shelf-tag")) == ["A1"]
  expect tab.has_text(css(".preview"), "already recorded at A1.")
}

test "a correction in a tab that's behind keeps the time that another tab set" with test_tabs {
  set_time_limit(120s)
  tab = start_count()
  enter(tab, "Oat milk at A2", "84")
  wait(1h)
  enter(tab, "Oat milk at A2", "48")
  unknown_to(tab, other => {
    other.click(css(".count-time"))
    other.type("Date and time", "2027-03-01T09:20")
    other.click("Save the time")
  })

  tab.click("Correction keep 9:00 AM")
  expect tab.texts(css(".count-time")) == ["9:20 AM"] and tab.is_visible("= 48")
}

test "a tab that's behind can't change a count that's been closed" with test_tabs {
  set_time_limit(120s)
  tab = start_count()
  unknown_to(tab, close_count)
  enter(tab, "Oat milk at A2", "48")
  expect tab.is_visible("This count is closed.")
  tab.reload()
  expect tab.is_visible("5 uncounted")
}

test "a tab that's behind can't close while rows are waiting" with test_tabs {
  set_time_limit(120s)
  tab = start_count()
  tab.store(:unsent, "pasted-log", `"SO-1,9:00,out,OAT,4"`, is_heard: false)
  close_count(tab)
  expect tab.is_visible("Some pasted rows haven’t been added")
}

test "a tab that's behind can't close while an entry is waiting" with test_tabs {
  set_time_limit(120s)
  tab = start_count()
  type_unheard(tab, "Oat milk at A2", "lots")
  close_count(tab)
  expect tab.is_visible("Some entries aren’t saved")
}

test "a tab that's behind can't start a count over another" with test_tabs {
  set_time_limit(120s)
  tab = open_tab("/")
  tab.paste("Paste your stock list", stock_list)
  unknown_to(tab, other => other.click("Try the practice stockroom"))
  tab.click("Start the blind count")
  expect tab.texts(css("h1")) == ["Practice stockroom"]
}

test "a count that was saved before counts had numbers can be closed" with test_tabs {
  set_time_limit(120s)
  tab = open_tab("/")
  earlier = `{"splits":[],"is_practice":false,"stocktake":` + json.encode(warehouse(6)) + "}"
  tab.store(:unsent, "stocktake", earlier)
  close_count(tab)
  expect tab.is_visible("4 of 6")
}

test "a count that was saved before there were third counts follows today's rules" with test_tabs {
  set_time_limit(120s)
  spare = Place { shelf: "B1", sku: "TEA" }
  var earlier = examples.begin([examples.record(examples.tea, 48), examples.record(spare, 5)])
  earlier.set_count(examples.tea, examples.counted(40))
  _ = earlier.send_back()
  earlier.set_count(examples.tea, examples.counted(4))
  text = json.encode(Saved { stocktake: earlier }).replace(`"second_count":null,`, "")
  expect not text.contains("second_count")

  tab = open_tab("/")
  tab.store(:unsent, "stocktake", text)
  check_for_recounts(tab)
  expect tab.is_visible("1 line came back for a recount.")
  tab.store(:unsent, "stocktake", text.replace(`"is_closed":false`, `"is_closed":true`))
  expect tab.texts(css(".held-back .signed")) == ["−44", "−$44.00"]
}

test "a count that was saved before there were teams can be handed out" with test_tabs {
  set_time_limit(120s)
  lead = open_tab("/")
  earlier = `{"stocktake":{"settings":{"title":"Old","records_at":"2027-03-01T08:00:00Z",`
    + `"currency":"USD","tolerance":{"percent":10,"value":50}},`
    + `"lines":[[{"shelf":"A1","sku":"TEA"},{"item":{"name":"Tea","cost":3},"is_found":false,`
    + `"first_count":{"entry":"4","units":4,"at":"2027-03-01T08:30:00Z","is_time_typed":false},`
    + `"movements":[]}]],"is_closed":false,"on_record":[[{"shelf":"A1","sku":"TEA"},40]]},`
    + `"splits":[],"is_practice":false,"count_number":3}`
  lead.store(:unsent, "stocktake", earlier)
  red = team_steps.open_sheet("red", team_steps.hand_out(lead, "Red", "A1", "A1"))
  enter(red, "Tea at A1", "39")
  team_steps.bring_in(lead, team_steps.hand_in(red))
  close_count(lead)
  expect adjustment_details(lead)
    == ["TEA · counted by Red", "The first count was 4.", "−1", "−$3.00"]
}

test "a count that an earlier release sent back can be put back" with test_tabs {
  set_time_limit(120s)
  tab = open_tab("/")
  earlier = `{"stocktake":{"settings":{"title":"Old","records_at":"2027-03-01T08:00:00Z",`
    + `"currency":"USD","tolerance":{"percent":10,"value":50}},`
    + `"lines":[[{"shelf":"A1","sku":"TEA"},{"item":{"name":"Tea","cost":3},"is_found":false,`
    + `"first_count":{"entry":"2x2","units":4,"at":"2027-03-01T08:30:00Z","is_time_typed":false},`
    + `"movements":[]}]],"is_closed":false,"on_record":[[{"shelf":"A1","sku":"TEA"},40]]},`
    + `"splits":[],"is_practice":false,"count_number":3}`
  tab.store(:unsent, "stocktake", earlier)
  add_movement(tab, "S1,8:05,shipment,TEA,36")
  check_for_recounts(tab)
  expect sheet_rows(tab) == ["A1|TEA · loose|= 4|8:30 AM"]
  expect tab.value("Count of Tea at A1") == "2x2"
}

test "an entry that an earlier release refused can be corrected" with test_tabs {
  set_time_limit(120s)
  tab = start_count()
  enter(tab, "Oat milk at A2", "3+12")
  text = (tab.stored(:unsent, "drafts") else "").replace(`,"refused_at":null`, "")
  expect not text.contains("refused_at")
  tab.store(:unsent, "drafts", text)
  wait(1h)
  enter(tab, "Oat milk at A2", "48")
  tab.click("Correction keep 9:00 AM")
  expect tab.texts(css(".count-time")) == ["9:00 AM"]
}

test "a cell shows the units that were saved, even if its entry would now be refused"
    with test_tabs {
  set_time_limit(120s)
  var earlier = warehouse(1)
  count = Count { ..examples.counted(7), entry: "3 + 4 loose" }
  earlier.set_count(Place { shelf: "A0", sku: "K0" }, count)
  tab = open_tab("/")
  tab.store(:unsent, "stocktake", json.encode(Saved { stocktake: earlier }))
  expect tab.texts(css(".total")) == ["= 7"]
}

type Step = count | fill | time | found | add_rows | remove_row | check | close | split | pair_again

// Does all of a step but its last press, and returns what's to be pressed.
fn prepare(tab: BrowserTab, step: Step) -> Text {
  enter(tab, "Oat milk at A2", "47")
  enter(tab, "Soy milk at A2", "37")
  split = "Not a mix-up: OAT at A2 and SOY at A2"
  match step {
    :count => {
      tab.type("Count of Oat milk at A2", "4c")
      "All lines"
    }
    :fill => {
      for button in ["New count", "Discard it", "Try the practice stockroom"] { tab.click(button) }
      "Count the rest for me"
    }
    :time => {
      tab.click(in_row("Oat milk", css(".count-time")))
      "Save the time"
    }
    :found => {
      tab.click("Add a found item")
      fill_in_found(tab, "C1", "OAT")
      "Add the line"
    }
    :add_rows => {
      paste_movements(tab, "PO-2,9:00,in,OAT,6")
      "Add 1 movement"
    }
    :remove_row => {
      add_movement(tab, "PO-1,9:00,in,OAT,24")
      "Remove PO-1 of Oat milk at A2"
    }
    :check | :close => {
      go_to_step(tab, "Finish")
      if step == :check { "Check for recounts" } else { "Close the count" }
    }
    :split => {
      close_count(tab)
      split
    }
    :pair_again => {
      close_count(tab)
      tab.click(split)
      "Pair them again"
    }
  }
}

test "no step that was meant for one count changes the next" with test_tabs {
  set_time_limit(180s)
  tab = start_count()
  button = prepare(tab, Step.all[each(0..Step.all.size)])

  // The next count has the same lines, and something for each step to change.
  other = open_tab("/", browser: "other")
  other.paste("Paste your stock list", stock_list)
  other.click("Start the blind count")
  enter(other, "Oat milk at A2", "5")
  add_movement(other, "PO-1,9:00,in,OAT,24")
  next = json.decode<Saved>(other.stored(:unsent, "stocktake") else "")
  split = Split { short: examples.tea, over: examples.jam }
  text = json.encode(Saved { ..next, splits: [split], count_number: 2 })
  tab.store(:unsent, "stocktake", text, is_heard: false)

  tab.click(button)
  expect tab.stored(:unsent, "stocktake") == text
  expect tab.is_visible("That count was discarded in another tab, so nothing has been changed.")
  expect tab.count(role(:dialog)) == 0 and not tab.is_visible("No more lines need a recount.")
}

test "the report names who made each count, and a spreadsheet can't run a name" with test_tabs {
  set_time_limit(120s)
  (spare, jam) = (Place { shelf: "B1", sku: "TEA" }, examples.jam)
  var made = examples.begin([examples.tea, spare, jam].map(place => examples.record(place, 48)))
  made.set_count(examples.tea, examples.counted(30))
  _ = made.send_back()
  made.set_count(examples.tea, Count { ..examples.counted(4), counter: "Blue" })
  _ = made.send_back()
  made.set_count(examples.tea, Count { ..examples.counted(45), counter: "Green" })
  made.set_count(spare, Count { ..examples.counted(50), counter: "=1+1" })
  made.set_count(jam, examples.counted(48))
  made.close()

  tab = open_tab("/")
  tab.store(:unsent, "stocktake", json.encode(Saved { stocktake: made }))
  expect tab.texts(css(".mixups small")) == ["TEA · counted by Green", "TEA · counted by =1+1"]
  expect tab.texts(css(".adjustments small")) == [
    "TEA · counted by Green",
    "The earlier counts were 30 and 4 (by Blue). A mix-up explains 2 of 3.",
  ]
  expect tab.texts(css(".all-lines .item-name small")) == [
    "TEA · counted by Green · first counted 30, then 4 (by Blue)",
    "JAM",
    "TEA · counted by =1+1",
  ]
  expect download_report(tab).columns("Counted by") == ["Green", "'=1+1", ""]
}
