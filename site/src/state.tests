import test_tabs { BrowserTab, css, open_tab }
import ./rules/examples
import ./rules/stocktake { Record }
import ./steps { close_count, enter, paste_movements, start_count, stock_list }

// Every name is like every other, and a third of the lines differ, which is hard work for pairing.
fn warehouse(size: Int) -> Stocktake {
  records = List.filled_by(size, i => {
    item = Item { name: "Hex bolt zinc M{i}", case_size: 10, cost: 1 }
    Record { place: Place { shelf: "A{i}", sku: "K{i}" }, item, on_record: 100 }
  })

  var made = examples.begin(records)
  for i, record in records {
    made.set_count(record.place, examples.counted([100, 100, 100, 100, 99, 101][i % 6]))
  }

  made
}

test "a count of 3,000 lines can be typed into and closed" with test_tabs {
  set_time_limit(180s)
  tab = open_tab("/")
  tab.store(:unsent, "stocktake", json.encode(Saved { stocktake: warehouse(3000) }))
  for i in 0..4 { enter(tab, "Hex bolt zinc M{i} at A{i}", "9c7") }
  close_count(tab)
  expect tab.texts(css(".stats dd"))[..5] == ["−$12.00", "on 4 lines", "$0.00", "on 0 lines", "500"]
}

// Takes steps in another tab while this one misses the news, as a frozen tab does.
fn unknown_to(tab: BrowserTab, steps: fn(BrowserTab)) {
  other = open_tab("/", browser: "other")
  other.store(:unsent, "stocktake", tab.stored(:unsent, "stocktake"))
  steps(other)
  tab.store(:unsent, "stocktake", other.stored(:unsent, "stocktake"), is_heard: false)
}

test "a tab that's behind can't add a movement again, or half of its paste" with test_tabs {
  set_time_limit(120s)
  tab = start_count()
  paste_movements(tab, "SO-1,9:00,out,SOY,3\nPO-1,9:00,in,OAT,24")
  unknown_to(tab, other => {
    paste_movements(other, "PO-1,9:00,in,OAT,24")
    other.click("Add 1 movement")
  })

  tab.click("Add 2 movements")
  expect tab.is_visible("That movement is already recorded.")
  expect tab.texts(css(".moved")) == ["+24 at 9:00 AM"]
  tab.click("Add 1 movement")
  expect tab.texts(css(".moved")) == ["+24 at 9:00 AM", "−3 at 9:00 AM"]
}

test "a tab that's behind can't change a count that's been closed" with test_tabs {
  set_time_limit(120s)
  tab = start_count()
  unknown_to(tab, close_count)
  enter(tab, "Oat milk at A2", "48")
  expect tab.is_visible("This count is closed.")
  tab.reload()
  expect tab.is_visible("5 uncounted")
}

test "a tab that's behind can't close while rows are waiting" with test_tabs {
  set_time_limit(120s)
  tab = start_count()
  tab.store(:unsent, "pasted-log", `"SO-1,9:00,out,OAT,4"`, is_heard: false)
  close_count(tab)
  expect tab.is_visible("Some pasted rows haven’t been added")
}

test "a tab that's behind can't start a count over another" with test_tabs {
  set_time_limit(120s)
  tab = open_tab("/")
  tab.paste("Paste your stock list", stock_list)
  unknown_to(tab, other => other.click("Try the practice stockroom"))
  tab.click("Start the blind count")
  expect tab.texts(css("h1")) == ["Practice stockroom"]
}

test "a count that was saved before counts had numbers can be closed" with test_tabs {
  set_time_limit(120s)
  tab = open_tab("/")
  earlier = `{"splits":[],"is_practice":false,"stocktake":` + json.encode(warehouse(6)) + "}"
  tab.store(:unsent, "stocktake", earlier)
  close_count(tab)
  expect tab.is_visible("4 of 6")
}

test "a cell shows the units that were saved, even if its entry would now be refused"
    with test_tabs {
  set_time_limit(120s)
  var earlier = warehouse(1)
  count = Count { ..examples.counted(7), entry: "3 + 4 loose" }
  earlier.set_count(Place { shelf: "A0", sku: "K0" }, count)
  tab = open_tab("/")
  tab.store(:unsent, "stocktake", json.encode(Saved { stocktake: earlier }))
  expect tab.texts(css(".total")) == ["= 7"]
}
