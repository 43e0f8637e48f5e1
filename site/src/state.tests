import test_tabs { css, open_tab }
import ./rules/examples
import ./rules/stocktake { Record }
import ./steps { close_count, enter }

// Every name is like every other, and a third of the lines differ, which is hard work for pairing.
fn warehouse(size: Int) -> Stocktake {
  records = List.filled_by(size, i => {
    item = Item { name: "Hex bolt zinc M{i}", case_size: 10, cost: 1 }
    Record { place: Place { shelf: "A{i}", sku: "K{i}" }, item, on_record: 100 }
  })

  var made = examples.begin(records)
  for i, record in records {
    made.set_count(record.place, examples.counted([100, 100, 100, 100, 99, 101][i % 6]))
  }

  made
}

test "a count of 3,000 lines can be typed into and closed" with test_tabs {
  set_time_limit(180s)
  tab = open_tab("/")
  tab.store(:unsent, "stocktake", json.encode(Saved { stocktake: warehouse(3000) }))
  for i in 0..4 { enter(tab, "Hex bolt zinc M{i} at A{i}", "9c7") }
  close_count(tab)
  expect tab.texts(css(".stats dd"))[..5] == ["−$12.00", "on 4 lines", "$0.00", "on 0 lines", "500"]
}
