import ./examples { assign, begin, counted, jam, receipt, record, tea }
import ./item { Cost, Item, SomeUnits, Units }
import ./stocktake { OnRecord, Record }

const spare = Place { shelf: "B1", sku: "TEA" }

data Secrets { on_record: OnRecord, cost: Cost, moved: SomeUnits, first: Units, elsewhere: Units }

// The tea is handed out for a recount, with the jam. The spare tea stays with the lead.
fn sheet_text(secrets: Secrets) -> Text {
  var stocktake = begin([tea, jam, spare].map(place => {
    record(place, if place == tea { -1 } else { secrets.on_record }, cost: secrets.cost)
  }))

  stocktake.set_count(tea, counted(secrets.first))
  expect stocktake.send_back() == 1
  stocktake.add_movement(jam, receipt(secrets.moved, 5))
  stocktake.set_count(spare, counted(secrets.elsewhere))
  _ = stocktake.hand_out("1", assign("Red", "A1", "B1"), Set())
  json.encode(BlankSheet(stocktake, "1"))
}

test "a sheet is the same whatever the records, costs, movements and counts" (
  a: Secrets,
  b: Secrets,
) {
  expect sheet_text(a) == sheet_text(b)
}

test "a found item has the same case size for the counter as for the lead" {
  boxed = Record { place: spare, item: Item { name: "Tea", case_size: 6, cost: 2 }, on_record: 9 }
  var stocktake = begin([record(tea, 40), boxed, record(jam, 20)])
  _ = stocktake.hand_out("1", assign("Red", "A1", "A1"), Set())
  sheet = BlankSheet(stocktake, "1")
  expect sheet.lines.keys() == [tea] and sheet.other_lines.keys() == [spare, jam]
  expect sheet.labels.keys() == ["TEA", "JAM"]
  expect sheet.labels["TEA"] == stocktake.items()["TEA"].label()
}
