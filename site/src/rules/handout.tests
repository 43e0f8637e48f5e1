import ./cell { Typed }
import ./examples { assign, begin, counted, jam, minute, receipt, record, tea }
import ./item { Place }
import ./movement { Count }
import ./stocktake { Refusal, Stocktake }

fn shelves(names: Str) -> Stocktake {
  begin(names.words().list().map(shelf => record(Place { shelf, sku: "TEA" }, 40)))
}

fn shelves_on(stocktake: Stocktake, id: SheetId) -> List<Text> {
  stocktake.out_on.filter((_, sheet) => sheet == id).map((place, _) => place.shelf)
}

test "a sheet has the empty cells of a range in shelf order, unless they're out or unsaved" {
  var stocktake = shelves("A1 A2 A3 A9 A10 A11 A100 B1")
  stocktake.set_count(Place { shelf: "A3", sku: "TEA" }, counted(40))
  unsaved = Set.of([Place { shelf: "A9", sku: "TEA" }])
  expect stocktake.hand_out("red", assign("Red", "A2", "A10"), unsaved) == []
  expect stocktake.hand_out("blue", assign("Blue", "A10", "B1"), unsaved) == []
  expect shelves_on(stocktake, "red") == ["A2", "A10"]
  expect shelves_on(stocktake, "blue") == ["A11", "A100", "B1"]
  expect stocktake.hand_out(
    "green",
    assign("Green", "A2", "B1"),
    unsaved,
  ) fails Refusal.no_free_lines
}

test "a sheet needs a name, a range that runs forward and an id of its own" {
  var stocktake = shelves("A1 A2 A10")
  expect stocktake.hand_out(
    "1",
    assign(each("", " \t", "\u{a0}"), "A1", "A2"),
    Set(),
  ) fails Refusal.no_name
  expect stocktake.hand_out("1", assign("Red", "A10", "A2"), Set()) fails Refusal.no_free_lines
  _ = stocktake.hand_out("1", assign("Red", "A1", "A1"), Set())
  stocktake.take_back("1")
  expect stocktake.hand_out("1", assign("Red", "A1", "A1"), Set()) fails Refusal.sheet_exists
}

test "a recount doesn't go to anyone who has counted it, however they're spelled" {
  var stocktake = begin([record(tea, 40), record(jam, 20)])
  for (units, counter) in [(Int(4), Text("Red")), (5, "Zoë")] {
    stocktake.set_count(tea, Count { ..counted(units), counter })
    _ = stocktake.send_back()
  }

  name = each("Red", " red ", "ZOË", "zoe\u{308}")
  expect stocktake.hand_out("1", assign(name, "A1", "A1"), Set()) fails Refusal.needs_fresh_eyes
  expect stocktake.hand_out("1", assign(name, "A1", "A2"), Set()) == [tea]
  expect stocktake.hand_out("2", assign("Redd", "A1", "A2"), Set()) == []
  expect shelves_on(stocktake, "1") == ["A2"] and shelves_on(stocktake, "2") == ["A1"]
}

test "a line that's out takes movements, but no count, and keeps the count open" {
  var stocktake = begin([record(tea, 40)])
  stocktake.add_found(jam, record(jam, 0).item)
  _ = stocktake.hand_out("1", assign("Red", "A1", "A2"), Set())
  stocktake.add_movement(tea, receipt(2, 5))
  expect stocktake.enter(
    tea,
    Typed { entry: "42", units: 42, at: minute(9) },
    none,
  ) fails Refusal.line_is_out
  expect stocktake.remove_found(jam) fails Refusal.line_is_out
  expect stocktake.close() fails Refusal.sheets_out
  stocktake.take_back("1")
  expect stocktake.take_back("1") fails Refusal.taken_back
  stocktake.set_count(tea, counted(42))
  stocktake.remove_found(jam)
  stocktake.close()
}

test "a saved count isn't loaded if it's closed while a sheet is out" {
  var stocktake = begin([record(tea, 40)])
  _ = stocktake.hand_out("1", assign("Red", "A1", "A1"), Set())
  saved = json.encode(stocktake)
  expect json.try_decode<Stocktake>(saved) == stocktake
  expect json.try_decode<Stocktake>(saved.replace(`"is_closed":false`, `"is_closed":true`)) is none
}
