import ./cell { Typed }
import ./examples { assign, begin, counted, jam, minute, receipt, record, tea }
import ./item { Place }
import ./movement { Count }
import ./refusal { Refusal }
import ./stocktake { Stocktake }

fn shelves(names: Str) -> Stocktake {
  begin(names.words().list().map(shelf => record(Place { shelf, sku: "TEA" }, 40)))
}

fn shelves_on(stocktake: Stocktake, id: SheetId) -> List<Text> {
  stocktake.out_on.filter((_, sheet) => sheet == id).map((place, _) => place.shelf)
}

test "a sheet has the empty cells of a range in shelf order, unless they're out or unsaved" {
  var stocktake = shelves("A1 A2 A3 A9 A10 A11 A100 B1")
  stocktake.set_count(Place { shelf: "A3", sku: "TEA" }, counted(40))
  unsaved = Set.of([Place { shelf: "A9", sku: "TEA" }])
  expect stocktake.hand_out("red", assign("Red", "A2", "A10"), unsaved) == []
  expect stocktake.hand_out("blue", assign("Blue", "A10", "B1"), unsaved) == []
  expect shelves_on(stocktake, "red") == ["A2", "A10"]
  expect shelves_on(stocktake, "blue") == ["A11", "A100", "B1"]
  expect stocktake.hand_out(
    "green",
    assign("Green", "A2", "B1"),
    unsaved,
  ) fails Refusal.no_free_lines
}

test "a sheet needs a name, a range that runs forward and an id of its own" {
  var stocktake = shelves("A1 A2 A10")
  expect stocktake.hand_out(
    "1",
    assign(each("", " \t", "\u{a0}"), "A1", "A2"),
    Set(),
  ) fails Refusal.no_name
  expect stocktake.hand_out("1", assign("Red", "A10", "A2"), Set()) fails Refusal.no_free_lines
  _ = stocktake.hand_out("1", assign("Red", "A1", "A1"), Set())
  stocktake.take_back("1")
  expect stocktake.hand_out("1", assign("Red", "A1", "A1"), Set()) fails Refusal.sheet_exists
}

test "a recount doesn't go to anyone who has counted it, however they're spelled" {
  var stocktake = begin([record(tea, 40), record(jam, 20)])
  for (units, counter) in [(Int(4), Text("Red")), (5, "Zoë")] {
    stocktake.set_count(tea, Count { ..counted(units), counter })
    _ = stocktake.send_back()
  }

  name = each("Red", " red ", "ZOË", "zoe\u{308}")
  expect stocktake.hand_out("1", assign(name, "A1", "A1"), Set()) fails Refusal.needs_fresh_eyes
  expect stocktake.hand_out("1", assign(name, "A1", "A2"), Set()) == [tea]
  expect stocktake.hand_out("2", assign("Redd", "A1", "A2"), Set()) == []
  expect shelves_on(stocktake, "1") == ["A2"] and shelves_on(stocktake, "2") == ["A1"]
}

test "a line that's out takes movements, but no count, and keeps the count open" {
  var stocktake = begin([record(tea, 40)])
  stocktake.add_found(jam, record(jam, 0).item)
  _ = stocktake.hand_out("1", assign("Red", "A1", "A2"), Set())
  stocktake.add_movement(tea, receipt(2, 5))
  expect stocktake.enter(
    tea,
    Typed { entry: "42", units: 42, at: minute(9) },
    none,
  ) fails Refusal.line_is_out
  expect stocktake.remove_found(jam) fails Refusal.line_is_out
  expect stocktake.close() fails Refusal.sheets_out
  stocktake.take_back("1")
  expect stocktake.take_back("1") fails Refusal.taken_back
  stocktake.set_count(tea, counted(42))
  stocktake.remove_found(jam)
  stocktake.close()
}

test "a saved count isn't loaded if it's closed while a sheet is out" {
  var stocktake = begin([record(tea, 40)])
  _ = stocktake.hand_out("1", assign("Red", "A1", "A1"), Set())
  saved = json.encode(stocktake)
  expect json.try_decode<Stocktake>(saved) == stocktake
  expect json.try_decode<Stocktake>(saved.replace(`"is_closed":false`, `"is_closed":true`)) is none
}

const stray = Place { shelf: "C7", sku: "TEA" }

// Red's sheet "1" has the tea and the jam.
fn with_sheet_out() -> Stocktake {
  var stocktake = begin([record(tea, 40, cost: 3), record(jam, 20)])
  _ = stocktake.hand_out("1", assign("Red", "A1", "A2"), Set())
  stocktake
}

fn filled(counts: List<(Place, Count)>, found: [Place] = []) -> FilledSheet {
  FilledSheet { id: "1", found: Set.of(found), counts: Map.of_pairs(counts) }
}

test "a count is used from the records' time until two minutes ahead of the lead's clock" {
  (at, fault): (Moment, Fault?) = each(
    (minute(0) - 1ms, some(Fault.too_early)),
    (minute(0), none),
    (minute(62), none),
    (minute(62) + 1ms, some(Fault.too_late)),
  )
  var stocktake = with_sheet_out()
  count = Count { entry: "3x13", units: 39, at, counter: "Someone else" }
  file = filled([(tea, count), (stray, count)], found: [stray])
  preview = stocktake.preview(file, minute(60))
  expect (preview.counted, preview.empty, preview.found) == (2, 1, 1)
  expect preview.unused.map(it => it.fault) == [fault, fault].filter_map(it => it)

  stocktake.bring_in(file, minute(60))
  used = if fault is none { some(Count { ..count, counter: "Red" }) } else { none }
  expect stocktake.lines.map((_, line) => line.count) == [used, none, used]
  expect stocktake.lines[stray].item.cost == 3 and stocktake.out_on.is_empty()
  expect stocktake.bring_in(file, minute(60)) fails Refusal.already_in
}

test "a found item's count isn't used if it has a line, whether that's empty, counted or out" {
  var stocktake = with_sheet_out()
  stocktake.add_found(stray, record(stray, 0).item)
  match each("empty", "counted", "out") {
    "counted" => stocktake.set_count(stray, counted(2))
    "out" => _ = stocktake.hand_out("2", assign("Blue", "C7", "C7"), Set())
    else => {}
  }

  before = copy stocktake
  file = filled([(stray, counted(3))], found: [stray])
  expect stocktake.preview(file, minute(60)).unused
    == [Unused { place: stray, count: counted(3), fault: :has_line }]
  stocktake.bring_in(file, minute(60))
  expect stocktake.lines == before.lines and stocktake.out_on.get(stray) == before.out_on.get(stray)
}

test "a file that no counter's device would write is refused whole" {
  var stocktake = with_sheet_out()
  file = each(
    filled([(tea, counted(40)), (stray, counted(1))]),
    filled([(tea, counted(40))], found: [jam]),
    filled([(tea, counted(40))], found: [Place { shelf: "C7", sku: "GIN" }]),
  )
  expect stocktake.bring_in(file, minute(60)) fails Refusal.unreadable
  expect stocktake == with_sheet_out()
}
