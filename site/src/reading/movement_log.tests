import messages
import time
import ../rules/examples { begin, counted, jam, minute, receipt, record, shipment, tea }
import ../rules/item { Item }
import ../rules/movement { Direction }
import ./notation { Notation, american }

// The records were taken at 08:00, and it's now 09:00.
with Intl = messages.English { offset: 0s }

// Reads text that's been pasted into an empty box, or over what's remembered.
fn read_text(
  text: Str,
  lines: Map<Place, Line>,
  context: Context,
  memory: BoxMemory = BoxMemory {},
) -> MovementLog {
  read_log(memory.recall(text, context.notation.decimal_mark), lines, context)
}

fn read(text: Str, direction: Direction? = none) -> MovementLog {
  item = Item { name: "Any", case_size: 6, cost: 1 }
  lines = Map.of_pairs([
    (tea, Line { item, movements: [receipt(24, 10)] }),
    (jam, Line { item }),
    (Place { shelf: "B1", sku: "JAM" }, Line { item }),
    (Place { shelf: "B2", sku: "TEA" }, Line { item, is_found: true }),
  ])
  read_text(text, lines, Context {
    now: minute(60),
    day: time.date(minute(0)),
    notation: american,
    direction,
  })
}

test "a log is read by its headings, or else in the usual order" {
  text = each(
    "so-1, 8:20, Out, tea, 2 cases",
    "Qty\tBin\tSKU\tDate\tTime\tOrder\n-12\ta1\tTEA\t1/15/2027\t8:20 AM\tSO-1",
  )
  expect read(text).new_movements() == [(tea, shipment(12, 20))]
  expect read(text).leftover.text() == ""
}

test "a row with no type takes the one that was chosen, unless it has a sign" {
  log = read("SO-1,8:20,,TEA,3\nPO-2,8:20,,TEA,+4", direction: :shipment)
  expect log.new_movements() == [(tea, shipment(3, 20)), (tea, receipt(4, 20, reference: "PO-2"))]
}

test "what's recorded is recognized however it's written" {
  expect read("po-1,2027-01-15 08:10,in,tea,4c,A1").rows[0].verdict
    == :already_recorded(receipt(24, 10))
}

test "a row that would need a guess is refused" {
  (row, words) = each(
    ("PO-1,8:10,in,TEA,25", "another time or quantity"),
    ("PO-1,8:11,in,TEA,24", "another time or quantity"),
    (",8:10,in,TEA,1", "needs a reference"),
    ("X,,in,TEA,1", "needs a time"),
    ("X,9:03,in,TEA,1", "hasn’t come yet"),
    ("X,8:10,,TEA,1", "receipt or a shipment"),
    ("X,8:10,return,TEA,1", "Its type"),
    ("X,8:10,in,TEA,-1", "can’t be negative"),
    ("X,8:10,in,TEA,", "needs a quantity"),
    ("X,8:10,in,TEA,1.5", "needs a quantity"),
    ("X,8:10,in,OIL,1", "no SKU “OIL”"),
    ("X,8:10,in,TEA,1,C9", "no “TEA” at C9"),
    ("X,8:10,in,JAM,1", "A2 or B1"),
  )
  expect read(row).rows[0].verdict is :refused(reason) and reason.contains(words)
}

test "a repeat within a paste is left over, under the header" {
  log = read("Ref,Time,SKU,Qty\nSO-1,8:20,TEA,-3\nSO-1,8:20,TEA,-3\nPO-1,8:10,TEA,+24")
  expect log.new_movements() == [(tea, shipment(3, 20))]
  expect log.leftover.text() == "Ref,Time,SKU,Qty\nSO-1,8:20,TEA,-3\n"
}

test "no cell makes it panic" (time: Text, quantity: Text) {
  _ = read("X,{time},in,TEA,1\nY,8:10,in,TEA,{quantity}") catch _ { return }
}

test "a SKU that looks like a heading doesn't make its row a header" {
  expect read("X,8:10,in,SKU-12,1").rows.size == 1
}

test "an unquoted 1,200 isn't read as 1" {
  expect read("Ref,Time,SKU,Qty\nX,8:10,TEA,-1,200").rows[0].verdict is :refused(_)
}

type Minute = Int where -5 <= it <= 5
type Crate = Int where 1 <= it <= 20
data Delivery { is_tea: Bool, direction: Direction, units: Crate, at: Minute }
type Deliveries = List<Delivery> where it.size <= 8
type PasteSizes = List<u8> where it.size <= 3

test "a log that's pasted again as it grows moves each row once" (
  deliveries: Deliveries,
  sizes: PasteSizes,
) {
  rows = List.filled_by(deliveries.size, i => {
    it = deliveries[i]
    "D{i},{minute(it.at)},{it.direction.name},{if it.is_tea { "TEA" } else { "JAM" }},{it.units}"
  })

  var stocktake = begin([record(tea, 5000, cost: 0), record(jam, 5000)])
  for size in sizes.map(it => min(Int(it), rows.size)) + [rows.size] {
    context = Context { now: minute(60), day: none, notation: american }
    log = read_text(rows[..size].join("\n"), stocktake.lines, context)
    expect log.leftover.text() == ""
    for (place, movement) in log.new_movements() { stocktake.add_movement(place, movement) }
  }

  // The tea is counted truly at minute 2. What moved before minute 0 is in the records.
  var seen = 5000, held = 5000
  for it in deliveries.filter(it => it.is_tea and it.at >= 0) {
    change = if it.direction == :receipt { Int(it.units) } else { 0 - it.units }
    held += change
    if it.at <= 2 { seen += change }
  }

  stocktake.set_count(tea, counted(seen, at: 2))
  stocktake.close()
  expect stocktake.findings()?.first()?.reckoning is some(sums)
    and sums.difference == 0
    and sums.on_hand == held
}

// These are few, so that two rows often differ in just one thing.
type Shelf = Int where 1 <= it <= 3
type Variation = nothing_else | reference | time | direction | sku | quantity
data Lot { shelf: Shelf, variation: Variation }
type Lots = List<Lot> where it.size <= 4

fn Lot.row(self) -> Text {
  cells = match @variation {
    :nothing_else => "R1,8:05,in,TEA,2"
    :reference => "R2,8:05,in,TEA,2"
    :time => "R1,8:06,in,TEA,2"
    :direction => "R1,8:05,out,TEA,2"
    :sku => "R1,8:05,in,JAM,2"
    :quantity => "R1,8:05,in,TEA,3"
  }

  "{cells},A{@shelf}"
}

test "a row is refused for its shelf just when the paste leaves out a recorded twin" (
  first: Lots,
  second: Lots,
) {
  places = List.filled_by(6, i => Place { shelf: "A{i % 3 + 1}", sku: ["TEA", "JAM"][i % 2] })
  var stocktake = begin(places.map(place => record(place, 10))), recorded = List<Lot>()
  context = Context { now: minute(60), day: time.date(minute(0)), notation: american }
  pastes: List<List<Lot>> = [first, second, second + first.filter(lot => lot.shelf != 3)]
  for lots in pastes {
    log = read_text(lots.map(lot => lot.row()).join("\n"), stocktake.lines, context)
    var added = List<Lot>()
    for i, lot in lots {
      twins = recorded.filter(it => it.variation == lot.variation and not lots.has(it))
      reason = if log.rows[i].verdict is :refused(why) { why } else { Text("") }
      if twins.is_empty() or recorded.has(lot) {
        expect not reason.contains("recorded at")
      } else {
        expect twins.any(twin => reason.contains("recorded at A{twin.shelf}."))
      }

      if log.rows[i].verdict is :new(_, _) { added.push(lot) }
    }

    for (place, movement) in log.new_movements() { stocktake.add_movement(place, movement) }
    recorded.extend(added)
  }
}

// Rows with no type or sign are shipments here. JAM is refused, since it needs a shelf.
table Signing | cells: Str | is_readable: Bool | is_positive_shipment: Bool
    | is_negative_shipment: Bool {
  sale          | "sale,TEA,5"       | true  | true  | false
  plus_sale     | "out,TEA,+1 case"  | true  | true  | false
  bare          | ",TEA,5"           | true  | true  | false
  unplaced_sale | "sale,JAM,2 cases" | false | true  | false
  minus_sale    | "sale,TEA,-2"      | true  | false | true
  minus         | ",TEA,-2"          | true  | false | true
  no_sale       | "sale,TEA,0"       | false | false | false
  receipt       | "in,TEA,5"         | true  | false | false
  plus          | ",TEA,+5"          | true  | false | false
}

type Signings = List<Signing> where it.size <= 5

test "a negative shipment is refused just when its paste has a positive one" (signings: Signings) {
  rows = List.filled_by(signings.size, i => "S{i},8:20,{signings[i].cells}")
  log = read(rows.join("\n"), direction: :shipment)
  has_positive = signings.any(it => it.is_positive_shipment)
  for i, it in signings {
    is_accepted = it.is_readable and not (it.is_negative_shipment and has_positive)
    expect (log.rows[i].verdict is :new(_, _)) == is_accepted
  }
}

test "a log's own decimal mark counts for more than the browser's" {
  log = read("X;8:20;out;TEA;2.000\nY;8:20;out;TEA;4,00")
  expect log.new_movements().map(it => Int(it.1.units)) == [2000, 4]
}

test "a quantity of 2 4 isn't read as 24" {
  expect read("X,8:20,out,TEA,2 4").new_movements() == []
}

test "yesterday's receipt isn't taken for today's because its date has an unknown heading" {
  log = read("Ref,Posting date,Time,Type,SKU,Qty\nPO-2,2027-01-14,8:30,in,TEA,4")
  expect log.new_movements() == []
}

test "two cases aren't taken for two units because the word has its own column" {
  expect read("Ref,Time,Type,SKU,Qty,UOM\nPO-2,8:30,in,TEA,2,CS").new_movements() == []
}

test "a receipt isn't taken for a shipment because its type has an unknown heading" {
  log = read("Ref,Time,In/Out,SKU,Qty\nPO-2,8:30,In,TEA,4", direction: :shipment)
  expect log.new_movements() == []
}

test "whichever heading is unknown, a row is read as it was meant, or else refused" {
  (day, at) = each(("2027-01-15", 30), ("1/14/27", 30 - 24 * 60))
  (unit, units) = each(("each", 2), ("Cases", 12))
  direction = each(Direction.receipt, Direction.shipment)
  place = each(tea, Place { shelf: "B2", sku: "TEA" })

  // Each column comes with whether the row would mean the same without it.
  (unknown, is_spare) = each(
    ("Ref", false),
    ("Date", at == 30),
    ("Time", false),
    ("Type", direction == :shipment),
    ("SKU", false),
    ("Qty", false),
    ("Bin", place == tea),
    ("Note", true),
  )
  header = "Ref,Date,Time,Type,SKU,Qty,Bin,UOM,Best before,Price,Note".replace(unknown, "Other")
  row = "X,{day},8:30,{direction.name},TEA,2,{place.shelf},{unit},2027-06-01,100,Left at door"
  log = read("{header}\n{row}", direction: :shipment)
  if is_spare and unit == "each" {
    movement = Movement { reference: "X", direction, units, at: minute(at) }
    expect log.new_movements() == [(place, movement)]
  } else {
    expect log.new_movements() == [] and log.leftover.text().contains(row)
  }
}

test "a row that says its own day, type, shelf and unit isn't doubted" {
  log = read("X,2027-01-15 8:30,in,TEA,2 cases,A1,2027-01-14,shipped,B2,CS")
  expect log.new_movements() == [(tea, receipt(12, 30, reference: "X"))]
}

type Thousands = Int where 1 <= it <= 3

// Each quantity is written so that it could be read with either decimal mark.
data Entry { thousands: Thousands, is_whole: Bool, has_fault: Bool }
type Entries = List<Entry> where it.size <= 4
type Change = add | mend | delete | rename
data Edit { change: Change, row: u8 }
type Edits = List<Edit> where it.size <= 8

test "each row has the quantity that it was pasted with, after any edits and additions" (
  entries: Entries,
  edits: Edits,
  has_commas: Bool,
  reads_commas: Bool,
) {
  (mark, group) = if has_commas { (",", ".") } else { (".", ",") }
  notation = Notation { ..american, decimal_mark: if reads_commas { "," } else { "." } }
  var text = "Ref;Time;Type;SKU;Qty\nR;8:00;in;TEA;7{mark}00\n", meant: List<Int> = [7]
  for i, it in entries {
    sku = if it.has_fault { "TAE" } else { "TEA" }
    text.add("R{i};8:0{i + 1};in;{sku};{it.thousands}{if it.is_whole { mark } else { group }}000\n")
    meant.push(if it.is_whole { it.thousands } else { it.thousands * 1000 })
  }

  lines = begin([record(tea, 0)]).lines
  context = Context { now: minute(60), day: time.date(minute(0)), notation }
  var memory = BoxMemory {}
  for step in edits {
    log = memory.recall(text, notation.decimal_mark)
    memory = if step.change == :add { read_log(log, lines, context).leftover } else { log.memory }
    var rows: List<Text> = memory.text().lines().map(line => Text(line))
    if rows.size < 2 { break }
    at = 1 + step.row % (rows.size - 1)
    match step.change {
      :add => {}
      :mend => rows[at] = rows[at].replace("TAE", "TEA")
      :delete => _ = rows.remove(at)
      :rename => rows[at] = "X{rows[at]}"
    }

    text = rows.join("\n")
    listed = read_text(text, lines, context, memory: memory).listed
    expect listed.size == rows.count(row => row.contains("TEA"))
    for (_, movement) in listed {
      expect movement.units == meant[(movement.at - minute(0)).ms() / 60_000]
    }
  }
}

fn after_replacing(first: Str, second: Str) -> List<Int> {
  lines = begin([record(tea, 0)]).lines
  context = Context { now: minute(60), day: time.date(minute(0)), notation: american }
  memory = BoxMemory {}.recall(first, ".").memory
  read_text(second, lines, context, memory: memory).listed.map(it => Int(it.1.units))
}

test "a different log is read afresh, even with the same separator, time and quantity" {
  first = "S1;8:05;out;TEA;4,000;\nP1;8:05;in;TEA;2,00;"
  expect after_replacing(first, "S2;8:05;out;TEA;4,000;A1") == [4000]
  expect after_replacing(first, "S1;8:06;in;TEA;5,000;") == [5000]
  expect after_replacing(first, "P9;8:06;in;TEA;3.00;\nS1;8:05;out;TEA;4,000;") == [3, 4000]
}

test "a log that's exported again with the other decimal mark is read afresh" {
  commas = "S1;8:05;out;TEA;4,000\nP1;8:05;in;TEA;2,00"
  points = commas.replace(",", ".")
  expect after_replacing(commas, points) == [4, 2] and after_replacing(points, commas) == [4, 2]
}

test "a log that has grown to show its decimal mark is read by it" {
  row = "S1;8:05;out;TEA;4,000"
  expect after_replacing(row, "{row}\nP1;8:05;in;TEA;2,00") == [4, 2]
}

test "mending one row's quantity doesn't change another's" {
  row = "S1;8:05;out;TEA;4,000"
  expect after_replacing("{row}\nP1;8:05;in;TEA;x", "{row}\nP1;8:05;in;TEA;2,00") == [4000, 2]
}

test "a row whose time and quantity are replaced is still a likely return, but is read afresh" {
  lines = begin([record(tea, 0)]).lines
  context = Context { now: minute(60), day: time.date(minute(0)), notation: american }
  memory = read_text("S1;8:05;out;TEA;2,00\nS2;8:05;out;TEA;-4,000", lines, context).leftover
  log = read_text("S2;8:06;out;TEA;-5,000", lines, context, memory: memory)
  expect log.rows[0].verdict is :refused(reason) and reason.contains("Enter a return")
  expect log.listed == [(tea, shipment(5000, 6, reference: "S2"))]
}

// Oat milk comes in cases of 12, and rice is loose. Returns a row's units, or why it's refused.
fn outcome(headings: Str, cells: Str) -> Text {
  lines = Map.of_pairs([
    (
      Place { shelf: "A1", sku: "OAT" },
      Line { item: Item { name: "Oat", case_size: 12, cost: 2 } },
    ),
    (
      Place { shelf: "A2", sku: "RICE" },
      Line { item: Item { name: "Rice", case_size: none, cost: 5 } },
    ),
  ])
  context = Context { now: minute(60), day: time.date(minute(0)), notation: american }
  match read_text(
    "Ref,Time,Type,SKU,{headings}\nP1,8:05,in,{cells}",
    lines,
    context,
  ).rows[0].verdict {
    :new(_, movement) => "+{movement.units}"
    :refused(reason) => reason
    :already_recorded(_) => panic("no movement has been recorded")
  }
}

test "a quantity isn't taken for units when its UOM may mean cases" {
  word = each("Case of 12", "Case(s)", "CTNS", "Pallet")
  expect outcome("Qty,UOM", "OAT,4,{word}")
    == "It says “{word}”, so add “cases” or “units” to its quantity."
  expect outcome("Qty,UOM", "OAT,4 cases,{word}") == "+48"
  expect outcome("Qty,UOM", each("OAT,4,EA", "OAT,4,", "RICE,4,Bag")) == "+4"
}

test "2 under Cases and 3 under Units aren't taken for 3" {
  expect outcome("Cases,Units", "OAT,2,3")
    == "It has “2” under Cases, so put the whole amount in its quantity, as in “2 cases plus 3” or “27 units”."
  expect outcome("Cases,Units", "OAT,0,3") == "+3"
  expect outcome("Cases,Units", "OAT,2,2 cases plus 3") == "+27"
}

// Each is a way to write a quantity of oat milk. A sum may be of cases, just as a number may.
table Quantity | text: Str   | units: Int | says_its_unit: Bool {
  number       | "4"         | 4          | false
  signed       | "+4"        | 4          | false
  product      | "2x3"       | 6          | false
  difference   | "9 minus 2" | 7          | false
  cases        | "4 Cases"   | 48         | true
  loose        | "4 ea"      | 4          | true
  both         | "2c3"       | 27         | true
}

const single_words: List<Str> = ["", "each", "Ea", "UNIT", "units", "Piece", "pieces", "pc", "PCS"]

test "whatever a unit column says, only a word for single units lets a bare quantity in" (
  quantity: Quantity,
  pick: u8,
  ending: Text,
) {
  word = single_words[pick % single_words.size]
  other = "{word}x{ending.bytes.filter(byte => byte is '#'..='~').utf8_lossy()}"
  headings = "Qty,{each("UOM", "Unit", "unit of measure")},UoM"
  expect outcome(headings, "OAT,{quantity.text},{word},") == "+{quantity.units}"
  for cells in ["\"{other}\",{word}", "{word},\"{other}\""] {
    said = outcome(headings, "OAT,{quantity.text},{cells}")
    expect if quantity.says_its_unit {
      said == "+{quantity.units}"
    } else {
      said.contains("“{other}”")
    }

    expect outcome(headings, "RICE,4,{cells}") == "+4"
  }
}

test "whatever is under Cases, only a blank or 0 lets a bare quantity in" (quantity: Quantity) {
  (cases, is_none) = each(
    ("", true),
    ("0", true),
    ("0.00", true),
    ("2", false),
    ("0.5", false),
    ("-1", false),
    ("two", false),
    ("-", false),
    ("each", false),
  )
  said = outcome("CASES,Qty", "OAT,{cases},{quantity.text}")
  is_read = is_none or quantity.says_its_unit
  expect if is_read { said == "+{quantity.units}" } else { said.contains("“{cases}”") }
  expect outcome("CASES,Qty", "RICE,{cases},4") == "+4"
}

test "a row with only cases is told of them, and one with a separator how to write its number" {
  expect outcome("Cases,Units", each("OAT,2,", "OAT,2,0")).contains("“2” under Cases")
  expect outcome("Qty,UOM", `OAT,"1,200",CTNS`).ends_with(" Write the number as 1200.")
}

test "a word for cases under any other heading is still refused" {
  expect outcome("Qty,Pack", "OAT,4,CS").contains("“CS”")
}

test "a sum is only doubted for a word for cases if that's under a heading for units" {
  expect outcome("Qty,UOM", "OAT,2x3,CS").contains("“CS”")
  expect outcome("Qty,Pack", "OAT,2x3,CS") == "+6"
}
