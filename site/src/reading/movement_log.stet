// Reads pasted receipts and shipments, and says what would become of each row.
import json { Json }
import locale
import time { Date }
import ../rules/entry { means_cases, names_its_unit, read_entry }
import ../rules/item { Place, SomeUnits }
import ../rules/line { Line }
import ../rules/movement { Direction, Movement, close_call }
import ../rules/twins { unlisted_shelves }
import ./kept_marks { BoxRow, Mark, MarkedText, box_rows }
import ./notation { Notation }
import ./numbers { read_amount, read_whole }
import ./pasted { Pasted, Row, Unreadable, as_code, shelf_headings, sku_headings, split_rows }
import ./times { leading_date, read_time }

// `day` and `direction` are for the rows that don't give their own. `returns` are those that
// were found in this paste before its other rows were added. `earlier` is the box before its last
// edit.
pub data Context {
  now: Moment,
  day: Date?,
  notation: Notation,
  direction: Direction? = none,
  returns: List<LikelyReturn> = [],
  earlier: MarkedText = MarkedText {},
}

// A negative shipment that was pasted with a positive one. These are its cells, since it may have
// other faults that keep it from being read.
pub data LikelyReturn is Json { reference: Text, time: Text, sku: Text }

// It's still known once its reference, or else its other cells, have been mended.
fn LikelyReturn.is_same_row(self, other: LikelyReturn) -> Bool {
  @reference == other.reference or @time == other.time and @sku == other.sku
}

pub type Verdict = new(Place, Movement) | already_recorded(Movement) | refused(reason: Text)
pub data LogRow { row: Row, verdict: Verdict }

// `leftover` is the refused rows, as text that can be mended and read again. `listed` has every
// movement that could be read, whatever its verdict. `whole` is all that was read.
pub data MovementLog {
  rows: List<LogRow>,
  whole: MarkedText,
  leftover: MarkedText,
  listed: List<(Place, Movement)>,
  returns: List<LikelyReturn>,
}

type Reading = read(Place, Movement) | failed(reason: Text)

type Columns {
  reference: Int? = 0,
  date: Int? = none,
  time: Int? = 1,
  direction: Int? = 2,
  sku: Int? = 3,
  quantity: Int? = 4,
  shelf: Int? = 5,
  units_of_measure: List<Int> = [],
  cases: List<Int> = [],
}

fn Columns.has(self, column: Int) -> Bool {
  [@reference, @date, @time, @direction, @sku, @quantity, @shelf].has(column)
}

fn Columns.when(self, row: Row) -> Text { "{row.cell(@date)} {row.cell(@time)}" }

pub fn read_log(text: Str, lines: Map<Place, Line>, context: Context) -> MovementLog
    fails Unreadable {
  pasted = split_rows(text)
  named = named_columns(pasted)
  header_size = if named is none { 0 } else { 1 }
  columns = named else Columns {}
  (whole, marks) = find_marks(text, pasted, context)
  marked = List.filled_by(pasted.rows.size, i => (pasted.rows[i], marks[i]))
  body = marked[header_size..]
  readings = body.map(((row, decimal_mark)) => {
    {
      if header_size == 1 { row.check_width(pasted.rows[0]) }
      (place, movement) = read_row(row, columns, decimal_mark, lines, context)
      Reading.read(place, movement)
    } catch error {
      Reading.failed(error.reason)
    }
  })

  var listed = List<(Place, Movement)>()
  for reading in readings {
    if reading is :read(place, movement) { listed.push((place, movement)) }
  }

  twins = unlisted_shelves(lines, listed)
  has_positive =
    body.any(((row, decimal_mark)) => is_positive_shipment(row, columns, decimal_mark, context))
  var returns = List<LikelyReturn>()
  var rows = List<LogRow>(), refused: List<(Row, Text)> = copy marked[..header_size]
  var seen = Map<Place, List<Movement>>()
  for i, (row, _) in body {
    likely_return = find_return(row, columns, has_positive, context)
    if likely_return is some(found) { returns.push(found) }
    verdict: Verdict = match readings[i] {
      :failed(reason) => :refused(reason)
      :read(place, movement) if likely_return is not none => refuse_return(movement, lines[place])
      :read(place, movement) => {
        twin_shelf = twins.get((place.sku, movement))
        judge(
          place,
          movement,
          lines[place].movements,
          twin_shelf,
          edit seen.get_or_insert(place, []),
        )
      }
    }

    if verdict is :refused(_) { refused.push(body[i]) }
    rows.push(LogRow { row, verdict })
  }

  if refused.size == header_size { refused.clear() }

  // Adding some of a paste settles the rest's mark, even if that was only assumed.
  leftover = MarkedText {
    text: Pasted { ..pasted, rows: refused.map(it => it.0) }.text(),
    marks: refused.map(it => Mark.settled(it.1)),
  }

  MovementLog { rows, whole, leftover, listed, returns }
}

fn find_marks(text: Str, pasted: Pasted, context: Context) -> (MarkedText, List<Text>)
    fails Unreadable {
  (before, after) = (as_box_rows(split_rows(context.earlier.text)), as_box_rows(pasted))
  whole = context.earlier.edited(text, before, after, context.notation.decimal_mark)
  (whole, whole.decimal_marks(after, context.notation.decimal_mark))
}

fn as_box_rows(pasted: Pasted) -> List<BoxRow> {
  columns = named_columns(pasted) else Columns {}
  box_rows(pasted, columns.reference, columns.quantity)
}

pub fn MovementLog.new_movements(self) -> List<(Place, Movement)> {
  @rows.filter_map(it => if it.verdict is :new(place, movement) {
    some((place, movement))
  } else {
    none
  })
}

// Only an exact copy of what's recorded is skipped. Any other repeat could be a correction or a
// second lot, so a person has to say which.
fn judge(
  place: Place,
  movement: Movement,
  recorded: [Movement],
  twin_shelf: Text?,
  edit seen: List<Movement>,
) -> Verdict {
  spec is_new =
    twin_shelf is none and not (recorded + old seen).any(other => other.is_same_document(movement))
  claim (result is :already_recorded(_)) == recorded.has(movement)
  claim if is_new { result == :new(place, movement) } else { result is not :new(_, _) }
  claim seen == if is_new { old seen + [movement] } else { old seen }

  if recorded.has(movement) { return :already_recorded(movement) }
  if twin_shelf is some(shelf) {
    return :refused(
      "It’s already recorded at {shelf}. Remove that movement, or give this one its own reference."
    )
  }

  if recorded.any(other => other.is_same_document(movement)) {
    return :refused(
      "It’s recorded with another time or quantity. Remove that one, or give this its own reference."
    )
  }

  if seen.any(other => other.is_same_document(movement)) {
    return :refused(
      "An earlier row has this reference and line. If this is a second lot, give it its own reference."
    )
  }

  seen.push(movement)
  :new(place, movement)
}

// A row counts even if it's refused, since it still shows how its log is signed. Any case size will
// do for that.
fn is_positive_shipment(row: Row, columns: Columns, decimal_mark: Str, context: Context) -> Bool {
  quantity = row.cell(columns.quantity)
  not quantity.starts_with("-")
    and is_shipment(row, columns, context)
    and read_units(quantity, 1, decimal_mark) is not none
}

fn is_shipment(row: Row, columns: Columns, context: Context) -> Bool {
  (word, quantity) = (row.cell(columns.direction), row.cell(columns.quantity))
  (read_direction(word, quantity, context.direction) catch _ { return false }) == :shipment
}

fn find_return(row: Row, columns: Columns, has_positive: Bool, context: Context) -> LikelyReturn? {
  is_negative = row.cell(columns.quantity).starts_with("-")
  if not is_negative or not is_shipment(row, columns, context) { return none }
  found = LikelyReturn {
    reference: as_code(row.cell(columns.reference)),
    time: columns.when(row),
    sku: as_code(row.cell(columns.sku)),
  }

  if has_positive or context.returns.any(it => it.is_same_row(found)) { found } else { none }
}

// An earlier paste may have had this row with no positive one, and so shipped it.
fn refuse_return(movement: Movement, line: Line) -> Verdict {
  var reason = "It’s negative, and came with positive shipments. Enter a return as a receipt, with no minus sign."
  if line.movements.has(movement) {
    reason.add(" If this row was added before, remove that shipment.")
  }

  :refused(reason)
}

// Returns none if the first row isn't a header.
fn named_columns(pasted: Pasted) -> Columns? {
  header = try pasted.rows.first()
  Columns {
    reference: header.column(["reference", "ref", "document", "order", "ordernumber", "id"]),
    date: header.column(["date", "day"]),
    time: header.column(["time", "timestamp", "datetime", "when"]),
    direction: header.column(["type", "direction", "movement", "movementtype"]),
    sku: try header.column(sku_headings),
    quantity: header.column(["quantity", "qty", "units"]),
    shelf: header.column(shelf_headings),
    units_of_measure: header.columns(["uom", "unit", "unitofmeasure"]),
    cases: header.columns(["cases"]),
  }
}

fn read_row(
  row: Row,
  columns: Columns,
  decimal_mark: Str,
  lines: Map<Place, Line>,
  context: Context,
) -> (Place, Movement) fails Unreadable {
  reference = as_code(row.cell(columns.reference))
  if reference.is_empty() {
    fail Unreadable { reason: "It needs a reference, so that it can’t be applied twice." }
  }

  at = read_time(columns.when(row).trim(), context.day, context.notation)
  if at > context.now + close_call { fail Unreadable { reason: "That time hasn’t come yet." } }
  place = find_place(as_code(row.cell(columns.sku)), as_code(row.cell(columns.shelf)), lines)
  quantity = row.cell(columns.quantity)
  if lines[place].item.case_size is not none and not names_its_unit(quantity) {
    check_is_in_units(row, columns, decimal_mark)
  }

  units = read_units(quantity, lines[place].item.case_size, decimal_mark) else fail Unreadable {
    reason: "It needs a quantity, such as 24, or 2 cases if the item has them.",
  }

  direction = read_direction(row.cell(columns.direction), quantity, context.direction)
  check_other_columns(row, columns, place, direction, lines, context)
  (place, Movement { reference, direction, units, at })
}

const single_units: List<Str> = ["", "each", "ea", "unit", "units", "piece", "pieces", "pc", "pcs"]

// There's no end to the words for cases, so any word that isn't known to mean units is asked about.
fn check_is_in_units(row: Row, columns: Columns, decimal_mark: Str) fails Unreadable {
  for cell in columns.cases.map(column => row.cell(column)) {
    if not cell.is_empty() and read_amount(cell, decimal_mark) != 0 {
      fail Unreadable {
        reason: "It has “{cell}” under Cases, so put the whole amount in its quantity, as in “2 cases plus 3” or “27 units”.",
      }
    }
  }

  for cell in columns.units_of_measure.map(column => row.cell(column)) {
    if single_units.has(cell.lower_ascii()) { continue }
    var reason = ask_for_unit(cell)

    // "1,200" can be read, but "1,200 units" can't.
    quantity = row.cell(columns.quantity)
    if (quantity.has('.') or quantity.has(','))
        and read_whole(quantity, decimal_mark) is some(number) {
      reason.add(" Write the number as {number}.")
    }

    fail Unreadable { reason }
  }
}

fn ask_for_unit(cell: Str) -> Text {
  "It says “{cell}”, so add “cases” or “units” to its quantity."
}

// What a row seems to leave out may be under a heading that isn't known, such as "Posting date".
fn check_other_columns(
  row: Row,
  columns: Columns,
  place: Place,
  direction: Direction,
  lines: Map<Place, Line>,
  context: Context,
) fails Unreadable {
  has_no_date = leading_date(columns.when(row), context.notation) is none
  has_no_type = row.cell(columns.direction).is_empty()
  has_no_shelf = row.cell(columns.shelf).is_empty()
  has_no_unit = not row.cell(columns.quantity).lower_ascii().bytes.any(byte => byte is 'a'..='z')
  for column, cell in row.cells {
    if columns.has(column) { continue }
    if has_no_date and is_another_day(cell, context) { fail unread(cell, "Date") }
    if has_no_type and direction_named(cell) is some(other) and other != direction {
      fail unread(cell, "Type")
    }

    elsewhere = Place { shelf: as_code(cell), sku: place.sku }
    if has_no_shelf and elsewhere != place and lines.has(elsewhere) { fail unread(cell, "Shelf") }
    if has_no_unit and lines[place].item.case_size is not none and means_cases(cell) {
      fail Unreadable { reason: ask_for_unit(cell) }
    }
  }
}

fn unread(cell: Str, heading: Str) -> Unreadable {
  Unreadable {
    reason: "Is “{cell}” its {heading.lower_ascii()}? Head that column “{heading}”, or leave it out.",
  }
}

// An expiry date, or a code such as 01-02-03, isn't a day on which the goods could have moved.
fn is_another_day(cell: Str, context: Context) -> Bool {
  day = leading_date(cell, context.notation) else return false
  today = locale.local_date(context.now) else return false
  day != context.day and day <= today and day.year >= today.year - 1
}

fn find_place(sku: Str, shelf: Str, lines: Map<Place, Line>) -> Place fails Unreadable {
  if not shelf.is_empty() {
    place = Place { shelf, sku }
    if lines.has(place) { return place }
    fail Unreadable {
      reason: "The sheet has no “{sku}” at {shelf}. If it’s there, add it as a found item.",
    }
  }

  // Found lines are left out, so that a row means the same whenever it's pasted.
  shelves = lines.filter_map((place, line) => if place.sku == sku and not line.is_found {
    some(place.shelf)
  } else {
    none
  })

  match shelves {
    [] => fail Unreadable { reason: "The sheet has no SKU “{sku}”." }
    [only] => Place { shelf: only, sku }
    else => fail Unreadable { reason: "Say which shelf: {shelves.join(" or ")}." }
  }
}

fn read_units(quantity: Str, case_size: SomeUnits?, decimal_mark: Str) -> SomeUnits? {
  unsigned = quantity.strip_prefix("-") else quantity.strip_prefix("+") else quantity
  if read_whole(unsigned, decimal_mark) is some(units) { return SomeUnits.of(units) }
  SomeUnits.of(try (read_entry(unsigned, case_size) catch _ { none }))
}

fn read_direction(word: Str, quantity: Str, usual: Direction?) -> Direction fails Unreadable {
  is_negative = quantity.starts_with("-")
  match direction_named(word) {
    some(:receipt) if is_negative => fail Unreadable { reason: "A receipt can’t be negative." }
    some(direction) => direction
    none if not word.is_empty() => {
      fail Unreadable { reason: "Its type has to be “receipt” or “shipment”." }
    }
    none if is_negative => :shipment
    none if quantity.starts_with("+") => :receipt
    none => usual else fail Unreadable { reason: "Say whether it’s a receipt or a shipment." }
  }
}

fn direction_named(word: Str) -> Direction? {
  match word.lower_ascii() {
    "receipt" | "received" | "in" | "inbound" | "purchase" => :receipt
    "shipment" | "shipped" | "out" | "outbound" | "sale" | "pick" | "dispatch" => :shipment
    else => none
  }
}
