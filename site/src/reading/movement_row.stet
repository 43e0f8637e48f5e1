// Reads one row of a log as a movement, or says why that would take a guess.
import locale
import time { Date }
import ../rules/entry { means_cases, names_its_unit, read_entry }
import ../rules/item { Item, Place, SomeUnits }
import ../rules/line { Line }
import ../rules/movement { Direction, Movement, clock_allowance }
import ./log_table { LogRow }
import ./notation { Notation }
import ./numbers { read_amount, read_whole }
import ./pasted { Unreadable, as_code }
import ./times { leading_date, read_time }

// `day` and `direction` are for the rows that don't give their own.
pub data Context { now: Moment, day: Date?, notation: Notation, direction: Direction? = none }

// A row is only told of its first fault, so the order here is the order in which it's mended.
pub fn read_movement(row: LogRow, lines: Map<Place, Line>, context: Context) -> (Place, Movement)
    fails Unreadable {
  if row.reference.is_empty() {
    fail Unreadable { reason: "It needs a reference, so that it can’t be applied twice." }
  }

  at = read_time(row.when.trim(), context.day, context.notation)
  if at > context.now + clock_allowance { fail Unreadable { reason: "That time hasn’t come yet." } }
  place = find_place(row.sku, row.shelf, lines)
  item = lines[place].item
  check_unit_columns(row, item)
  units = read_units(row, item.case_size) else fail Unreadable {
    reason: "It needs a quantity, such as 24, or 2 cases if the item has them.",
  }

  direction = read_direction(row, context.direction)
  check_other_cells(row, place, direction, lines, context)
  (place, Movement { reference: row.reference, direction, units, at })
}

const single_units: List<Str> = ["", "each", "ea", "unit", "units", "piece", "pieces", "pc", "pcs"]

// A quantity may be in cases for either of two reasons, and this is the first. A column that's
// headed Cases or UOM is known to be about the quantity, so the row is refused unless that column
// or the quantity itself rules cases out. There's no end to the words for cases, so any word that
// isn't known to mean units is asked about.
fn check_unit_columns(row: LogRow, item: Item) fails Unreadable {
  if item.case_size is none or names_its_unit(row.quantity) { return }
  for cell in row.cases {
    if not cell.is_empty() and read_amount(cell, row.decimal_mark) != 0 {
      fail Unreadable {
        reason: "It has “{cell}” under Cases, so put the whole amount in its quantity, as in “2 cases plus 3” or “27 units”.",
      }
    }
  }

  for cell in row.units_of_measure {
    if single_units.has(cell.lower_ascii()) { continue }
    var reason = ask_for_unit(cell)

    // "1,200" can be read, but "1,200 units" can't.
    if (row.quantity.has('.') or row.quantity.has(','))
        and read_whole(row.quantity, row.decimal_mark) is some(number) {
      reason.add(" Write the number as {number}.")
    }

    fail Unreadable { reason }
  }
}

// This is the second reason. A cell under any other heading may have nothing to do with the
// quantity, so it only counts if it's a known word for cases, and the quantity has no letters. So
// "2x3" is refused beside "CS" under UOM, but is 6 beside "CS" under Pack.
fn hints_at_cases(cell: Str, row: LogRow, item: Item) -> Bool {
  item.case_size is not none
    and means_cases(cell)
    and not row.quantity.lower_ascii().bytes.any(byte => byte is 'a'..='z')
}

fn ask_for_unit(cell: Str) -> Text {
  "It says “{cell}”, so add “cases” or “units” to its quantity."
}

// What a row seems to leave out may be under a heading that isn't known, such as "Posting date".
fn check_other_cells(
  row: LogRow,
  place: Place,
  direction: Direction,
  lines: Map<Place, Line>,
  context: Context,
) fails Unreadable {
  has_no_date = leading_date(row.when, context.notation) is none
  for cell in row.other_cells {
    if has_no_date and is_another_day(cell, context) { fail unread(cell, "Date") }
    if row.direction.is_empty() and direction_named(cell) is some(other) and other != direction {
      fail unread(cell, "Type")
    }

    elsewhere = Place { shelf: as_code(cell), sku: place.sku }
    if row.shelf.is_empty() and elsewhere != place and lines.has(elsewhere) {
      fail unread(cell, "Shelf")
    }

    if hints_at_cases(cell, row, lines[place].item) {
      fail Unreadable { reason: ask_for_unit(cell) }
    }
  }
}

fn unread(cell: Str, heading: Str) -> Unreadable {
  Unreadable {
    reason: "Is “{cell}” its {heading.lower_ascii()}? Head that column “{heading}”, or leave it out.",
  }
}

// An expiry date, or a code such as 01-02-03, isn't a day on which the goods could have moved.
fn is_another_day(cell: Str, context: Context) -> Bool {
  day = leading_date(cell, context.notation) else return false
  today = locale.local_date(context.now) else return false
  day != context.day and day <= today and day.year >= today.year - 1
}

fn find_place(sku: Str, shelf: Str, lines: Map<Place, Line>) -> Place fails Unreadable {
  if not shelf.is_empty() {
    place = Place { shelf, sku }
    if lines.has(place) { return place }
    fail Unreadable {
      reason: "The sheet has no “{sku}” at {shelf}. If it’s there, add it as a found item.",
    }
  }

  // Found lines are left out, so that a row means the same whenever it's pasted.
  shelves = lines.filter_map((place, line) => if place.sku == sku and not line.is_found {
    some(place.shelf)
  } else {
    none
  })

  match shelves {
    [] => fail Unreadable { reason: "The sheet has no SKU “{sku}”." }
    [only] => Place { shelf: only, sku }
    else => fail Unreadable { reason: "Say which shelf: {shelves.join(" or ")}." }
  }
}

pub fn read_units(row: LogRow, case_size: SomeUnits?) -> SomeUnits? {
  unsigned = row.quantity.strip_prefix("-") else row.quantity.strip_prefix("+") else row.quantity
  if read_whole(unsigned, row.decimal_mark) is some(units) { return SomeUnits.of(units) }
  SomeUnits.of(try (read_entry(unsigned, case_size) catch _ { none }))
}

pub fn read_direction(row: LogRow, usual: Direction?) -> Direction fails Unreadable {
  match direction_named(row.direction) {
    some(:receipt) if row.is_negative() => fail Unreadable {
      reason: "A receipt can’t be negative.",
    }
    some(direction) => direction
    none if not row.direction.is_empty() => {
      fail Unreadable { reason: "Its type has to be “receipt” or “shipment”." }
    }
    none if row.is_negative() => :shipment
    none if row.quantity.starts_with("+") => :receipt
    none => usual else fail Unreadable { reason: "Say whether it’s a receipt or a shipment." }
  }
}

fn direction_named(word: Str) -> Direction? {
  match word.lower_ascii() {
    "receipt" | "received" | "in" | "inbound" | "purchase" => :receipt
    "shipment" | "shipped" | "out" | "outbound" | "sale" | "pick" | "dispatch" => :shipment
    else => none
  }
}
