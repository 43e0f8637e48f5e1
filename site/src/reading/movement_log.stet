// Reads pasted receipts and shipments, and says what would become of each row.
import ../rules/item { Place }
import ../rules/line { Line }
import ../rules/movement { Movement }
import ../rules/twins { unlisted_shelves }
import ./box_memory { BoxMemory, LikelyReturn, PastedLog }
import ./log_table { LogRow }
import ./movement_row { Context, read_direction, read_movement, read_units }

pub type Verdict = new(Place, Movement) | already_recorded(Movement) | refused(reason: Text)
pub data JudgedRow { number: Int, verdict: Verdict }

// `listed` has every movement that could be read, whatever its verdict. `leftover` is the box as it
// will be once the new rows are added, with just the refused ones in it.
pub data MovementLog { rows: List<JudgedRow>, listed: List<(Place, Movement)>, leftover: BoxMemory }

pub fn MovementLog.new_movements(self) -> List<(Place, Movement)> {
  @rows.filter_map(it => if it.verdict is :new(place, movement) {
    some((place, movement))
  } else {
    none
  })
}

type Reading = read(Place, Movement) | failed(reason: Text)

// A row can be a likely return even if it can't be read yet.
type ReadRow { number: Int, reading: Reading, likely_return: LikelyReturn? }

// Every row is read before any is judged, since a row's verdict depends on the others.
pub fn read_log(log: PastedLog, lines: Map<Place, Line>, context: Context) -> MovementLog {
  has_positive = log.rows.any(row => is_positive_shipment(row, context))
  read_rows = log.rows.map(row => ReadRow {
    number: row.source.number,
    reading: read_row(row, log.header, lines, context),
    likely_return: find_return(row, has_positive, log.memory, context),
  })

  listed = movements_read(read_rows)
  rows = judge_rows(read_rows, lines, listed)
  refused = Set.of(rows.filter(it => it.verdict is :refused(_)).map(it => it.number))
  returns = read_rows.filter_map(it => it.likely_return)
  MovementLog { rows, listed, leftover: log.leaving(refused, returns) }
}

fn read_row(row: LogRow, header: LogRow?, lines: Map<Place, Line>, context: Context) -> Reading {
  {
    if header is some(headings) { row.source.check_width(headings.source) }
    (place, movement) = read_movement(row, lines, context)
    Reading.read(place, movement)
  } catch error {
    Reading.failed(error.reason)
  }
}

fn movements_read(rows: [ReadRow]) -> List<(Place, Movement)> {
  rows.filter_map(it => match it.reading {
    :read(place, movement) => some((place, movement))
    :failed(_) => none
  })
}

fn judge_rows(
  rows: [ReadRow],
  lines: Map<Place, Line>,
  listed: [(Place, Movement)],
) -> List<JudgedRow> {
  twins = unlisted_shelves(lines, listed)
  var judged = List<JudgedRow>(), seen = Map<Place, List<Movement>>()
  for it in rows {
    verdict: Verdict = match it.reading {
      :failed(reason) => :refused(reason)
      :read(place, movement) if it.likely_return is not none =>
        refuse_return(movement, lines[place])
      :read(place, movement) => {
        (recorded, twin_shelf) = (lines[place].movements, twins.get((place.sku, movement)))
        judge(place, movement, recorded, twin_shelf, edit seen.get_or_insert(place, []))
      }
    }

    judged.push(JudgedRow { number: it.number, verdict })
  }

  judged
}

// Only an exact copy of what's recorded is skipped. Any other repeat could be a correction or a
// second lot, so a person has to say which.
fn judge(
  place: Place,
  movement: Movement,
  recorded: [Movement],
  twin_shelf: Text?,
  edit seen: List<Movement>,
) -> Verdict {
  spec is_new =
    twin_shelf is none and not (recorded + old seen).any(other => other.is_same_document(movement))
  claim (result is :already_recorded(_)) == recorded.has(movement)
  claim if is_new { result == :new(place, movement) } else { result is not :new(_, _) }
  claim seen == if is_new { old seen + [movement] } else { old seen }

  if recorded.has(movement) { return :already_recorded(movement) }
  if twin_shelf is some(shelf) {
    return :refused(
      "It’s already recorded at {shelf}. Remove that movement, or give this one its own reference."
    )
  }

  if recorded.any(other => other.is_same_document(movement)) {
    return :refused(
      "It’s recorded with another time or quantity. Remove that one, or give this its own reference."
    )
  }

  if seen.any(other => other.is_same_document(movement)) {
    return :refused(
      "An earlier row has this reference and line. If this is a second lot, give it its own reference."
    )
  }

  seen.push(movement)
  :new(place, movement)
}

// A row counts even if it's refused, since it still shows how its log is signed. Any case size will
// do for that.
fn is_positive_shipment(row: LogRow, context: Context) -> Bool {
  not row.is_negative() and is_shipment(row, context) and read_units(row, 1) is not none
}

fn is_shipment(row: LogRow, context: Context) -> Bool {
  (read_direction(row, context.direction) catch _ { return false }) == :shipment
}

fn find_return(
  row: LogRow,
  has_positive: Bool,
  memory: BoxMemory,
  context: Context,
) -> LikelyReturn? {
  if not row.is_negative() or not is_shipment(row, context) { return none }
  found = LikelyReturn { reference: row.reference, time: row.when, sku: row.sku }
  if has_positive or memory.has_return(found) { found } else { none }
}

// An earlier paste may have had this row with no positive one, and so shipped it.
fn refuse_return(movement: Movement, line: Line) -> Verdict {
  var reason = "It’s negative, and came with positive shipments. Enter a return as a receipt, with no minus sign."
  if line.movements.has(movement) {
    reason.add(" If this row was added before, remove that shipment.")
  }

  :refused(reason)
}
