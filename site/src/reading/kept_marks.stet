// A row keeps its paste's decimal mark for as long as it's in the box, though the rows that showed
// that mark may have been added, mended or deleted.
import json { Json }
import ./log_table { LogTable }
import ./numbers { shown_mark }

// A row whose paste showed no mark is `assumed` to have the reader's. One that's being `typed` is
// from no paste, and follows the rest of the box.
pub type Mark = settled(Text) | assumed | typed
pub Mark is Json

// What's in the box, with a mark for each row. `known` has those of its earlier rows, by their
// keys, in case one is moved or typed out again.
pub data MarkedText is Json {
  text: Text = "",
  marks: List<Mark> = [],
  known: Map<Text, Text> = Map(),
}

// A row's `text` has its cells and separators, and its `key` has its reference and quantity.
pub type BoxRow { text: Text, separator: u8, key: Text, quantity: Text }

pub fn box_rows(table: LogTable) -> List<BoxRow> {
  (pasted, columns) = (table.pasted, table.columns)
  separator = "{Char(pasted.separator)}"
  pasted.rows.map(row => BoxRow {
    text: row.cells.join(separator),
    separator: pasted.separator,
    key: "{row.cell(columns.reference)}{separator}{row.cell(columns.quantity)}",
    quantity: row.cell(columns.quantity),
  })
}

// One edit has changed this box, whose rows were `before`, into `text`, whose rows are `after`.
pub fn MarkedText.edited(
  self,
  text: Str,
  before: [BoxRow],
  after: [BoxRow],
  readers_mark: Str,
) -> MarkedText {
  var known = @known
  for i, row in before {
    if @marks.get(i) is some(:settled(mark)) { known[row.key] = mark }
  }

  in_place = find_in_place(before, after).map(row => @marks.get(try row))

  // Only whole new rows can settle a mark, or typing 4,000 would show a comma on the way, at 4,0.
  var brought = List<BoxRow>()
  for i, row in after {
    if in_place[i] is none and not known.has(row.key) { brought.push(row) }
  }

  (brought_mark, box_mark) = (mark_of(brought, readers_mark), mark_of(after, readers_mark))
  marks = List.filled_by(after.size, i => {
    row = after[i]
    settled = match in_place[i] {
      // New rows can't change a settled mark. The key comes first, since a row that moves up into
      // a deleted one's place can look like a mend of it.
      some(:settled(mark)) => known.get(row.key) else mark
      // This row has been waiting for new rows to show a mark. The box's isn't used, since that
      // may come from a number that's half typed.
      some(_) => brought_mark else known.get(row.key)
      // This row has just come. If new rows that came with it show a mark, it's from their paste,
      // even if its key is known. Otherwise it has moved, or else it follows the rest of the box.
      none => brought_mark else known.get(row.key) else box_mark
    }

    if settled is some(mark) { return Mark.settled(mark) }
    in_place[i] else if row.quantity.is_empty() { Mark.typed } else { Mark.assumed }
  })

  MarkedText { text, marks, known }
}

// Returns the decimal mark to read each of this box's `rows` by.
pub fn MarkedText.decimal_marks(self, rows: [BoxRow], readers_mark: Str) -> List<Text> {
  box_mark = mark_of(rows, readers_mark) else readers_mark
  @marks.map(it => match it {
    :settled(mark) => mark
    :assumed => Text(readers_mark)
    :typed => box_mark
  })
}

fn mark_of(rows: [BoxRow], readers_mark: Str) -> Text? {
  shown_mark(rows.map(row => row.quantity), readers_mark)
}

// Gives each row's position if it was there before, perhaps mended. No mend changes several
// quantities at once, but exporting a log again in another notation does.
fn find_in_place(before: [BoxRow], after: [BoxRow]) -> List<Int?> {
  var positions: List<Int?> = List.filled(after.size, none), new_quantities = List<Int>()
  for i in 0..min(before.size, after.size) {
    if not is_mend(before[i], after[i]) { continue }
    positions[i] = i
    if before[i].text != after[i].text and before[i].quantity != after[i].quantity {
      new_quantities.push(i)
    }
  }

  if new_quantities.size > 1 {
    for i in new_quantities { positions[i] = none }
  }

  positions
}

// A mend adds to a row, or deletes or types over one cell. More than that makes it another row.
fn is_mend(before: BoxRow, after: BoxRow) -> Bool {
  var removed = before.text.bytes[..], added = after.text.bytes[..]
  while not removed.is_empty() and removed.first() == added.first() {
    (removed, added) = (removed[1..], added[1..])
  }

  while not removed.is_empty() and removed.last() == added.last() {
    (removed, added) = (removed[..removed.size - 1], added[..added.size - 1])
  }

  lost_separators = removed.count(byte => byte == before.separator)
  lost_separators == 0 or lost_separators == 1 and not added.has(after.separator)
}
