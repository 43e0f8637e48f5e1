// Splits a pasted log into rows, finds its header, and names each row's cells.
import ./pasted { Pasted, Row, Unreadable, as_code, shelf_headings, sku_headings, split_rows }

// `pasted` has every row, including any header.
pub data LogTable { pasted: Pasted, has_header: Bool, columns: LogColumns }

// The defaults are the order of a log that has no header.
pub data LogColumns {
  reference: Int? = 0,
  date: Int? = none,
  time: Int? = 1,
  direction: Int? = 2,
  sku: Int? = 3,
  quantity: Int? = 4,
  shelf: Int? = 5,
  units_of_measure: List<Int> = [],
  cases: List<Int> = [],
}

// A row's cells by name, with the decimal mark to read them by. A cell that's missing is empty.
// `when` is the date and the time. `other_cells` has all that aren't in `reference` to `shelf`, so
// it includes those in `units_of_measure` and `cases`.
pub data LogRow {
  source: Row,
  decimal_mark: Text,
  reference: Text,
  when: Text,
  direction: Text,
  sku: Text,
  quantity: Text,
  shelf: Text,
  units_of_measure: List<Text>,
  cases: List<Text>,
  other_cells: List<Text>,
}

pub fn LogRow.is_negative(self) -> Bool { @quantity.starts_with("-") }

pub fn LogTable.new(text: Str) -> LogTable fails Unreadable {
  pasted = split_rows(text)
  named = if pasted.rows.first() is some(row) { named_columns(row) } else { none }
  LogTable { pasted, has_header: named is not none, columns: named else LogColumns {} }
}

// Returns none if the row isn't a first_row.
fn named_columns(first_row: Row) -> LogColumns? {
  LogColumns {
    reference: first_row.column(["reference", "ref", "document", "order", "ordernumber", "id"]),
    date: first_row.column(["date", "day"]),
    time: first_row.column(["time", "timestamp", "datetime", "when"]),
    direction: first_row.column(["type", "direction", "movement", "movementtype"]),
    sku: try first_row.column(sku_headings),
    quantity: first_row.column(["quantity", "qty", "units"]),
    shelf: first_row.column(shelf_headings),
    units_of_measure: first_row.columns(["uom", "unit", "unitofmeasure"]),
    cases: first_row.columns(["cases"]),
  }
}

// Takes a decimal mark for each row, including any header. Returns the header, and the other rows.
pub fn LogTable.name_cells(self, decimal_marks: [Text]) -> (LogRow?, List<LogRow>) {
  var rows = List.filled_by(@pasted.rows.size, i => @columns.row(@pasted.rows[i], decimal_marks[i]))
  header = if @has_header { some(rows.remove(0)) } else { none }
  (header, rows)
}

fn LogColumns.row(self, source: Row, decimal_mark: Str) -> LogRow {
  main_columns = [@reference, @date, @time, @direction, @sku, @quantity, @shelf]
  var other_cells = List<Text>()
  for column, cell in source.cells {
    if not main_columns.has(column) { other_cells.push(cell) }
  }

  LogRow {
    source,
    decimal_mark,
    reference: as_code(source.cell(@reference)),
    when: "{source.cell(@date)} {source.cell(@time)}",
    direction: source.cell(@direction),
    sku: as_code(source.cell(@sku)),
    quantity: source.cell(@quantity),
    shelf: as_code(source.cell(@shelf)),
    units_of_measure: @units_of_measure.map(column => source.cell(column)),
    cases: @cases.map(column => source.cell(column)),
    other_cells,
  }
}
