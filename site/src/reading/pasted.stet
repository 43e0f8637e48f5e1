// Rows that were copied from a spreadsheet, or read from a CSV file.
import csv
import unicode

pub data Row { number: Int, cells: List<Text> }
pub data Pasted { separator: csv.Separator, rows: List<Row> }

// Says what's wrong with a paste, or with one of its rows, in a sentence.
pub data Unreadable { reason: Text }

pub fn split_rows(text: Str) -> Pasted fails Unreadable {
  separator: csv.Separator = if is_from_spreadsheet(text) {
    '\t'
  } else {
    csv.guess_separator(text)
  }

  // A name such as `Pipe 3/4"` has a quote of its own.
  leniency = csv.Leniency { quotes: :allow_bare, trim_around_quotes: separator != '\t' }
  repaired = csv.repair(text, separator, leniency)
  var reader = csv.reader(repaired, separator), rows = List<Row>()
  loop {
    has_row = reader.next() catch error {
      fail Unreadable {
        reason: "Row {error.line} can't be split into cells. Check its quotation marks.",
      }
    }

    if not has_row { break }
    if reader.row.any(cell => holds_rows(cell, separator, reader.row.size)) {
      fail Unreadable {
        reason: "Row {reader.line} runs on into the next. Check its quotation marks.",
      }
    }

    cells = reader.row.map(cell => Text(unicode.trim(cell)))
    if cells.any(cell => not cell.is_empty()) { rows.push(Row { number: reader.line, cells }) }
  }

  Pasted { separator, rows }
}

// Copied cells have tabs between them, though a title may come first. A CSV file may have a stray
// one.
fn is_from_spreadsheet(text: Str) -> Bool {
  lines = text.trim().lines()
  lines.first()?.has('\t') == true or 2 * lines.count(line => line.has('\t')) > lines.size
}

// Two stray quotes, such as ditto marks, make one cell of all that's between them. That has about a
// row's worth of separators, where a description of two lines has few.
fn holds_rows(cell: Str, separator: csv.Separator, row_size: Int) -> Bool {
  cell.has('\n') and 2 * cell.bytes.count(byte => byte == separator) >= row_size
}

pub fn Pasted.text(self) -> Text {
  var writer = csv.Writer.for_programs(@separator, line_ending: :lf)
  for row in @rows { writer.write_row(row.cells) }
  writer.take_text()
}

// Finds the column that has the first of these headings, whatever its case and punctuation.
pub fn Row.column(self, headings: [Str]) -> Int? { @columns(headings).first() }

pub fn Row.columns(self, headings: [Str]) -> List<Int> {
  keys = @cells.map(cell => cell.lower_ascii().bytes.filter(byte => byte is 'a'..='z' | '0'..='9'))
  var found = List<Int>()
  for heading in headings {
    for column, key in keys {
      if key == heading.bytes { found.push(column) }
    }
  }

  found
}

// An unquoted comma, as in 1,200, pushes the rest of a row into the wrong columns.
pub fn Row.check_width(self, header: Row) fails Unreadable {
  if @cells.size > header.cells.size {
    fail Unreadable { reason: "There are more cells than headings. Look for a stray comma." }
  }
}

// A column that's missing reads as empty.
pub fn Row.cell(self, column: Int?) -> Text { @cells.get(column else return "") else "" }

// Shelves, SKUs and references are the same in upper and lower case.
pub fn as_code(text: Str) -> Text { unicode.upper(unicode.trim(text)) }

pub const shelf_headings: List<Str> = ["shelf", "location", "bin", "binlocation", "slot"]
pub const sku_headings: List<Str> = ["sku", "code", "itemcode", "productcode", "partnumber", "item"]
