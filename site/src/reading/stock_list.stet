// Reads the list of what the records expect, which a count starts from.
import ../rules/item { Cost, Item, Place, SomeUnits }
import ../rules/stocktake { OnRecord, Record }
import ./numbers { read_amount, read_whole, shown_mark }
import ./pasted { Row, Unreadable, as_code, shelf_headings, sku_headings, split_rows }

// No problem quotes an expected quantity, since the person who loads a file may go on to count.
// `headings` is the first row, and `cost` is none only if there are no headings.
pub data StockList {
  records: List<Record> = [],
  problems: List<Text> = [],
  headings: List<Text> = [],
  taken: List<TakenColumn> = [],
  cost: CostColumn? = none,
}

// Something that's read, such as "Shelf", and the column that it's read from.
pub data TakenColumn { name: Text, column: Int }

// Where the unit cost is. If that would be a guess, the setup asks, and the list has no records
// while it's `waiting` for the answer.
pub type CostColumn = known(Int) | waiting(choices: List<Int>) | chosen(Int, choices: List<Int>)

fn CostColumn.column(self) -> Int? {
  match self {
    :known(column) | :chosen(column, _) => column
    :waiting(_) => none
  }
}

// A column isn't ignored while it could still be chosen.
pub fn StockList.ignored(self) -> List<Int> {
  List.filled_by(@headings.size, column => Int(column)).filter(column => {
    is_taken = @taken.any(it => it.column == column)
    is_offered = @cost is some(:waiting(choices)) and choices.has(column)
    not is_taken and not is_offered and not @headings[column].is_empty()
  })
}

type Columns { shelf: Int, sku: Int, name: Int?, case_size: Int?, cost: CostColumn, expected: Int }

fn Columns.taken(self) -> List<TakenColumn> {
  all: List<(Text, Int?)> = [
    ("Shelf", @shelf), ("SKU", @sku), ("Item", @name), ("Case size", @case_size),
    ("Unit cost", @cost.column()), ("Expected", @expected),
  ]
  all.filter_map(((name, column)) => some(TakenColumn { name, column: try column }))
}

pub fn read_stock_list(text: Str, readers_mark: Str, chosen_cost: Int? = none) -> StockList {
  read_rows(split_rows(text).rows, readers_mark, chosen_cost) catch error {
    StockList { problems: [error.reason] }
  }
}

fn read_rows(rows: [Row], readers_mark: Str, chosen_cost: Int?) -> StockList fails Unreadable {
  header = rows.first() else return StockList {}
  columns = find_columns(header, chosen_cost)

  // A lone row may be a whole list that has lost its line breaks, so it isn't shown as headings.
  if rows.size == 1 { return StockList {} }
  var list = StockList { headings: header.cells, taken: columns.taken(), cost: columns.cost }
  if columns.cost is :waiting(_) { return list }
  numbers =
    rows.map(row => row.cell(columns.cost.column())) + rows.map(row => row.cell(columns.expected))
  decimal_mark = shown_mark(numbers, readers_mark) else readers_mark
  var first_rows = Map<Place, Int>()
  for row in rows[1..] {
    record = {
      row.check_width(rows[0])
      read_record(row, columns, decimal_mark)
    } catch error {
      list.problems.push("Row {row.number}: {error.reason}")
      continue
    }

    if first_rows.get(record.place) is some(first) {
      list.problems.push("Row {row.number}: It has the same shelf and SKU as row {first}.")
    } else {
      first_rows[record.place] = row.number
      list.records.push(record)
    }
  }

  list
}

fn find_columns(header: Row, chosen_cost: Int?) -> Columns fails Unreadable {
  Columns {
    shelf: header.column(shelf_headings) else fail missing("Shelf"),
    sku: header.column(sku_headings) else fail missing("SKU"),
    name: header.column(["name", "itemname", "productname", "description", "product", "item"]),
    case_size: header.column([
      "casesize", "case", "unitspercase", "percase", "caseqty", "packsize",
    ]),
    cost: find_cost(header, chosen_cost) else fail missing("Unit cost"),
    expected: header.column([
      "expected", "expectedqty", "onhand", "qtyonhand", "quantity", "qty", "stock",
    ]) else fail missing("Expected"),
  }
}

const unit_cost_headings: List<Str> = ["unitcost", "cost", "costprice", "unitprice", "price"]

fn find_cost(header: Row, chosen: Int?) -> CostColumn? {
  var choices = List<Int>()
  for column, cell in header.cells {
    heading = cell.lower_ascii()

    // Other punctuation may tell two columns apart, as in "Unit cost (€)".
    if heading.replace(" ", "").replace("_", "").replace("-", "") == "unitcost" {
      return :known(column)
    }

    if heading.contains("cost") or heading.contains("price") { choices.push(column) }
  }

  if choices.size > 1 {
    if chosen is some(column) and choices.has(column) { return :chosen(column, choices) }
    return :waiting(choices)
  }

  // There's nothing to choose between, but a lone heading may still not be a unit's cost. This
  // takes "Price" or "Unit cost ($)", and leaves "Total cost".
  :known(try header.column(unit_cost_headings))
}

fn missing(heading: Str) -> Unreadable {
  Unreadable { reason: "The first row has to name the columns, and it has no “{heading}”." }
}

fn read_record(row: Row, columns: Columns, decimal_mark: Str) -> Record fails Unreadable {
  place = Place { shelf: as_code(row.cell(columns.shelf)), sku: as_code(row.cell(columns.sku)) }
  if place.shelf.is_empty() or place.sku.is_empty() {
    fail Unreadable { reason: "It needs a shelf and a SKU." }
  }

  name = row.cell(columns.name)
  item = Item {
    name: if name.is_empty() { place.sku } else { name },
    case_size: read_case_size(row.cell(columns.case_size), decimal_mark),
    cost: read_cost(row.cell(columns.cost.column()), decimal_mark)
      else fail Unreadable { reason: "The unit cost has to be an amount from 0 to 1,000,000." },
  }

  on_record = read_on_record(row.cell(columns.expected), decimal_mark) else fail Unreadable {
    reason: "The expected quantity has to be a whole number, under ten million.",
  }

  Record { place, item, on_record }
}

fn read_cost(text: Str, decimal_mark: Str) -> Cost? { Cost.of(try read_amount(text, decimal_mark)) }

fn read_on_record(text: Str, decimal_mark: Str) -> OnRecord? {
  OnRecord.of(try read_whole(text, decimal_mark))
}

// Lists write a blank, 0 or 1 for an item that only comes loose.
fn read_case_size(text: Str, decimal_mark: Str) -> SomeUnits? fails Unreadable {
  size = read_whole(text, decimal_mark)
  if text.is_empty() or size == 0 or size == 1 { return none }
  if size is some(units) and SomeUnits.of(units) is some(valid) { return valid }
  fail Unreadable { reason: "The case size has to be a whole number, or blank." }
}
