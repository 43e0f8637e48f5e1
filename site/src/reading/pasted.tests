// A name as a person or a careless program writes it, with nothing escaped.
table Name | written: Str {
  plain    | "Tea"
  opens    | "\"Best tea"
  inches   | "Pipe 3/4\""
  ditto    | "\""
  quoted   | "\"Tea\""
}

type Names = List<Name> where it.size <= 5
type NameColumn = Int where 0 <= it <= 4

test "each row of a paste is read as a row, or else the paste is refused" (
  names: Names,
  column: NameColumn,
) {
  separator = each(",", ";", "\t")
  lines = ([Name.plain] + names).map(name => {
    var cells: List<Text> = ["A1", "TEA", "2", "40"]
    cells.insert(column, name.written)
    cells.join(separator)
  })

  pasted = split_rows(lines.join("\n")) catch _ {
    expect names.any(name => name is :opens | :ditto)
    return
  }

  expect pasted.rows.size == lines.size
}

test "a cell that's properly quoted is read whole" {
  separator: csv.Separator = each(',', ';', '\t')
  name: Text = each(
    "Pipe 3/4\"",
    "Nuts, bolts, pins, nails",
    "Tea; green",
    "Tea\tgreen",
    "Tea, green\n50 bags",
  )
  pasted = Pasted {
    separator,
    rows: [
      Row { number: 1, cells: ["Shelf", "SKU", "Item", "Cost", "Expected"] },
      Row { number: 2, cells: ["A1", "TEA", name, "2", "40"] },
    ],
  }

  expect split_rows(pasted.text()) == pasted
}

expect split_rows("Shipments, Monday\nS1\t3/1/27, 9:00\nS2\t3/1/27, 9:05").separator == '\t'
