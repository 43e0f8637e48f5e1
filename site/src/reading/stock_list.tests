const header = "Shelf,SKU,Item,Case size,Unit cost,Expected"

test "columns are found by their usual names, in any order" {
  list = read_stock_list(
    "On hand\tDescription\tItem\tCost\tBin\tPack size\r\n1,200\tPipe 3/4\"\tp-1\t$0.35\t a1 \t50\r\n\t\t\r\n",
    ".",
  )
  pipe = Item { name: "Pipe 3/4\"", case_size: 50, cost: 0.35 }
  expect list.records
    == [Record { place: Place { shelf: "A1", sku: "P-1" }, item: pipe, on_record: 1200 }]
  expect list.problems == []
}

test "a list may have semicolons, decimal commas, and no names" {
  list = read_stock_list("Shelf;SKU;Cost;Qty\nA1;TEA;2,50;-3", ",")
  expect list.records[0].item == Item { name: "TEA", case_size: none, cost: 2.5 }
  expect list.records[0].on_record == -3
}

test "each bad row is named" {
  rows = [
    "A1,TEA,Tea,6,2,40", "a1,tea,Tea,6,2,7", "A2,JAM,Jam,6,2,", ",OIL,Oil,,1,1",
    "A3,OIL,Oil,six,1,1", "A4,OIL,Oil,,-1,1",
  ]
  expect read_stock_list("{header}\n{rows.join("\n")}", ".").problems == [
    "Row 3: It has the same shelf and SKU as row 2.",
    "Row 4: The expected quantity has to be a whole number, under ten million.",
    "Row 5: It needs a shelf and a SKU.",
    "Row 6: The case size has to be a whole number, or blank.",
    "Row 7: The unit cost has to be an amount from 0 to 1,000,000.",
  ]
}

expect read_stock_list("A1,TEA,Tea,6,2,40", ".").problems == [missing("Shelf").reason]
expect read_stock_list("{header}\nA1,TEA,\"Tea,6,2,40", ".").problems.size == 1
expect read_stock_list(each("", " \n", header), ".") == StockList {}

test "no cell makes it panic" (cell: Text) {
  _ = read_stock_list("{header}\nA1,TEA,Tea,,{cell},{cell}", ".")
}

test "an unquoted 1,200 isn't read as 1" {
  list = read_stock_list("{header}\nA1,TEA,Tea,6,2,1,200", ".")
  expect list.records == [] and list.problems.size == 1
}

test "stray quotation marks don't turn rows, and their quantities, into an item's name" {
  rows = "A1,TEA,\"Best tea,6,2,73\nA2,JAM,Jam,6,2,61\nA3,PIPE,Pipe 3/4\",,1,17"
  list = read_stock_list("{header}\n{rows}", ".")
  expect list.records == []
  expect list.problems == ["Row 2 runs on into the next. Check its quotation marks."]
}

test "a list's own decimal mark counts for more than the browser's" {
  list = read_stock_list("Shelf;SKU;Cost;Qty\nA1;GIN;2,50;2.000\nA2;NUT;1,125;50", ".")
  expect list.records.map(it => "{it.on_record} at {it.item.cost}")
    == ["2000 at 2.5000", "50 at 1.1250"]
}

test "an expected quantity of 3 4 isn't read as 34" {
  expect read_stock_list("{header}\nA1,TEA,Tea,6,2,3 4", ".").records == []
}

type Thousandths = Int where 0 <= it <= 1_000_000_000

test "a list that shows its decimal mark reads the same in any browser" (
  cost: Thousandths,
  on_record: OnRecord,
) {
  (mark, group) = each((".", ","), (",", "."), (",", " "), (",", "\u{202f}"), (".", ""))
  whole_cost = (cost / 1000).with_commas().replace(",", group)
  quantity = on_record.with_commas().replace(",", group)
  rows = "A1;NUT;{whole_cost}{mark}{(cost % 1000).zero_pad(3)};{quantity}\nA2;GIN;2{mark}50;1"
  list = read_stock_list("Shelf;SKU;Cost;Qty\n{rows}", each(".", ","))
  expect list.problems == []
  expect list.records[0].item.cost.units == cost * 10 and list.records[0].on_record == on_record
}

test "two numbers in a cell are only joined as thousands" (first: u16, second: u16) {
  list = read_stock_list("{header}\nA1,TEA,Tea,6,2,{first} {second}", each(".", ","))
  expect list.problems.is_empty() == (first <= 999 and 100 <= second <= 999)
}

test "a tab in one name doesn't make a CSV file unreadable" {
  expect read_stock_list("{header}\nA1,TEA,Tea\t,6,2,40", ".").problems == []
}

test "each heading is either taken or ignored, and none of the cost's choices until one is chosen" {
  text = "Location,Bin,Item,Case qty,Cost,,Price,Qty,Stock\nA1,7,TEA,6,2,x,5,40,41"
  asking = read_stock_list(text, ".", chosen_cost: each(none, some(0), some(99)))
  expect asking.records == [] and asking.cost == :waiting([4, 6]) and asking.ignored() == [1, 8]
  list = read_stock_list(text, ".", chosen_cost: 6)
  expect list.taken.map(it => "{it.name} {it.column}")
    == ["Shelf 0", "SKU 2", "Item 2", "Case size 3", "Unit cost 6", "Expected 7"]
  expect list.ignored() == [1, 4, 8] and list.records[0].item.cost == 5
}

test "a lone heading for the cost is still only taken if it's known" {
  list = read_stock_list("Shelf,SKU,Total cost,Qty\nA1,TEA,80,40", ".")
  expect list.problems == [missing("Unit cost").reason]
}

expect read_stock_list("Shelf,SKU,{each("Price", "Unit cost ($)")},Qty\nA1,TEA,2,40", ".").cost
  == :known(2)
