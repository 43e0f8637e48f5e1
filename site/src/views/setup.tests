import test_tabs { BrowserTab, css, open_tab, role }
import ../report_steps { totals }
import ../steps { add_movement, close_count, enter, start_count, stock_list }

with test_tabs

test "the sheet is in shelf order, and outlasts a reload" {
  set_time_limit(120s)
  tab = start_count()
  tab.reload()
  expect tab.texts(css(".shelf-tag")) == ["A1", "A2", "A2", "A10", "B1"]
  expect tab.is_visible("OAT · cases of 12") and tab.is_visible("SAF · loose")
}

test "a count doesn't start without one of its rows" {
  set_time_limit(120s)
  tab = open_tab("/")
  expect tab.is_disabled("Start the blind count")
  tab.type("Paste your stock list", "{stock_list}\nC1,,Jam,,1,1")
  expect tab.texts(role(:alert)) == ["Row 7: It needs a shelf and a SKU."]
  expect tab.is_disabled("Start the blind count")
}

test "a file is read without being shown" {
  set_time_limit(120s)
  tab = open_tab("/")
  tab.add_file("stock.csv", "text/csv", stock_list.bytes)
  tab.drop_files(css(".list-field"), ["stock.csv"])
  expect tab.is_visible("Read 5 lines on 4 shelves.")
  expect tab.count(css("textarea")) == 0 and not tab.screen().contains("73")
  tab.click("Remove the file")
  expect tab.value("Paste your stock list") == ""
}

test "records can't be from the future" {
  set_time_limit(120s)
  tab = open_tab("/")
  tab.type("Paste your stock list", stock_list)
  tab.type("Records taken at", "2999-01-01T09:00")
  tab.click("Start the blind count")
  expect tab.is_visible("The records can’t be from the future.")
}

test "a count is discarded only after a yes" {
  set_time_limit(120s)
  tab = start_count()
  tab.click("New count")
  tab.press("escape")
  expect tab.is_visible("Saffron")
  tab.click("New count")
  tab.click("Discard it")
  expect tab.value("Paste your stock list") == ""
}

test "the form's choices reach the report" {
  set_time_limit(120s)
  tab = open_tab("/")
  tab.paste("Paste your stock list", stock_list)
  tab.type("Name", "Spring")
  tab.type("Records taken at", "2027-03-01T07:00")
  tab.type("Recount if out by over (%)", "40")
  tab.type("Or by a value over", "60")
  tab.type("Currency", "GBP")
  tab.click("Start the blind count")

  // This is 5 short of 15, and worth 60, so either of the usual limits would send it back.
  enter(tab, "Saffron at A10", "10")
  add_movement(tab, "SO-1,8:00,out,SAF,2")
  close_count(tab)
  expect tab.texts(css("h1")) == ["Spring"]
  expect tab.texts(css(".adjustments .signed")) == ["−5", "−£60.00"]
}

fn load(list: Str) -> BrowserTab {
  tab = open_tab("/")
  tab.add_file("stock.csv", "text/csv", list.bytes)
  tab.drop_files(css(".list-field"), ["stock.csv"])
  tab
}

fn expect_loss_of_8(tab: BrowserTab) {
  tab.click("Start the blind count")
  enter(tab, "Oat milk at A1", "44")
  close_count(tab)
  expect totals(tab)[0] == "−$8.00"
}

test "the setup asks which of two headings is the unit cost, and shows no numbers" {
  set_time_limit(120s)
  (cost, other, amount) = each(("Unit cost (USD)", "Price", 5), ("Unit price", "Cost", 96))
  tab = load("Shelf,SKU,Item,{cost},{other},Expected\nA1,OAT,Oat milk,2,{amount},48")
  expect tab.is_disabled("Start the blind count")
  expect tab.texts(css(".cost-question label")) == [cost, other]
  expect tab.count(css(":checked[type=radio]")) == 0
  expect not tab.texts(css("form"))[0].bytes.any(byte => byte.is_digit())
  tab.click(role(:radio, cost))
  expect tab.is_visible("Unit cost from “{cost}”") and tab.is_visible("Ignored: “{other}”")
  expect_loss_of_8(tab)
}

test "a heading that's just Unit cost is taken unasked, and the setup names every heading" {
  set_time_limit(120s)
  tab = load("Shelf,SKU,Item,Unit cost,Price,Expected\nA1,OAT,Oat milk,2,5,48")
  expect tab.count(css(".cost-question")) == 0
  expect tab.texts(css(".headings li")) == [
    "Shelf from “Shelf”",
    "SKU from “SKU”",
    "Item from “Item”",
    "Unit cost from “Unit cost”",
    "Expected from “Expected”",
  ]
  expect tab.is_visible("Ignored: “Price”")
  expect_loss_of_8(tab)
}

// Each column of money has its own amount, so that the report tells which was taken.
const money_headings: List<List<Str>> = [
  ["Cost", "Price"],
  ["Total COST", "Sale price", "Avg. cost"],
  ["Unit cost (€)", "Unit cost ($)"],
  ["Cost", "Cost"],
  ["Price", "Unit cost ($)", "UNIT_COST"],
]

test "the cost is from the column that the setup names, and it only chooses a plain Unit cost" {
  set_time_limit(180s)
  headings = money_headings[each(0..money_headings.size)]
  amounts = List.filled_by(headings.size, i => "{i + 1}").join(",")
  tab = load("Shelf,SKU,Expected,{headings.join(",")}\nA1,OAT,48,{amounts}")
  if headings.has("UNIT_COST") {
    expect tab.count(css(".cost-question")) == 0
  } else {
    expect tab.is_disabled("Start the blind count")
    expect tab.count(css(".cost-question label")) == headings.size
    tab.click(css(".cost-question label:last-of-type input"))
  }

  expect tab.has_text(css(".headings"), "Unit cost from “{headings[headings.size - 1]}”")
  tab.click("Start the blind count")
  enter(tab, "OAT at A1", "47")
  close_count(tab)
  expect totals(tab)[0] == "−${headings.size}.00"
}

test "an answer outlasts the mending of a row, but isn't used for other headings" {
  set_time_limit(120s)
  tab = open_tab("/")
  tab.paste("Paste your stock list", "Shelf,SKU,Cost,Price,Expected\nA1,OAT,2,5,")
  tab.click(role(:radio, "Cost"))
  expect tab.is_disabled("Start the blind count") and tab.is_visible("Unit cost from “Cost”")
  for key in ["ctrl+end", "4"] { tab.press_in("Paste your stock list", key) }
  expect tab.is_enabled("Start the blind count")
  tab.press_in("Paste your stock list", "ctrl+a")
  tab.paste("Paste your stock list", "Shelf,SKU,Price,Cost,Expected\nA1,OAT,5,2,48")
  expect tab.is_disabled("Start the blind count") and tab.count(css(":checked[type=radio]")) == 0
}

test "a file that has lost its line breaks doesn't show its values as headings" {
  set_time_limit(120s)
  tab = load("Shelf,SKU,Cost,Price,Expected,A1,OAT,2,5,48")
  expect tab.is_visible("stock.csv") and not tab.screen().contains("48")
}

test "two columns with one heading are told apart by their positions" {
  set_time_limit(120s)
  tab = load("Shelf,SKU,Item,Cost,Cost,Expected\nA1,OAT,Oat milk,5,2,48")
  expect tab.texts(css(".cost-question label")) == ["Cost (column 4)", "Cost (column 5)"]
  tab.click(role(:radio, "Cost (column 5)"))
  expect tab.is_visible("Unit cost from “Cost” (column 5)")
  expect tab.is_visible("Ignored: “Cost” (column 4)")
  expect_loss_of_8(tab)
}

test "the first five bad rows are named, and the rest are counted" {
  set_time_limit(120s)
  rows = List.filled_by(7, i => "\nA{i + 1},OAT,2,lots").join("")
  tab = load("Shelf,SKU,Unit cost,Expected{rows}")
  problem = "The expected quantity has to be a whole number, under ten million."
  expect tab.texts(css(".problems li"))
    == List.filled_by(5, i => "Row {i + 2}: {problem}") + [Text("And 2 more.")]
  expect tab.is_disabled("Start the blind count")
}
