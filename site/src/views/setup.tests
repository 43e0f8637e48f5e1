import test_tabs { css, open_tab, role }
import ../steps { close_count, enter, paste_movements, start_count, stock_list }

with test_tabs

test "the sheet is in shelf order, and outlasts a reload" {
  set_time_limit(120s)
  tab = start_count()
  tab.reload()
  expect tab.texts(css(".shelf-tag")) == ["A1", "A2", "A2", "A10", "B1"]
  expect tab.is_visible("OAT · cases of 12") and tab.is_visible("SAF · loose")
}

test "a count doesn't start without one of its rows" {
  set_time_limit(120s)
  tab = open_tab("/")
  expect tab.is_disabled("Start the blind count")
  tab.type("Paste your stock list", "{stock_list}\nC1,,Jam,,1,1")
  expect tab.texts(role(:alert)) == ["Row 7: It needs a shelf and a SKU."]
  expect tab.is_disabled("Start the blind count")
}

test "a file is read without being shown" {
  set_time_limit(120s)
  tab = open_tab("/")
  tab.add_file("stock.csv", "text/csv", stock_list.bytes)
  tab.drop_files(css(".list-field"), ["stock.csv"])
  expect tab.is_visible("Read 5 lines on 4 shelves.")
  expect tab.count(css("textarea")) == 0 and not tab.screen().contains("73")
  tab.click("Remove the file")
  expect tab.value("Paste your stock list") == ""
}

test "records can't be from the future" {
  set_time_limit(120s)
  tab = open_tab("/")
  tab.type("Paste your stock list", stock_list)
  tab.type("Records taken at", "2999-01-01T09:00")
  tab.click("Start the blind count")
  expect tab.is_visible("The records can’t be from the future.")
}

test "a count is discarded only after a yes" {
  set_time_limit(120s)
  tab = start_count()
  tab.click("New count")
  tab.press("escape")
  expect tab.is_visible("Saffron")
  tab.click("New count")
  tab.click("Discard it")
  expect tab.value("Paste your stock list") == ""
}

test "the form's choices reach the report" {
  set_time_limit(120s)
  tab = open_tab("/")
  tab.paste("Paste your stock list", stock_list)
  tab.type("Name", "Spring")
  tab.type("Records taken at", "2027-03-01T07:00")
  tab.type("Recount if out by over (%)", "40")
  tab.type("Or by a value over", "60")
  tab.type("Currency", "GBP")
  tab.click("Start the blind count")

  // This is 5 short of 15, and worth 60, so either of the usual limits would send it back.
  enter(tab, "Saffron at A10", "10")
  paste_movements(tab, "SO-1,8:00,out,SAF,2")
  tab.click("Add 1 movement")
  close_count(tab)
  expect tab.texts(css("h1")) == ["Spring"]
  expect tab.texts(css(".adjustments .signed")) == ["−5", "−£60.00"]
}
