import test_tabs { css, open_tab, role }
import ../steps { start_count, stock_list }

with test_tabs

test "the sheet is in shelf order, and outlasts a reload" {
  tab = start_count()
  tab.reload()
  expect tab.texts(css(".shelf-tag")) == ["A1", "A2", "A2", "A10", "B1"]
  expect tab.is_visible("OAT · cases of 12") and tab.is_visible("SAF · loose")
}

test "a count doesn't start without one of its rows" {
  tab = open_tab("/")
  expect tab.is_disabled("Start the blind count")
  tab.type("Paste your stock list", "{stock_list}\nC1,,Jam,,1,1")
  expect tab.texts(role(:alert)) == ["Row 7: It needs a shelf and a SKU."]
  expect tab.is_disabled("Start the blind count")
}

test "a file is read without being shown" {
  tab = open_tab("/")
  tab.add_file("stock.csv", "text/csv", stock_list.bytes)
  tab.drop_files(css(".drop-zone"), ["stock.csv"])
  expect tab.is_visible("Read 5 lines on 4 shelves.")
  expect tab.count(css("textarea")) == 0 and not tab.screen().contains("73")
  tab.click("Remove the file")
  expect tab.value("Paste your stock list") == ""
}

test "records can't be from the future" {
  tab = open_tab("/")
  tab.type("Paste your stock list", stock_list)
  tab.type("Records taken at", "2999-01-01T09:00")
  tab.click("Start the blind count")
  expect tab.is_visible("The records can’t be from the future.")
}

test "a count is discarded only after a yes" {
  tab = start_count()
  tab.click("New count")
  tab.press("escape")
  expect tab.is_visible("Saffron")
  tab.click("New count")
  tab.click("Discard it")
  expect tab.value("Paste your stock list") == ""
}
