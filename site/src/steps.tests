// What a person does on the page, for the page tests to share.
import test_tabs { BrowserTab, open_tab, role }

pub const stock_list = """
  Shelf,SKU,Item,Case size,Unit cost,Expected
  A10,SAF,Saffron,,12.00,17
  A2,OAT,Oat milk,12,2.00,48
  A1,TEA,Green tea,6,3.00,73
  A2,SOY,Soy milk,12,1.50,36
  B1,TEA,Green tea,6,3.00,24
  """

pub fn start_count(list: Str = stock_list) -> BrowserTab {
  tab = open_tab("/")
  tab.paste("Paste your stock list", list)
  tab.click("Start the blind count")
  tab
}

// `line` is an item and its shelf, as in "Oat milk at A2".
pub fn enter(tab: BrowserTab, line: Str, entry: Str) {
  tab.type("Count of {line}", entry)
  tab.press("enter")
}

pub fn go_to_step(tab: BrowserTab, step: Str) { tab.click(role(:tab, step)) }

pub fn paste_movements(tab: BrowserTab, log: Str) {
  go_to_step(tab, "Movements")
  tab.paste("Paste receipts and shipments", log)
}
