// What a person does on the page, for the page tests to share.
import test_tabs { BrowserTab, css, open_tab, role, wait }

pub const stock_list = """
  Shelf,SKU,Item,Case size,Unit cost,Expected
  A10,SAF,Saffron,,12.00,17
  A2,OAT,Oat milk,12,2.00,48
  A1,TEA,Green tea,6,3.00,73
  A2,SOY,Soy milk,12,1.50,36
  B1,TEA,Green tea,6,3.00,24
  """

pub const short_list = """
  Shelf,SKU,Item,Case size,Unit cost,Expected
  A1,OAT,Oat milk,12,2,48
  A2,TEA,Green tea,6,3,70
  B1,TEA,Green tea,6,3,24
  """

pub const four_lines = """
  Shelf,SKU,Item,Case size,Unit cost,Expected
  A1,OAT,Oat milk,12,2,48
  A2,TEA,Green tea,6,3,70
  A10,RICE,Rice,,5,30
  B1,TEA,Green tea,6,3,24
  """

pub fn start_count(list: Str = stock_list) -> BrowserTab {
  tab = open_tab("/")
  tab.paste("Paste your stock list", list)
  tab.click("Start the blind count")
  tab
}

// `line` is an item and its shelf, as in "Oat milk at A2".
pub fn enter(tab: BrowserTab, line: Str, entry: Str) {
  tab.type("Count of {line}", entry)
  tab.press("enter")
}

pub fn go_to_step(tab: BrowserTab, step: Str) { tab.click(role(:tab, step)) }

// Gives each row of the count sheet as its item, its total and any time.
pub fn sheet_rows(tab: BrowserTab) -> List<Text> {
  go_to_step(tab, "Count")
  tab.click("All lines")
  List.filled_by(tab.count(css(".sheet .shelf-tag")), i => {
    row = `.sheet tr[aria-rowindex="` + "{i + 2}" + `"]`
    tab.texts(css("{row} :is(.shelf-tag, .item-name small, .total, .holder, .count-time)"))
      .join("|")
  })
}

// Fills in the open dialog. `item` is a SKU, unless Enter is to pick its first suggestion.
pub fn fill_in_found(tab: BrowserTab, shelf: Str, item: Str, is_picked: Bool = false) {
  tab.type("Found on shelf", shelf)
  tab.type(role(:field, "Item"), item)
  if is_picked { tab.press("enter") } else { tab.focus("Found on shelf") }
}

pub fn add_found(tab: BrowserTab, shelf: Str, item: Str, is_picked: Bool = false) {
  tab.click("Add a found item")
  fill_in_found(tab, shelf, item, is_picked: is_picked)
  tab.click("Add the line")
}

pub fn paste_movements(tab: BrowserTab, log: Str) {
  go_to_step(tab, "Movements")
  tab.paste("Paste receipts and shipments", log)
}

pub fn add_movement(tab: BrowserTab, row: Str) {
  paste_movements(tab, row)
  tab.click("Add 1 movement")
}

pub fn check_for_recounts(tab: BrowserTab) {
  go_to_step(tab, "Finish")
  tab.click("Check for recounts")
}

pub fn close_count(tab: BrowserTab) {
  go_to_step(tab, "Finish")
  tab.click("Close the count")
  tab.click("Close and reveal")
}

// Takes steps in another tab while this one misses the news, as a frozen tab does.
pub fn unknown_to(tab: BrowserTab, steps: fn(BrowserTab)) {
  other = open_tab("/", browser: "other")
  other.store(:unsent, "stocktake", tab.stored(:unsent, "stocktake"))
  steps(other)
  tab.store(:unsent, "stocktake", other.stored(:unsent, "stocktake"), is_heard: false)
}

// Leaves an entry unsaved in another tab, without this one hearing of it.
pub fn type_unheard(tab: BrowserTab, line: Str, entry: Str) {
  enter(tab, line, entry)
  waiting = tab.stored(:unsent, "drafts")
  tab.press("escape")
  tab.store(:unsent, "drafts", waiting, is_heard: false)
}

// Worked out by hand, its differences are these.
//     Green tea at A1   73 expected, 68 counted, and then 10 shipped   -5
//     Green tea at B1   24 expected, 26 counted                        +2
//     Oat milk          48 and 24 received, 69 counted                 -3
//     Soy milk          36 expected, 39 counted                        +3
//     Saffron           17 expected, 91 counted, and then 19 twice     +2
//     Caviar            9 expected, uncounted, and 1 shipped
pub fn worked_example() -> BrowserTab {
  tab = start_count(list: "{stock_list}\nC1,CAV,Caviar,,90,9")
  wait(10m)
  enter(tab, "Green tea at A1", "11c2")
  enter(tab, "Oat milk at A2", "69")
  enter(tab, "Soy milk at A2", "39")
  enter(tab, "Saffron at A10", "91")
  enter(tab, "Green tea at B1", "26")
  wait(20m)
  paste_movements(
    tab,
    "PO-1,9:05,in,OAT,24\nSO-1,9:20,out,TEA,10,A1\nSO-1,9:20,out,CAV,1\nSO-0,8:00,out,TEA,7,A1",
  )
  tab.click("Add 4 movements")
  for _ in 0..2 {
    check_for_recounts(tab)
    enter(tab, "Saffron at A10", "19")
  }

  close_count(tab)
  tab
}
