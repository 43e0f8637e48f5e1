// What a lead and the counters do, for the page tests to share. The clock starts at 9:00.
import test_tabs { BrowserTab, TestFile, css, open_tab, role }
import ./steps { four_lines, go_to_step, start_count }

pub fn start_lead() -> BrowserTab { start_count(list: four_lines) }

pub fn ask_for_sheet(lead: BrowserTab, counter: Str, first: Str, last: Str) {
  go_to_step(lead, "Team")
  lead.type(role(:field, "First shelf"), first)
  lead.type(role(:field, "Last shelf"), last)
  lead.press("tab")
  lead.type("Counter’s name", counter)
  lead.click("Download the sheet")
}

pub fn hand_out(lead: BrowserTab, counter: Str, first: Str, last: Str) -> TestFile {
  earlier = lead.downloads().size
  ask_for_sheet(lead, counter, first, last)
  lead.downloads()[earlier]
}

// `sheet` is as in "Red’s sheet 1".
pub fn take_back(lead: BrowserTab, sheet: Str) {
  go_to_step(lead, "Team")
  lead.click("Take back: {sheet}")
  lead.click("Take it back")
}

pub fn sheets_out(lead: BrowserTab) -> List<Text> {
  go_to_step(lead, "Team")
  lead.texts(css(".sheets-out li > div"))
}

pub fn choose_sheet(tab: BrowserTab, file: TestFile) {
  tab.add_file(file.name, "application/json", file.body)
  tab.type(css(".open-sheet input"), file.name)
}

// Opens the sheet in the browser that has this name.
pub fn open_sheet(browser: Str, file: TestFile) -> BrowserTab {
  tab = open_tab("/", browser: browser)
  choose_sheet(tab, file)
  tab
}

pub fn hand_in(tab: BrowserTab) -> TestFile {
  go_to_step(tab, "Hand in")
  tab.click("Hand in the sheet")
  tab.click("Lock and download")
  tab.downloads().last() else panic("handing in downloads a file")
}

pub fn choose_file(lead: BrowserTab, file: TestFile) {
  go_to_step(lead, "Team")
  lead.add_file(file.name, "application/json", file.body)
  lead.type(css(".bring-in input"), file.name)
}

pub fn bring_in(lead: BrowserTab, file: TestFile) {
  choose_file(lead, file)
  lead.click("Accept the sheet")
}

pub fn expect_refused(lead: BrowserTab, file: TestFile, reason: Str) {
  before = lead.stored(:unsent, "stocktake")
  choose_file(lead, file)
  expect lead.texts(css(".bring-in .alert")) == ["{reason} Nothing has been changed."]
  expect not lead.is_visible("Accept the sheet") and lead.stored(:unsent, "stocktake") == before
}
