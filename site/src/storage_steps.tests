// Reaches a browser's saved count or sheet, for what would take too long to set up on the page.
import json
import test_tabs { BrowserTab }
import ./state/work { Saved }

pub fn store_work(tab: BrowserTab, work: Saved) {
  tab.store(:unsent, "stocktake", json.encode(work))
}

pub fn stored_work(tab: BrowserTab) -> Saved {
  json.decode<Saved>(tab.stored(:unsent, "stocktake") else "")
}
