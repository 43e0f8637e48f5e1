// Begins a count or a counter's sheet, and discards one.
import ../rules/blank_sheet { BlankSheet }
import ../rules/stocktake { Stocktake }
import ../rules/tally { Tally }
import ./drafts
import ./paste_box
import ./work { Saved }

pub fn begin_count(stocktake: Stocktake, is_practice: Bool = false) -> ignorable Bool {
  begin(Saved { stocktake, is_practice })
}

pub fn open_sheet(sheet: BlankSheet) -> Bool { begin(Saved { tally: Tally(sheet) }) }

// Returns false if another tab has just begun other work.
fn begin(saved: Saved) -> Bool {
  has_begun = work.begin(saved)

  // A count that couldn't be read was never discarded, so it may have left drafts.
  if has_begun { drafts.drop_all() }
  has_begun
}

pub fn discard(number: Int) {
  if not work.is_still_current(number) { return }
  work.erase()
  paste_box.clear()
  drafts.drop_all()
}
