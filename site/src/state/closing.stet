// Checks a count for recounts, closes it, and turns down its report's pairs.
import widgets/toasts
import ../rules/mixups { Split }
import ../rules/stocktake { Checked }
import ./drafts
import ./paste_box
import ./work

pub fn send_back() -> Int? {
  if not work.is_still_current(work.count_number) { return none }
  work.change_count(it => it.send_back())
}

pub fn check() -> Checked? {
  if not work.is_still_current(work.count_number) { return none }
  unsaved = drafts.read_unsaved()
  work.change_count(it => it.check(unsaved))
}

pub fn close(number: Int) {
  if not work.is_still_current(number) { return }

  // Another tab may have pasted rows, or begun an entry, since this one asked whether to close.
  paste_box.read_again()
  unsaved = drafts.read_unsaved()
  if not paste_box.text.is_blank() {
    toasts.show("The count is still open, since more rows have been pasted.", kind: :error)
  } else if not unsaved.is_empty() {
    toasts.show("The count is still open, since an entry hasn’t been saved.", kind: :error)
  } else {
    work.change_count(it => it.close())
  }
}

pub fn add_split(split: Split) {
  if not work.is_still_current(work.count_number) { return }
  work.change(it => if not it.splits.has(split) { it.splits.push(split) })
}

pub fn forget_splits() {
  if not work.is_still_current(work.count_number) { return }
  work.change(it => it.splits.clear())
}
