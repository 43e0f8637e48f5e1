// The steps that a team's sheet goes through, on the lead's device and on its counter's.
import widgets/toasts
import ../rules/blank_sheet { BlankSheet }
import ../rules/handout { Assignment, FilledSheet, Preview, SheetId }
import ../rules/item { Place }
import ../rules/refusal { Refusal }
import ../rules/tally { Tally }
import ./drafts
import ./work

// Returns the lines that were left out for fresh eyes, or none if the sheet was refused.
pub fn hand_out(id: SheetId, assignment: Assignment) -> List<Place>? {
  if not work.is_still_current(work.count_number) { return none }
  unsaved = drafts.read_unsaved()
  work.change_count(it => it.hand_out(id, assignment, unsaved))
}

// Says why, and returns none, if counting this sheet would be wasted work.
pub fn blank_sheet(id: SheetId) -> BlankSheet? {
  if not work.is_still_current(work.count_number) { return none }
  if work.has_failed_to_save {
    toasts.show(
      "The sheet can’t be downloaded until this browser can save the count.",
      kind: :error,
    )
    return none
  }

  BlankSheet(try work.current, id) catch refusal {
    toasts.show(refusal.reason, kind: :error)
    none
  }
}

pub fn take_back(id: SheetId) {
  if not work.is_still_current(work.count_number) { return }
  drafts.drop_hidden()
  work.change_count(it => it.take_back(id))
}

// It only does what the lead has `seen` in the preview, so that no count is dropped in silence.
pub fn bring_in(file: FilledSheet, now: Moment, seen: Preview) -> Bool {
  if not work.is_still_current(work.count_number) { return false }
  drafts.drop_hidden()
  work.change_count(it => {
    if it.preview(file, now) != seen { fail Refusal.out_of_date }
    it.bring_in(file, now)
  }) is not none
}

// Locks the counter's sheet, and returns it.
pub fn hand_in(number: Int) -> Tally? {
  if not work.is_still_current(number) { return none }
  if not drafts.read_unsaved().is_empty() {
    toasts.show("The sheet wasn’t handed in, since an entry hasn’t been saved.", kind: :error)
    return none
  }

  try work.change(it => {
    if edit it.tally is some(sheet) { sheet.hand_in() }
    copy it.tally
  })
}
