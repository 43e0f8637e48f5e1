// Why a change to a count, or to a counter's sheet, wasn't made.

pub table Refusal  | reason: Str {
  closed           | "This count is closed."
  no_such_line     | "That line is no longer on the sheet."
  no_such_item     | "That item isn’t on the stock list."
  not_counted      | "That line no longer has a count."
  before_records   | "That time is before the records were taken."
  unanswered       | "Say whether that’s a correction, or was counted again."
  repeated         | "That movement is already recorded."
  has_twin         | "That movement is already recorded on another shelf."
  recounts_due     | "Some lines have to be recounted first."
  line_exists      | "That item already has a line on that shelf."
  line_needed      | "Only a found item with no movements can be taken off the sheet."
  line_is_out      | "That line is out on a counter’s sheet."
  sheets_out       | "The count can’t close while a sheet is out."
  sheet_exists     | "That sheet has already been handed out."
  no_name          | "Give the counter’s name."
  no_free_lines    | "Every line on those shelves is counted, is already out, or has an unsaved entry."
  needs_fresh_eyes | "That counter has counted every free line there, and a recount needs fresh eyes."
  handed_in        | "This sheet has been handed in."
  unreadable       | "That file isn’t a count sheet, or it’s damaged."
  not_handed_in    | "That sheet hasn’t been handed in."
  out_of_date      | "The count has changed in another tab, so look over the preview again."
  other_count      | "That sheet is from another count."
  taken_back       | "That sheet was taken back."
  already_in       | "That sheet is already in."
}
