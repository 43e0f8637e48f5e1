// A counter's last step, which hands the sheet in.
import icons { Icon }
import widgets/dialog
import ../sheet_file { download_filled }
import ../state/drafts
import ../state/team_sheets
import ../state/work
import ./checklist { Check, Checklist, UnsavedCheck }
import ./sheet { Showing }
import ./wording { lines }

pub view HandIn(on.show_lines: Showing) {
  live empty = work.cells.count((_, cell) => cell.count is none)

  <Checklist>
    view checks() {
      <UnsavedCheck on.click={on.show_lines(:uncounted)}/>
      if @empty == 0 {
        <Check is_done={true} title="Every line is counted">
          "Counts can be corrected until you hand in."
        </Check>
      } else {
        <Check
          is_done={false}
          title="{lines(@empty)} uncounted"
          button="Count them"
          on.click={on.show_lines(:uncounted)}
        >
          "You can hand in without them, for someone else to count."
        </Check>
      }
    }
    <div class="row">
      <button class="primary" disabled={not drafts.all.is_empty()} on.click={hand_in(@empty)}>
        <Icon name={icons.download}/>"Hand in the sheet"
      </button>
    </div>
  </Checklist>
}

action hand_in(empty: Int) {
  skip if running

  number = work.count_number
  cells = if empty == 0 { "No cell is" } else { empty.with_noun("cell is", "cells are") }
  is_sure = await dialog.confirm(
    "Hand in the sheet?",
    detail: "{cells} empty. This downloads a file for the lead, and nothing can be changed afterward.",
    accept: "Lock and download",
  )
  if is_sure { download_filled(team_sheets.hand_in(number) else return) }
}
