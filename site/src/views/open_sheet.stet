// Where a counter opens the sheet that the lead sent.
import icons { Icon }
import uploads
import widgets/dialog
import widgets/toasts
import ../rules/refusal { Refusal }
import ../sheet_file { file_types, read_sheet_file }
import ../state/lifecycle
import ../state/work

pub view OpenSheet() {
  var problem: Text? = none

  action open(file: File) {
    restart if running

    @problem = none
    sheet = match await read_sheet_file(file) {
      some(:blank_sheet(blank)) => blank
      some(:filled_sheet(_)) => {
        @problem = "That sheet has been handed in. The count’s lead brings it in, under Team."
        return
      }
      none => {
        @problem = Refusal.unreadable.reason
        return
      }
    }

    if work.is_unreadable {
      is_sure = await dialog.confirm(
        "Replace the saved count?",
        detail: "This browser has a saved count that couldn’t be read. The sheet would take its place.",
        accept: "Replace it",
        is_destructive: true,
      )
      if not is_sure { return }
    }

    if not lifecycle.open_sheet(sheet) {
      toasts.show("The sheet wasn’t opened, since another tab has begun other work.", kind: :error)
    }
  }

  <uploads.DropZone
    class="stack open-sheet"
    on.files={if value.first() is some(file) { open(file) }}
  >
    <div class="row">
      <uploads.FileButton
        accept={file_types}
        multiple={false}
        on.files={for file in value { open(file) }}
      >
        <Icon name={icons.file_up}/>"Open a sheet"
      </uploads.FileButton>
      <small class="muted">"If a count’s lead has sent you one."</small>
    </div>
    if @problem is some(problem) { <p class="alert danger" role="alert">{problem}</p> }
  </uploads.DropZone>
}
