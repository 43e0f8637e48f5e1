// The list of things to see to, before a count is closed or a sheet is handed in.
import icons { Icon }
import ../state/drafts
import ../state/work
import ./wording { listed }

pub view Checklist(checks: view(), children: view()) {
  <div class="card finish">
    <ul>checks()</ul>
    children()
  </div>
}

pub view UnsavedCheck(on.click) {
  live unsaved = drafts.all.keys()
  live unanswered = @unsaved.filter(place => {
    work.cells.get(place) is some(cell) and drafts.all[place].time_in_question(cell) is not none
  })

  live to_mend = @unsaved.filter(place => not @unanswered.has(place))

  if not @unsaved.is_empty() {
    <Check
      is_done={false}
      title="Some entries aren’t saved"
      button="Show the sheet"
      on.click={on.click()}
    >
      if not @to_mend.is_empty() { "Mend or empty {listed(@to_mend)}. " }
      if not @unanswered.is_empty() {
        "Say whether you corrected {listed(@unanswered)}, or counted again."
      }
    </Check>
  }
}

pub view Check(is_done: Bool, title: Str, button: Str = "", children: view(), on.click) {
  <li class.done={is_done}>
    <Icon name={if is_done { icons.circle_check } else { icons.circle_alert }}/>
    <div><h2>{title}</h2><p class="muted">children()</p></div>
    if not is_done {
      <button class="small" on.click={on.click()}>{button}</button>
    }
  </li>
}
