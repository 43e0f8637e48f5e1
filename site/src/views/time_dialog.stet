// Corrects the time of a count, as for one that was made on paper and typed in later.
import locale
import widgets/dialog
import ../rules/cell { Cell }
import ../rules/item { Place }
import ../state/entries

pub view TimeDialog(place: Place, cell: Cell, records_at: Moment, on.close) {
  var counted_at = cell.count?.at.round_down(1m)
  var problem: Text? = none

  fn save() {
    at = @counted_at else return
    if at > Clock.now() {
      @problem = "That time hasn’t come yet."
    } else if at < records_at {
      @problem = "That’s before the records were taken, on {locale.date_time(records_at)}."
    } else {
      entries.set_time(place, at)
      on.close()
    }
  }

  <dialog.Dialog aria-label="Time of the count" on.close={on.close()}>
    <form on.submit={save()}>
      <h2>"When was {cell.label.name} counted at {place.shelf}?"</h2>
      <p class="muted">"The time decides which receipts and shipments came before the count."</p>
      <label>
        "Date and time"
        <input type="datetime-local" required value={edit @counted_at} on.input={@problem = none}/>
      </label>
      if @problem is some(problem) { <p class="alert danger" role="alert">{problem}</p> }
      <footer>
        <button type="button" on.click={on.close()}>"Cancel"</button>
        <button class="primary">"Save the time"</button>
      </footer>
    </form>
  </dialog.Dialog>
}
