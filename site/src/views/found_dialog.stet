// Adds a line for an item that turned up on a shelf where the sheet doesn't list it.
import text_search
import widgets/combobox
import widgets/dialog
import ../reading/pasted { as_code }
import ../rules/item { Place }
import ../rules/refusal { Refusal }
import ../state/entries
import ../state/work

const max_suggestions = 30

data Choice { sku: Text, name: Text }

fn Choice.label(self) -> Text { "{@name} ({@sku})" }

pub view FoundDialog(on.add: Place, on.close) {
  var shelf = ""
  var search = ""
  var problem: Text? = none
  live choices = work.labels.map(((sku, label)) => Choice { sku, name: label.name })

  // Enter picks the first match, so that has to be the item whose SKU was typed.
  live matches = @choices
    .filter(choice => text_search.contains(choice.label(), @search))
    .sorted_by(choice => choice.sku != as_code(@search))
  live chosen =
    @choices.first_where(choice => choice.label() == @search or choice.sku == as_code(@search))

  fn add() {
    choice = @chosen else {
      @problem = "Pick an item from the list, or type its SKU."
      return
    }

    place = Place { shelf: as_code(@shelf), sku: choice.sku }
    if place.shelf.is_empty() {
      @problem = "Say which shelf it’s on."
    } else if work.has_line(place) {
      @problem = Refusal.line_exists.reason
    } else if entries.add_found(place) {
      on.add(place)
    }
  }

  <dialog.Dialog aria-label="Found item" on.close={on.close()}>
    <form on.submit={add()} on.input={@problem = none}>
      <h2>"Found something on the wrong shelf?"</h2>
      <p class="muted">
        "Count it where it is, and leave it there until the count is closed, so that nobody counts it twice."
      </p>
      <label>"Found on shelf" <input autocomplete="off" value={edit @shelf}/></label>
      <label>
        "Item"
        <combobox.Combobox
          aria-label="Item"
          placeholder="Name or SKU"
          text={@search}
          options={@matches[..min(@matches.size, max_suggestions)]}
          mode={:auto_highlight}
          no_options="That isn’t on the stock list."
          on.input={@search = value}
          on.pick={@search = value.label()}
        >
          view row(choice) { {choice.label()} }
        </combobox.Combobox>
      </label>
      if @problem is some(problem) { <p class="alert danger" role="alert">{problem}</p> }
      <footer>
        <button type="button" on.click={on.close()}>"Cancel"</button>
        <button class="primary">"Add the line"</button>
      </footer>
    </form>
  </dialog.Dialog>
}
