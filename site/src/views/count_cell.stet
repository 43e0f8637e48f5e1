// The cell that a count is typed into, and the keys that leave it.
import browser
import codec
import ../rules/cell { Cell, Retyping }
import ../rules/entry { Problem, read_entry }
import ../rules/item { Place }
import ../state/drafts { Draft }
import ./wording { time_text }

pub fn cell_id(place: Place) -> HtmlName { "count-{codec.hex(place.id())}" }
fn question_id(place: Place) -> HtmlName { "retyped-{codec.hex(place.id())}" }

// A press elsewhere on the sheet can leave an entry that's refused. Its message waits for the
// release, or it would move the rows below from under the pointer.
var is_pressed = false
var quiet_place: Place? = none

pub fn begin_press() { @is_pressed = true }
pub fn end_press() { (@is_pressed, @quiet_place) = (false, none) }

// `neighbor` gives the open cell that's this many rows down, and `on.go_to` asks for the focus.
pub view CountCell(
  place: Place,
  cell: Cell,
  records_at: Moment,
  neighbor: fn(Int) -> Place?,
  on.go_to: Place,
) {
  live is_quiet = @quiet_place == place
  live draft =
    drafts.all.get(place).map(it => Draft { ..it, was_refused: it.was_refused and not @is_quiet })
  live text = @draft?.text else cell.count?.entry else ""
  live total = if @draft is none {
    cell.count?.units
  } else {
    read_entry(@text, cell.label.case_size) catch _ { none }
  }

  live problem = if @draft?.was_refused == true { find_problem(@text, cell) } else { none }
  live earlier_time = @draft?.time_in_question(cell)

  // At the sheet's end, this brings the focus back from the cell's question.
  fn move(rows: Int) { on.go_to(neighbor(rows) else place) }

  // Enter and the arrows only leave once the entry is saved.
  fn leave(rows: Int) {
    if drafts.save(place, cell) {
      move(rows)
    } else if @earlier_time is not none {
      // The question takes the focus, and not an answer, so that a second Enter chooses nothing.
      Window.focus(question_id(place))
    }
  }

  // Tab leaves even an entry that's refused. After an entry it passes over the row's button, or the
  // next count would be typed at that. Returns false if the browser is left to move the focus.
  fn leave_by_tab() -> Bool {
    is_blank = (drafts.all.get(place) else return false).text.is_blank()

    // Saving can replace the button, so it comes before the focus can land there.
    drafts.save(place, cell)
    if is_blank or drafts.all.get(place)?.time_in_question(cell) is not none { return false }
    on.go_to(neighbor(1) else return false)
    true
  }

  fn save_as(answer: Retyping) {
    if drafts.save(place, cell, answer: answer) { move(1) }
  }

  fn cancel() {
    drafts.drop(place)
    Window.focus(cell_id(place))
  }

  <div
    class="count-cell"
    class.recount={cell.is_recount}
    on.keydown.escape={cancel()}
    on.keydown.tab={if leave_by_tab() { event.prevent_default() }}
  >
    <input
      id={cell_id(place)}
      aria-label="Count of {cell.label.name} at {place.shelf}"
      aria-invalid={@problem is not none}
      placeholder={if cell.is_recount { "Count this again" } else { " " }}
      disabled={cell.access != :open}
      autocomplete="off"
      autocapitalize="none"
      spellcheck="false"
      enterkeyhint="next"
      value={@text}
      on.focus={browser.event_of(event.handle)?.target?.as<HTMLInputElement>()?.select()}
      on.input={drafts.write(place, value)}
      on.blur={
        if @is_pressed and @problem is none { @quiet_place = place }
        drafts.save(place, cell)
      }
      on.keydown.enter.prevent={leave(1)}
      on.keydown.down.prevent={leave(1)}
      on.keydown.up.prevent={leave(-1)}
    />
    <span class="total" class.muted={@total is none}>
      if @total is some(units) {
        "= {units.with_commas()}"
      } else if @text.is_blank() {
        "uncounted"
      } else {
        "= ?"
      }
    </span>
    if @problem is some(problem) {
      <small role="alert">"Not saved. {problem.advice}"</small>
    } else if @draft is some(draft) and @earlier_time is some(earlier) {
      <fieldset id={question_id(place)} class="question" tabindex="-1">
        <legend>"Not saved yet. Is this a correction, or was it counted again?"</legend>
        <button on.click={save_as(:correction)}>
          "Correction " <span>"keep {time_text(earlier, records_at)}"</span>
        </button>
        <button on.click={save_as(:counted_again)}>
          "Counted again " <span>"at {time_text(draft.typed_at, records_at)}"</span>
        </button>
      </fieldset>
    } else if @draft is not none and not @is_quiet {
      <small class="waiting">"Not saved yet. Press Enter in this cell."</small>
    }
  </div>
}

fn find_problem(text: Str, cell: Cell) -> Problem? {
  _ = read_entry(text, cell.label.case_size) catch problem { return problem }
  none
}
