// The cell that a count is typed into.
import browser
import codec
import ../drafts
import ../rules/entry { Problem, read_entry }
import ../rules/item { Place }
import ../rules/line { Line, Retyping }
import ../rules/stocktake { Settings }
import ./wording { time_text }

pub fn cell_id(place: Place) -> HtmlName { "count-{codec.hex(place.id())}" }
fn question_id(place: Place) -> HtmlName { "retyped-{codec.hex(place.id())}" }

// `on.move` asks for the cell that's this many rows down.
pub view CountCell(place: Place, line: Line, settings: Settings, on.move: Int) {
  live draft = drafts.all.get(place)
  live text = @draft?.text else line.count?.entry else ""
  live total = if @draft is none {
    line.count?.units
  } else {
    read_entry(@text, line.item.case_size) catch _ { none }
  }

  live problem = if @draft?.was_refused == true { find_problem(@text, line) } else { none }
  live earlier_time = @draft?.time_in_question(line)

  fn leave(rows: Int) {
    if drafts.save(place, line) {
      on.move(rows)
    } else if @earlier_time is not none {
      // The question takes the focus, and not an answer, so that a second Enter chooses nothing.
      Window.focus(question_id(place))
    }
  }

  fn save_as(answer: Retyping) {
    if drafts.save(place, line, answer: answer) { on.move(1) }
  }

  fn cancel() {
    drafts.drop(place)
    Window.focus(cell_id(place))
  }

  <div class="count-cell" class.recount={line.is_recount()} on.keydown.escape={cancel()}>
    <input
      id={cell_id(place)}
      aria-label="Count of {line.item.name} at {place.shelf}"
      aria-invalid={@problem is not none}
      placeholder={if line.is_recount() { "Count this again" } else { " " }}
      autocomplete="off"
      autocapitalize="none"
      spellcheck="false"
      enterkeyhint="next"
      value={@text}
      on.focus={browser.event_of(event.handle)?.target?.as<HTMLInputElement>()?.select()}
      on.input={drafts.write(place, value)}
      on.blur={drafts.save(place, line)}
      on.keydown.enter.prevent={leave(1)}
      on.keydown.down.prevent={leave(1)}
      on.keydown.up.prevent={leave(-1)}
    />
    <span class="total" class.muted={@total is none}>
      if @total is some(units) {
        "= {units.with_commas()}"
      } else if @text.is_blank() {
        "uncounted"
      } else {
        "= ?"
      }
    </span>
    if @problem is some(problem) {
      <small role="alert">"Not saved. {problem.advice}"</small>
    } else if @draft is some(draft) and @earlier_time is some(earlier) {
      <fieldset id={question_id(place)} class="question" tabindex="-1">
        <legend>"Not saved yet. Is this a correction, or was it counted again?"</legend>
        <button on.click={save_as(:correction)}>
          "Correction " <span>"keep {time_text(earlier, settings)}"</span>
        </button>
        <button on.click={save_as(:counted_again)}>
          "Counted again " <span>"at {time_text(draft.typed_at, settings)}"</span>
        </button>
      </fieldset>
    } else if @draft is not none {
      <small class="waiting">"Not saved yet. Press Enter in this cell."</small>
    }
  </div>
}

fn find_problem(text: Str, line: Line) -> Problem? {
  _ = read_entry(text, line.item.case_size) catch problem { return problem }
  none
}
