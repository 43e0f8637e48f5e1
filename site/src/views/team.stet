// Where the lead hands out sheets, sees those that are out, and brings them in.
import icons { Icon }
import page
import unicode
import widgets/combobox
import widgets/dialog
import ../reading/pasted { as_code }
import ../rules/handout { Assignment, Handout, SheetId }
import ../rules/item { Place }
import ../rules/shelf_order { in_shelf_order, is_between }
import ../rules/stocktake { Stocktake }
import ../sheet_file { download_blank }
import ../state/team_sheets
import ./bring_in { BringIn }
import ./wording { lines, listed, sheet_name, shelf_range }

const max_suggestions = 30
const max_lines_named = 5

pub view Team(stocktake: Stocktake) {
  <div class="team">
    <HandOutForm stocktake={stocktake}/>
    <div class="stack">
      <section class="card stack">
        <h2>"Sheets that are out"</h2>
        <SheetsOut stocktake={stocktake}/>
      </section>
      <section class="card stack">
        <h2>"Bring in a sheet"</h2>
        <BringIn stocktake={stocktake}/>
      </section>
    </div>
  </div>
}

view HandOutForm(stocktake: Stocktake) {
  var counter = ""
  var first = ""
  var last = ""
  var problem: Text? = none
  var left_out: Text? = none
  live shelves = Set.of(in_shelf_order(stocktake.lines.keys()).map(place => place.shelf)).keys()

  fn hand_out() {
    assignment = Assignment {
      counter: unicode.trim(@counter),
      first_shelf: as_code(@first),
      last_shelf: as_code(@last),
    }

    (@problem, @left_out) = (find_problem(assignment, @shelves), none)
    if @problem is not none { return }
    id = page.uuid()
    places = team_sheets.hand_out(id, assignment) else return
    (@counter, @first, @last) = ("", "", "")
    if not places.is_empty() { @left_out = left_out_note(places, assignment.counter) }
    download(id)
  }

  <form class="card" on.submit={hand_out()} on.input={@problem = none}>
    <h2>"Hand out a sheet"</h2>
    <p class="muted">
      "Send the file to a counter, who opens it on this page’s first screen. It has the empty cells on those shelves, and nothing from the records but the items."
    </p>
    <label>"Counter’s name" <input autocomplete="off" value={edit @counter}/></label>
    <div class="range">
      <ShelfField label="First shelf" shelves={@shelves} text={edit @first}/>
      <ShelfField label="Last shelf" shelves={@shelves} text={edit @last}/>
    </div>
    if @problem is some(problem) { <p class="alert danger" role="alert">{problem}</p> }
    if @left_out is some(note) { <p class="alert warning left-out" role="status">{note}</p> }
    <footer>
      <button class="primary"><Icon name={icons.download}/>"Download the sheet"</button>
    </footer>
  </form>
}

// A mistyped shelf would still have a place in the order, and give the wrong lines.
fn find_problem(assignment: Assignment, shelves: [Text]) -> Text? {
  (first, last) = (assignment.first_shelf, assignment.last_shelf)
  if first.is_empty() or last.is_empty() { return "Give the first shelf and the last." }
  for shelf in [first, last] {
    if not shelves.has(shelf) { return "This count has no shelf {shelf}." }
  }

  if is_between(first, first, last) { none } else { "{last} comes before {first}." }
}

fn left_out_note(places: [Place], counter: Str) -> Text {
  named = if places.size > max_lines_named { lines(places.size) } else { listed(places) }
  "The sheet leaves out {named}, which {counter} has counted before, since a recount needs fresh eyes."
}

view ShelfField(label: Str, shelves: [Text], edit text: Text) {
  live typed = as_code(@text)
  live matches = shelves.filter(shelf => shelf.starts_with(@typed))

  <label>
    {label}
    <combobox.Combobox
      aria-label={label}
      text={@text}
      options={@matches[..min(@matches.size, max_suggestions)]}
      on.input={@text = value}
      on.pick={@text = value}
    >
      view row(shelf) { {shelf} }
    </combobox.Combobox>
  </label>
}

view SheetsOut(stocktake: Stocktake) {
  live sheets = stocktake.sheets_out()

  if @sheets.is_empty() { <p class="muted">"No sheet is out."</p> }
  <ul class="list sheets-out">
    for id, handout in @sheets key id {
      <li>
        <div>
          <b>{handout.assignment.counter}</b>" "
          <small>
            "{shelf_range(handout.assignment)} · {lines(stocktake.lines_on(id))} · sheet {handout.number}"
          </small>
        </div>
        <span class="row">
          <button
            class="small"
            aria-label="Download again: {sheet_name(handout)}"
            on.click={download(id)}
          >
            "Download again"
          </button>
          <button
            class="small"
            aria-label="Take back: {sheet_name(handout)}"
            on.click={take_back(id, handout)}
          >
            "Take back"
          </button>
        </span>
      </li>
    }
  </ul>
}

fn download(id: SheetId) { download_blank(team_sheets.blank_sheet(id) else return) }

action take_back(id: SheetId, handout: Handout) {
  skip if running

  is_sure = await dialog.confirm(
    "Take back {sheet_name(handout)}?",
    detail: "Its lines will be free and uncounted, and nothing that was counted on it can be brought in.",
    accept: "Take it back",
    is_destructive: true,
  )
  if is_sure { team_sheets.take_back(id) }
}
