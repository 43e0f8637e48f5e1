// The first screen, where a count is set up from a stock list.
import icons { Icon }
import uploads
import ../language
import ../reading/stock_list { StockList, read_stock_list }
import ../rules/stocktake { Settings, Stocktake }
import ../rules/tolerance { Percent, Tolerance, WholeAmount, usual_tolerance }
import ../state/lifecycle
import ../state/work
import ./open_sheet { OpenSheet }
import ./practice_parts { PracticeButton }

const currencies: List<Text> = [
  "USD", "EUR", "GBP", "CAD", "AUD", "NZD", "CHF", "INR", "JPY", "ZAR",
]

const max_problems_shown = 5
const example_list = """
  Shelf, SKU, Item, Case size, Unit cost, Expected
  A1, 1001, Oat milk 1L, 12, 1.85, 48
  A2, 1040, Green tea, 6, 3.20, 30
  """

pub view Setup() {
  <main class="setup">
    <Introduction/>
    <SetupForm/>
  </main>
}

view Introduction() {
  <section class="introduction">
    <h1>"Count what’s there, " <em>"not what should be."</em></h1>
    <ul>
      <li>
        <Icon name={icons.eye_off}/>
        <p>
          <b>"Count blind. "</b>
          "Walk the shelves and type “3 cases plus 4”. What the records expect stays hidden until you close the count."
        </p>
      </li>
      <li>
        <Icon name={icons.truck}/>
        <p>
          <b>"Keep the doors open. "</b>
          "Paste the day’s receipts and shipments, and each is placed before or after its shelf’s count."
        </p>
      </li>
      <li>
        <Icon name={icons.shuffle}/>
        <p>
          <b>"Write off only what’s lost. "</b>
          "Large differences come back for a recount, and wrong shelves and lookalikes are paired up."
        </p>
      </li>
    </ul>
    <PracticeButton/>
    <OpenSheet/>
  </section>
}

view SetupForm() {
  var title = ""
  var text = ""
  var records_at: Moment? = none
  var currency = "USD"
  var percent: Percent? = usual_tolerance.percent
  var worth: WholeAmount? = usual_tolerance.value
  var is_in_future = false
  var cost_column: Int? = none
  live list = read_stock_list(@text, language.notation.decimal_mark, chosen_cost: @cost_column)
  live headings = @list.headings
  live is_ready = not @list.records.is_empty() and @list.problems.is_empty()

  task forget_cost_column {
    restart on @headings

    @cost_column = none
  }

  fn start() {
    now = Clock.now()
    taken_at = @records_at else now.round_down(1m)
    @is_in_future = taken_at > now
    if @is_in_future or not @is_ready { return }
    settings = Settings {
      title: if @title.is_blank() { "Stock count" } else { @title.trim() },
      records_at: taken_at,
      currency: @currency,
      tolerance: Tolerance { percent: @percent else return, value: @worth else return },
    }

    lifecycle.begin_count(Stocktake(settings, @list.records))
  }

  <form class="card" on.submit={start()}>
    <h2>"Set up a count"</h2>
    if work.is_unreadable {
      <p class="alert warning">"This browser had a saved count, but it couldn’t be read."</p>
    }
    <ListField text={edit @text}/>
    if @list.cost is some(:waiting(choices) | :chosen(_, choices)) {
      <CostQuestion list={@list} choices={choices} chosen={edit @cost_column}/>
    }
    <ListSummary list={@list}/>
    if not @headings.is_empty() { <Headings list={@list}/> }
    <div class="fields">
      <label>"Name" <input placeholder="Stock count" value={edit @title}/></label>
      <label>
        "Records taken at"
        <input
          type="datetime-local"
          aria-label="Records taken at"
          value={edit @records_at}
          on.input={@is_in_future = false}
        />
        <small>"Leave it blank if they’re current."</small>
      </label>
    </div>
    if @is_in_future {
      <p class="alert danger" role="alert">"The records can’t be from the future."</p>
    }
    <div class="fields">
      <label>
        "Recount if out by over (%)" <input required inputmode="numeric" value={edit @percent}/>
      </label>
      <label>"Or by a value over" <input required inputmode="decimal" value={edit @worth}/></label>
      <label>
        "Currency"
        <select value={edit @currency}>
          for code in currencies { <option value={code}>{code}</option> }
        </select>
      </label>
    </div>
    <footer>
      <small class="muted">"Nothing leaves this browser."</small>
      <button class="primary" disabled={not @is_ready}>"Start the blind count"</button>
    </footer>
  </form>
}

// A file's text is never drawn, so whoever loads one can still count blind.
view ListField(edit text: Text) {
  var file_name: Text? = none
  var is_not_text = false

  action load(file: File) {
    restart if running

    contents = await Files.read_text(file)
    @is_not_text = contents is none
    @text = contents else return
    @file_name = Files.name(file)
  }

  <uploads.DropZone class="stack list-field" on.files={for file in value { load(file) }}>
    if @file_name is some(name) {
      <p class="loaded-file">
        <Icon name={icons.file_lock}/>
        <b>{name}</b>
        <button type="button" class="small" on.click={(@text, @file_name) = ("", none)}>
          "Remove the file"
        </button>
      </p>
    } else {
      <label>
        "Paste your stock list"
        <textarea
          class="paste"
          spellcheck="false"
          wrap="off"
          autocomplete="off"
          placeholder={example_list}
          value={edit @text}
        ></textarea>
      </label>
      <div class="row">
        <uploads.FileButton
          class="small"
          accept=".csv,.tsv,.txt"
          multiple={false}
          on.files={for file in value { load(file) }}
        >
          <Icon name={icons.file_up}/>"Choose a CSV file"
        </uploads.FileButton>
        <small class="muted">"A file is read without being shown."</small>
      </div>
    }
    if @is_not_text {
      <p class="alert danger" role="alert">
        "That file couldn’t be read. Save it as “CSV UTF-8”, and try again."
      </p>
    }
  </uploads.DropZone>
}

view ListSummary(list: StockList) {
  if not list.problems.is_empty() {
    <div class="alert danger" role="alert">
      <ul class="problems">
        for problem in list.problems[..min(list.problems.size, max_problems_shown)] {
          <li>{problem}</li>
        }
        if list.problems.size > max_problems_shown {
          <li>"And {list.problems.size - max_problems_shown} more."</li>
        }
      </ul>
    </div>
  } else if not list.records.is_empty() {
    shelves = Set.of(list.records.map(record => record.place.shelf)).size
    <p class="alert success" role="status">
      "Read {list.records.size.with_noun("line", "lines")} on {shelves.with_noun("shelf", "shelves")}."
    </p>
  }
}

view CostQuestion(list: StockList, choices: [Int], edit chosen: Int?) {
  <fieldset class="cost-question">
    <legend>"Which column is the unit cost?"</legend>
    for column in choices {
      <label>
        <input
          type="radio"
          name="cost-column"
          checked={@chosen == column}
          on.change={@chosen = column}
        />
        "{list.headings[column]}{position(list, column)}"
      </label>
    }
  </fieldset>
}

view Headings(list: StockList) {
  live ignored = list.ignored().map(column => quoted(list, column))

  <div class="headings muted">
    <ul aria-label="Columns that are read">
      for taken in list.taken key taken.name {
        <li><b>{taken.name}</b>" from {quoted(list, taken.column)}"</li>
      }
    </ul>
    <p>
      if @ignored.is_empty() { "No heading is ignored." } else { "Ignored: {@ignored.join(", ")}" }
    </p>
  </div>
}

fn quoted(list: StockList, column: Int) -> Text {
  "“{list.headings[column]}”{position(list, column)}"
}

// This tells apart two columns that have one heading.
fn position(list: StockList, column: Int) -> Text {
  is_repeated = list.headings.count(heading => heading == list.headings[column]) > 1
  if is_repeated { " (column {column + 1})" } else { "" }
}
