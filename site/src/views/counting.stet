// The screens for a count that's open, and for a counter's sheet.
import icons { Icon }
import locale
import widgets/tabs
import ../rules/stocktake { Stocktake }
import ../rules/tally { Tally }
import ../state
import ./finish { Finish }
import ./movements { Movements }
import ./sheet { Sheet, Showing }
import ./team { Team }
import ./wording { shelf_range }

table Step  | label: Str {
  count     | "Count"
  movements | "Movements"
  finish    | "Finish"
  team      | "Team"
}

pub view Counting(stocktake: Stocktake) {
  var step = Step.count
  var showing = Showing.everything

  <main class="stack">
    <header class="title-bar">
      <hgroup>
        <h1>{stocktake.settings.title}</h1>
        <p>
          <Icon name={icons.eye_off}/>
          " The records of {locale.date_time(stocktake.settings.records_at)} are hidden."
        </p>
      </hgroup>
      <Progress/>
    </header>
    <tabs.Tabs
      id="steps"
      class="steps with-team screen-only"
      aria-label="Steps"
      items={Step.all}
      selected={@step}
      on.select={@step = value}
    >
      view label(step) { {step.label} }
    </tabs.Tabs>
    <tabs.Panel id="steps">
      match @step {
        :count => <Sheet
          cells={state.cells}
          records_at={stocktake.settings.records_at}
          showing={edit @showing}
        />
        :movements => <Movements stocktake={stocktake}/>
        :finish => <Finish
          stocktake={stocktake}
          on.show_lines={(@step, @showing) = (:count, value)}
          on.show_movements={@step = :movements}
          on.show_sheets={@step = :team}
        />
        :team => <Team stocktake={stocktake}/>
      }
    </tabs.Panel>
  </main>
}

pub view CountersSheet(tally: Tally) {
  var showing = Showing.everything
  live assignment = tally.sheet.assignment

  <main class="stack">
    <header class="title-bar">
      <hgroup>
        <h1>"{@assignment.counter}’s sheet"</h1>
        <p>"{tally.sheet.title} · {shelf_range(@assignment)} · sheet {tally.sheet.number}"</p>
      </hgroup>
      <Progress/>
    </header>
    <Sheet cells={state.cells} records_at={tally.sheet.records_at} showing={edit @showing}/>
  </main>
}

view Progress() {
  live counted = state.cells.count((_, cell) => cell.count is not none)

  <label class="count-progress">
    <span><b>"{@counted} of {state.cells.size}"</b>" counted"</span>
    <progress max={state.cells.size} value={@counted}></progress>
  </label>
}
