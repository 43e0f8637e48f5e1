// The screens for a count that's open, and for a counter's sheet.
import icons { Icon }
import locale
import widgets/tabs
import ../rules/stocktake { Stocktake }
import ../rules/tally { Tally }
import ../sheet_file { download_filled }
import ../state/work
import ./finish { Finish }
import ./hand_in { HandIn }
import ./movements { Movements }
import ./sheet { Sheet, Showing }
import ./team { Team }
import ./wording { shelf_range }

table Step  | label: Str {
  count     | "Count"
  movements | "Movements"
  finish    | "Finish"
  team      | "Team"
}

pub view Counting(stocktake: Stocktake) {
  var step = Step.count
  var showing = Showing.everything

  <main class="stack">
    <header class="title-bar">
      <hgroup>
        <h1>{stocktake.settings.title}</h1>
        <p>
          <Icon name={icons.eye_off}/>
          " The records of {locale.date_time(stocktake.settings.records_at)} are hidden."
        </p>
      </hgroup>
      <Progress/>
    </header>
    <tabs.Tabs
      id="steps"
      class="steps with-team screen-only"
      aria-label="Steps"
      items={Step.all}
      selected={@step}
      on.select={@step = value}
    >
      view label(step) { {step.label} }
    </tabs.Tabs>
    <tabs.Panel id="steps">
      match @step {
        :count => <Sheet
          cells={work.cells}
          records_at={stocktake.settings.records_at}
          showing={edit @showing}
        />
        :movements => <Movements stocktake={stocktake}/>
        :finish => <Finish
          stocktake={stocktake}
          on.show_lines={(@step, @showing) = (:count, value)}
          on.show_movements={@step = :movements}
          on.show_sheets={@step = :team}
        />
        :team => <Team stocktake={stocktake}/>
      }
    </tabs.Panel>
  </main>
}

table CountersStep | label: Str {
  count            | "Count"
  hand_in          | "Hand in"
}

pub view CountersSheet(tally: Tally) {
  var step = CountersStep.count
  var showing = Showing.everything
  live assignment = tally.sheet.assignment

  <main class="stack">
    <header class="title-bar">
      <hgroup>
        <h1>"{@assignment.counter}’s sheet"</h1>
        <p>"{tally.sheet.title} · {shelf_range(@assignment)} · sheet {tally.sheet.number}"</p>
      </hgroup>
      <Progress/>
    </header>
    if tally.is_handed_in {
      <div class="alert success handed-in screen-only" role="status">
        <p>"This sheet is handed in and locked. Send its file to the lead."</p>
        <button class="small" on.click={download_filled(tally)}>"Download again"</button>
      </div>
      <Sheet cells={work.cells} records_at={tally.sheet.records_at} showing={edit @showing}/>
    } else {
      <tabs.Tabs
        id="steps"
        class="steps screen-only"
        aria-label="Steps"
        items={CountersStep.all}
        selected={@step}
        on.select={@step = value}
      >
        view label(step) { {step.label} }
      </tabs.Tabs>
      <tabs.Panel id="steps">
        match @step {
          :count => <Sheet
            cells={work.cells}
            records_at={tally.sheet.records_at}
            showing={edit @showing}
          />
          :hand_in => <HandIn on.show_lines={(@step, @showing) = (:count, value)}/>
        }
      </tabs.Panel>
    }
  </main>
}

view Progress() {
  live counted = work.cells.count((_, cell) => cell.count is not none)

  <label class="count-progress">
    <span><b>"{@counted} of {work.cells.size}"</b>" counted"</span>
    <progress max={work.cells.size} value={@counted}></progress>
  </label>
}
