// The screen for a count that's open.
import icons { Icon }
import locale
import widgets/tabs
import ../rules/stocktake { Stocktake }
import ./finish { Finish }
import ./movements { Movements }
import ./sheet { Sheet, Showing }

table Step  | label: Str {
  count     | "Count"
  movements | "Movements"
  finish    | "Finish"
}

pub view Counting(stocktake: Stocktake) {
  var step = Step.count
  var showing = Showing.everything

  <main class="stack">
    <header class="title-bar">
      <hgroup>
        <h1>{stocktake.settings.title}</h1>
        <p>
          <Icon name={icons.eye_off}/>
          " The records of {locale.date_time(stocktake.settings.records_at)} are hidden."
        </p>
      </hgroup>
      <Progress stocktake={stocktake}/>
    </header>
    <tabs.Tabs
      id="steps"
      class="steps screen-only"
      aria-label="Steps"
      items={Step.all}
      selected={@step}
      on.select={@step = value}
    >
      view label(step) { {step.label} }
    </tabs.Tabs>
    <tabs.Panel id="steps">
      match @step {
        :count => <Sheet stocktake={stocktake} showing={edit @showing}/>
        :movements => <Movements stocktake={stocktake}/>
        :finish => <Finish
          stocktake={stocktake}
          on.show_lines={(@step, @showing) = (:count, value)}
          on.show_movements={@step = :movements}
        />
      }
    </tabs.Panel>
  </main>
}

view Progress(stocktake: Stocktake) {
  live counted = stocktake.lines.count((_, line) => line.count is not none)

  <label class="count-progress">
    <span><b>"{@counted} of {stocktake.lines.size}"</b>" counted"</span>
    <progress max={stocktake.lines.size} value={@counted}></progress>
  </label>
}
