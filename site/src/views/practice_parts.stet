// What the practice stockroom adds to the page.
import icons { Icon }
import locale
import time
import ../practice
import ../rules/cell { Cell }
import ../rules/item { Place }
import ../state

pub view PracticeButton() {
  fn start() {
    stocktake = practice.stockroom(Clock.now())
    if state.begin(stocktake, is_practice: true) {
      state.set_pasted_log(log_text(stocktake.settings.records_at))
    }
  }

  <div class="row">
    <button class="primary start" on.click={start()}>
      "Try the practice stockroom"<Icon name={icons.arrow_right}/>
    </button>
    <small class="muted">"It takes about two minutes."</small>
  </div>
}

fn log_text(records_at: Moment) -> Text {
  var text = "Reference,Time,Type,SKU,Quantity\n"
  for (place, movement) in practice.movements(records_at) {
    local = movement.at + (locale.utc_offset(movement.at) else 0s)
    clock = time.time_of_day(local)
    when = "{time.date(local)} {clock.hour.zero_pad(2)}:{clock.minute.zero_pad(2)}"
    text.add("{movement.reference},{when},{movement.direction.name},{place.sku},{movement.units}\n")
  }

  text
}

pub view PracticeTip() {
  <div class="tip screen-only">
    <p>
      <b>"Practice. "</b>"Count the boxes and loose units that are drawn in each row. "
      if state.pasted_log.is_blank() {
        "Then go to Finish."
      } else {
        "Then add the log that’s waiting under Movements."
      }
    </p>
    <button class="small" on.click={state.count_the_rest()}>"Count the rest for me"</button>
  </div>
}

// A counted line's shelf is drawn as its counter saw it.
pub view ShelfPicture(place: Place, cell: Cell, records_at: Moment) {
  live delay = cell.count.map(count => count.at - records_at)
  live goods =
    practice.cases_and_loose(practice.on_shelf(place, delay: @delay), cell.label.case_size)

  <span
    class="shelf"
    role="img"
    aria-label="{@goods.0.with_noun("case", "cases")} and {@goods.1} loose"
  >
    for _ in 0..@goods.0 { <span class="case"></span> }
    for _ in 0..@goods.1 { <span class="loose"></span> }
  </span>
}
