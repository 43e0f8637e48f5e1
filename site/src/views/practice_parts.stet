// What the practice stockroom adds to the page.
import icons { Icon }
import ../practice
import ../rules/cell { Cell }
import ../rules/item { Place }
import ../state/paste_box
import ../state/practice_count

pub view PracticeButton() {
  <div class="row">
    <button class="primary start" on.click={practice_count.start()}>
      "Try the practice stockroom"<Icon name={icons.arrow_right}/>
    </button>
    <small class="muted">"It takes about two minutes."</small>
  </div>
}

pub view PracticeTip() {
  <div class="tip screen-only">
    <p>
      <b>"Practice. "</b>"Count the boxes and loose units that are drawn in each row. "
      if paste_box.text.is_blank() {
        "Then go to Finish."
      } else {
        "Then add the log that’s waiting under Movements."
      }
    </p>
    <button class="small" on.click={practice_count.count_the_rest()}>
      "Count the rest for me"
    </button>
  </div>
}

// A counted line's shelf is drawn as its counter saw it.
pub view ShelfPicture(place: Place, cell: Cell, records_at: Moment) {
  live delay = cell.count.map(count => count.at - records_at)
  live goods =
    practice.cases_and_loose(practice.on_shelf(place, delay: @delay), cell.label.case_size)

  <span
    class="shelf"
    role="img"
    aria-label="{@goods.0.with_noun("case", "cases")} and {@goods.1} loose"
  >
    for _ in 0..@goods.0 { <span class="case"></span> }
    for _ in 0..@goods.1 { <span class="loose"></span> }
  </span>
}
