// The box that receipts and shipments are pasted into, with a preview of each row.
import locale
import time { Date }
import widgets/toasts
import ../language
import ../reading/movement_log { JudgedRow, MovementLog, Verdict, read_log }
import ../reading/movement_row { Context }
import ../rules/movement { Direction }
import ../rules/stocktake { Settings, Stocktake }
import ../state/entries
import ../state/paste_box
import ./wording { signed, time_text }

const example_log = """
  Reference, Time, Type, SKU, Quantity, Shelf
  PO-118, 10:05, receipt, 1001, 2 cases, A1
  SO-774, 10:40, shipment, 1040, 6
  """

pub view MovementPaste(stocktake: Stocktake) {
  var now = Clock.now()
  var chosen_day: Date? = none
  var direction: Direction? = none
  live first_day = locale.local_date(stocktake.settings.records_at)
  live is_first_day = locale.local_date(@now) == @first_day
  live context = Context {
    now: @now,
    day: if @is_first_day { @first_day } else { @chosen_day },
    notation: language.notation,
    direction: @direction,
  }

  task keep_time {
    restart on paste_box.text

    loop {
      @now = Clock.now()
      await sleep(30s)
    }
  }

  // The choices were about this paste, and could be wrong for the next.
  fn clear() {
    paste_box.clear()
    (@chosen_day, @direction) = (none, none)
  }

  fn add(log: MovementLog) {
    movements = log.new_movements()
    if not entries.add_movements(movements, log.listed) { return }
    if log.leftover.text().is_empty() { clear() } else { paste_box.keep_leftover(log.leftover) }
    toasts.show("Added {movements.size.with_noun("movement", "movements")}.", kind: :success)
  }

  <section class="card stack">
    <label>
      "Paste receipts and shipments"
      <textarea
        class="paste"
        aria-label="Paste receipts and shipments"
        spellcheck="false"
        wrap="off"
        placeholder={example_log}
        value={paste_box.text}
        on.input={paste_box.retype(value)}
      ></textarea>
      <small>
        "It’s safe to paste the same log twice. A shelf is needed only if the item has several."
      </small>
    </label>
    <div class="assumptions">
      <label>
        "Rows with no type or sign are"
        <select value={edit @direction}>
          <option value="">"Not added"</option>
          for choice in Direction.all { <option value={choice.name}>"{choice.label}s"</option> }
        </select>
      </label>
      if not @is_first_day {
        <label>"Rows with no date are from" <input type="date" value={edit @chosen_day}/></label>
      }
    </div>
    match paste_box.contents {
      :unreadable(reason) => <p class="alert danger" role="alert">{reason}</p>
      :log(pasted) => if not paste_box.text.is_blank() {
        log = read_log(pasted, stocktake.lines, @context)
        count = log.new_movements().size
        <div class="row">
          <button class="primary" disabled={count == 0} on.click={add(log)}>
            "Add {count.with_noun("movement", "movements")}"
          </button>
          <button on.click={clear()}>"Clear the box"</button>
        </div>
        <ul class="preview" aria-label="Preview" tabindex="0">
          for it in log.rows.sorted_by(it => rank(it.verdict, stocktake.settings)) key it.number {
            <PreviewRow judged={it} settings={stocktake.settings}/>
          }
        </ul>
      }
    }
  </section>
}

// The rows that need a look come first, since a long preview scrolls.
fn rank(verdict: Verdict, settings: Settings) -> Int {
  match verdict {
    :refused(_) => 0
    :new(_, movement) if movement.at < settings.records_at => 1
    else => 2
  }
}

const too_early = "It’s from before the records, and won’t be applied."

view PreviewRow(judged: JudgedRow, settings: Settings) {
  <li>
    match judged.verdict {
      :new(place, movement) => {
        is_early = movement.at < settings.records_at
        if is_early {
          <span class="badge warning">"Too early"</span>
        } else {
          <span class="badge success">"New"</span>
        }
        " {movement.reference}: {signed(movement.change())} of {place.sku} at {place.shelf}, {time_text(movement.at, settings.records_at)}"
        if is_early { ". {too_early}" }
      }
      :already_recorded(movement) => {
        <span class="badge">"Skipped"</span>
        " Row {judged.number} is already recorded."
        if movement.at < settings.records_at { " {too_early}" }
      }
      :refused(reason) => {
        <span class="badge danger">"Row {judged.number}"</span>
        " {reason}"
      }
    }
  </li>
}
