// The lead's last step, which checks for recounts and closes the count.
import icons { Icon }
import locale
import widgets/dialog
import widgets/toasts
import ../rules/stocktake { Stocktake }
import ../state/closing
import ../state/drafts
import ../state/paste_box
import ../state/work
import ./checklist { Check, Checklist, UnsavedCheck }
import ./sheet { Showing }
import ./wording { lines }

pub view Finish(stocktake: Stocktake, on.show_lines: Showing, on.show_movements, on.show_sheets) {
  live is_blocked = not drafts.all.is_empty() or not paste_box.text.is_blank()
  live uncounted = stocktake.lines.count((_, line) => line.count is none)
  live waiting = stocktake.lines.count((_, line) => line.is_recount() and line.count is none)
  live movements = stocktake.lines.map((_, line) => line.movements.size).sum()
  live sheets_out = stocktake.sheets_out().size
  live tolerance = stocktake.settings.tolerance

  fn show_recounts(sent: Int) {
    toasts.show("{lines(sent)} came back for a recount.", kind: :warning)
    on.show_lines(:recounts)
  }

  fn check() {
    checked = closing.check() else return
    if checked.sent_back > 0 {
      show_recounts(checked.sent_back)
    } else {
      toasts.show("No more lines need a recount.", kind: :success)
    }

    if checked.put_back > 0 {
      counts = checked.put_back.with_noun("count was", "counts were")
      toasts.show("{counts} put back.", kind: :success)
    }
  }

  action close() {
    skip if running

    number = work.count_number

    // This puts nothing back, so that a cell that was seen to be empty is never written off.
    sent = closing.send_back() else return
    if sent > 0 {
      show_recounts(sent)
      return
    }

    warning = closing_warning(@uncounted, @movements)
    if await dialog.confirm("Close the count?", detail: warning, accept: "Close and reveal") {
      closing.close(number)
    }
  }

  <Checklist>
    view checks() {
      <UnsavedCheck on.click={on.show_lines(:uncounted)}/>
      if @sheets_out > 0 {
        <Check
          is_done={false}
          title="{@sheets_out.with_noun("sheet is", "sheets are")} out"
          button="Show the sheets"
          on.click={on.show_sheets()}
        >
          "The count can’t close until each is brought in or taken back."
        </Check>
      }
      if @uncounted == 0 {
        <Check is_done={true} title="Every line is counted">
          "Counts can be corrected until you close."
        </Check>
      } else {
        <Check
          is_done={false}
          title="{lines(@uncounted)} uncounted"
          button="Count them"
          on.click={on.show_lines(:uncounted)}
        >
          "You can close without them. Their items then aren’t written off, or on, at any shelf."
        </Check>
      }
      if paste_box.text.is_blank() {
        <Check
          is_done={@movements > 0}
          title="{@movements.with_noun("movement", "movements")} added"
          button="Paste some"
          on.click={on.show_movements()}
        >
          "Add every receipt and shipment first, or goods that moved will look like differences."
        </Check>
      } else {
        <Check
          is_done={false}
          title="Some pasted rows haven’t been added"
          button="Show the rows"
          on.click={on.show_movements()}
        >
          "Add them, or clear the box, before you go on."
        </Check>
      }
      if @waiting > 0 {
        <Check
          is_done={false}
          title="{lines(@waiting)} to recount"
          button="Recount them"
          on.click={on.show_lines(:recounts)}
        >
          "A recount that’s left empty is uncounted, and the earlier counts aren’t used."
        </Check>
      }
    }
    <p class="muted">
      "A line comes back if it’s out by over {@tolerance.percent}%, or by over "
      "{locale.money(@tolerance.value, stocktake.settings.currency, decimals: 0)}. "
      "You aren’t told by how much, or which way. "
      "A recount that’s still out comes back once more, unless it agrees with the first count."
    </p>
    <p class="muted">
      "“Check for recounts” also puts a count back in its empty cell if the movements have since explained it, unless its line is out on a sheet."
    </p>
    <div class="row">
      <button disabled={@is_blocked} on.click={check()}>
        <Icon name={icons.repeat}/>"Check for recounts"
      </button>
      <button class="primary" disabled={@is_blocked or @sheets_out > 0} on.click={close()}>
        <Icon name={icons.eye}/>"Close the count"
      </button>
    </div>
  </Checklist>
}

fn closing_warning(uncounted: Int, movements: Int) -> Text {
  var warning =
    "This reveals the expected quantities, so no count or movement can be changed afterward."
  if uncounted > 0 { warning.add(" {lines(uncounted)} will stay uncounted.") }
  if movements == 0 { warning.add(" No receipts or shipments have been added.") }
  warning
}
