// A blind stock count. The rules are in rules/, and the readers of pasted text are in reading/.
import icons { Icon }
import site
import widgets/dialog
import widgets/toasts
import ./rules/stocktake { Stocktake }
import ./state
import ./views/closed { Closed }
import ./views/counting { Counting, CountersSheet }
import ./views/setup { Setup }

const config = site.Config { base: "./" }

// None of these can be undone.
claim before state.close(_) { dialog.confirm returned true }
claim before state.discard(_) { dialog.confirm returned true }
claim before state.hand_in(_) { dialog.confirm returned true }
claim before state.take_back(_) { dialog.confirm returned true }

// No view can peek at the records by closing or checking a copy of the count.
claim never uses Stocktake.close except [state.close]
claim never uses Stocktake.send_back except [state.send_back, state.check]
claim never uses Stocktake.check except [state.check]

view Page() {
  <div class="app">
    <header class="masthead">
      <span class="brand"><Icon name={icons.clipboard_list}/>"Blind Stock Count"</span>
      if state.current is not none {
        <button class="small" on.click={ask_to_discard()}>"New count"</button>
      } else if state.tally is not none {
        <button class="small" on.click={ask_to_discard_sheet()}>"New sheet"</button>
      }
    </header>
    match state.current {
      none if state.tally is some(tally) => <CountersSheet key={state.count_number} tally={tally}/>
      none => <Setup/>
      some(stocktake) if state.report is some(report) => <Closed
        report={report}
        settings={stocktake.settings}
      />
      some(stocktake) => <Counting key={state.count_number} stocktake={stocktake}/>
    }
    <dialog.ConfirmDialog/>
    <toasts.ToastList/>
  </div>
}

action ask_to_discard() {
  skip if running

  number = state.count_number
  var warning =
    "This browser keeps one count at a time. Its entries, movements and report will be erased."
  if state.current?.sheets_out().is_empty() == false {
    warning.add(" The sheets that are out can’t be brought in afterward.")
  }

  is_sure = await dialog.confirm(
    "Discard this count?",
    detail: warning,
    accept: "Discard it",
    is_destructive: true,
  )
  if is_sure { state.discard(number) }
}

action ask_to_discard_sheet() {
  skip if running

  number = state.count_number
  risk = if state.tally?.is_handed_in == true {
    "Make sure that the lead has its file."
  } else {
    "It hasn’t been handed in."
  }

  is_sure = await dialog.confirm(
    "Discard this sheet?",
    detail: "This browser keeps one sheet at a time, so its entries will be erased. {risk}",
    accept: "Discard it",
    is_destructive: true,
  )
  if is_sure { state.discard(number) }
}
