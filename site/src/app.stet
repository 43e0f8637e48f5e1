// A blind stock count. The rules are in rules/, and the readers of pasted text are in reading/.
import icons { Icon }
import site
import widgets/dialog
import widgets/toasts
import ./rules/stocktake { Stocktake }
import ./rules/tally { Tally }
import ./state/closing
import ./state/lifecycle
import ./state/team_sheets
import ./state/work
import ./views/closed { Closed }
import ./views/counting { Counting, CountersSheet }
import ./views/setup { Setup }

const config = site.Config { base: "./" }

// None of these can be undone.
claim before closing.close(_) { dialog.confirm returned true }
claim before lifecycle.discard(_) { dialog.confirm returned true }
claim before team_sheets.hand_in(_) { dialog.confirm returned true }
claim before team_sheets.take_back(_) { dialog.confirm returned true }

// Nothing goes around those steps.
claim never uses work.erase except [lifecycle.discard]
claim never uses Tally.hand_in except [team_sheets.hand_in]
claim never uses Stocktake.take_back except [team_sheets.take_back]

// No step changes the saved work without first making sure that it hasn't been discarded.
claim before work.change(_) { work.is_still_current returned true }
claim before work.erase() { work.is_still_current returned true }

// No view can peek at the records by closing or checking a copy of the count.
claim never uses Stocktake.close except [closing.close]
claim never uses Stocktake.send_back except [closing.send_back, closing.check]
claim never uses Stocktake.check except [closing.check]

view Page() {
  <div class="app">
    <header class="masthead">
      <span class="brand"><Icon name={icons.clipboard_list}/>"Blind Stock Count"</span>
      if work.current is not none {
        <button class="small" on.click={ask_to_discard()}>"New count"</button>
      } else if work.tally is not none {
        <button class="small" on.click={ask_to_discard_sheet()}>"New sheet"</button>
      }
    </header>
    match work.current {
      none if work.tally is some(tally) => <CountersSheet key={work.count_number} tally={tally}/>
      none => <Setup/>
      some(stocktake) if work.report is some(report) => <Closed
        report={report}
        settings={stocktake.settings}
      />
      some(stocktake) => <Counting key={work.count_number} stocktake={stocktake}/>
    }
    <dialog.ConfirmDialog/>
    <toasts.ToastList/>
  </div>
}

action ask_to_discard() {
  skip if running

  number = work.count_number
  var warning =
    "This browser keeps one count at a time. Its entries, movements and report will be erased."
  if work.current?.sheets_out().is_empty() == false {
    warning.add(" The sheets that are out can’t be brought in afterward.")
  }

  is_sure = await dialog.confirm(
    "Discard this count?",
    detail: warning,
    accept: "Discard it",
    is_destructive: true,
  )
  if is_sure { lifecycle.discard(number) }
}

action ask_to_discard_sheet() {
  skip if running

  number = work.count_number
  risk = if work.tally?.is_handed_in == true {
    "Make sure that the lead has its file."
  } else {
    "It hasn’t been handed in."
  }

  is_sure = await dialog.confirm(
    "Discard this sheet?",
    detail: "This browser keeps one sheet at a time, so its entries will be erased. {risk}",
    accept: "Discard it",
    is_destructive: true,
  )
  if is_sure { lifecycle.discard(number) }
}
