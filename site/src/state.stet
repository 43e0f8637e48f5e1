// The count that's under way, which is saved in the browser and shared by its tabs.
import json { Json }
import storage
import widgets/toasts
import ./drafts
import ./practice
import ./reading/kept_marks { MarkedText }
import ./reading/movement_log { LikelyReturn, MovementLog }
import ./rules/blank_sheet { BlankSheet }
import ./rules/cell { Cell, Retyping, Typed }
import ./rules/handout { Assignment, FilledSheet, Preview, SheetId }
import ./rules/item { Place }
import ./rules/mixups { Split }
import ./rules/movement { Movement }
import ./rules/report { Report }
import ./rules/stocktake { Checked, Refusal, Stocktake }
import ./rules/tally { Tally }
import ./rules/twins { unlisted_shelves }

// A browser has a lead's `stocktake` or a counter's `tally`, and never both.
// `count_number` goes up at each discard, so that it tells one count from the next.
pub data Saved is Json {
  stocktake: Stocktake? = none,
  splits: List<Split> = [],
  is_practice: Bool = false,
  count_number: Int = 0,
  tally: Tally? = none,
}

// A count is hours of work, so it's kept in the area that outlasts a crash.
live saved = storage.slot("stocktake", Saved {}, area: :unsent)

// Rows that haven't been added are saved too, since a forgotten shipment would look like a loss.
live saved_log = storage.slot<Text>("pasted-log", "", area: :unsent)

// These go with the rows, since the positive shipments that gave them away may have left the box.
live saved_returns = storage.slot("likely-returns", List<LikelyReturn>(), area: :unsent)

// So do the rows' decimal marks. These are for the box as it was before its last edit.
live saved_marks = storage.slot("decimal-marks", MarkedText {}, area: :unsent)

pub live pasted_log = @saved_log.value
pub live likely_returns = @saved_returns.value
pub live earlier_log = @saved_marks.value
pub live current = @saved.value.stocktake
pub live tally = @saved.value.tally
pub live count_number = @saved.value.count_number
pub live is_practice = @saved.value.is_practice
pub live splits = @saved.value.splits
pub live report = @current?.findings().map(findings => Report(findings, @splits))
pub live is_unreadable = @saved.is_unreadable
pub live cells = @current?.cells() else @tally?.cells() else Map<Place, Cell>()

// The SKU and label of each item that can be found.
pub live labels = @current?.items().map((sku, item) => (sku, item.label()))
  else @tally?.sheet.labels.map((sku, label) => (sku, label))
  else []

pub fn has_line(place: Place) -> Bool {
  @cells.has(place) or @tally?.sheet.other_lines.has(place) == true
}

pub fn begin(stocktake: Stocktake, is_practice: Bool = false) -> ignorable Bool {
  begin_work(Saved { stocktake, is_practice })
}

pub fn open_sheet(sheet: BlankSheet) -> Bool { begin_work(Saved { tally: Tally(sheet) }) }

// If another tab has just begun a count or a sheet, that one is kept, and this returns false.
fn begin_work(work: Saved) -> Bool {
  has_begun = @saved.change(it => {
    if it.stocktake is not none or it.tally is not none { return false }
    it = Saved { ..work, count_number: it.count_number }
    true
  })

  // A count that couldn't be read was never discarded, so it may have left drafts.
  if has_begun { drafts.drop_all() }
  has_begun
}

pub fn discard(number: Int) {
  if not is_still_current(number) { return }
  @saved.set(Saved { count_number: number + 1 })
  set_pasted_log("")
  drafts.drop_all()
}

// Another tab can replace a count while this one is asking about it, or is frozen. If one has, this
// says so and returns false.
fn is_still_current(number: Int) -> Bool {
  @saved.read_again()
  if number == @count_number { return true }
  toasts.show("That count was discarded in another tab, so nothing has been changed.", kind: :error)
  false
}

pub fn save_entry(place: Place, typed: Typed, answer: Retyping?) -> Bool {
  change_cell(it => it.enter(place, typed, answer), it => it.enter(place, typed, answer))
}

pub fn remove_count(place: Place) -> Bool {
  change_cell(it => it.set_count(place, none), it => it.set_count(place, none))
}

pub fn set_time(place: Place, at: Moment) {
  change_cell(it => it.set_time(place, at), it => it.set_time(place, at))
}

pub fn add_found(place: Place) -> Bool {
  change_cell(
    it => it.add_found(place, it.items().get(place.sku) else fail Refusal.no_such_item),
    it => it.add_found(place),
  )
}

pub fn remove_found(place: Place) {
  change_cell(it => it.remove_found(place), it => it.remove_found(place))
}

// Emptying the box ends a paste.
pub fn set_pasted_log(text: Str) {
  @saved_log.set(text)
  if text.is_blank() {
    @saved_returns.set([])
    @saved_marks.set(MarkedText {})
  }
}

pub fn keep_marks(marked: MarkedText) { @saved_marks.set(marked) }

pub fn keep_leftover(log: MovementLog) {
  @saved_returns.set(log.returns)
  keep_marks(log.leftover)
  @saved_log.set(log.leftover.text)
}

// Adds them all, or else none. Their recorded twins have to be among those that are `listed`.
pub fn add_movements(movements: [(Place, Movement)], listed: [(Place, Movement)]) -> Bool {
  change(it => {
    twins = unlisted_shelves(it.lines, listed)
    for (place, movement) in movements {
      if twins.has((place.sku, movement)) { fail Refusal.has_twin }
      it.add_movement(place, movement)
    }
  }) is not none
}

pub fn remove_movement(place: Place, movement: Movement) -> Bool {
  change(it => it.remove_movement(place, movement)) is not none
}

// Returns the lines that were left out for fresh eyes, or none if the sheet was refused.
pub fn hand_out(id: SheetId, assignment: Assignment) -> List<Place>? {
  if not is_still_current(@count_number) { return none }
  drafts.read_again()
  unsaved = Set.of(drafts.all.keys())
  change(it => it.hand_out(id, assignment, unsaved))
}

// Says why, and returns none, if counting this sheet would be wasted work.
pub fn blank_sheet(id: SheetId) -> BlankSheet? {
  if not is_still_current(@count_number) { return none }
  if @saved.has_failed {
    toasts.show(
      "The sheet can’t be downloaded until this browser can save the count.",
      kind: :error,
    )
    return none
  }

  BlankSheet(try @current, id) catch refusal {
    toasts.show(refusal.reason, kind: :error)
    none
  }
}

pub fn take_back(id: SheetId) {
  if not is_still_current(@count_number) { return }
  drafts.drop_hidden()
  change(it => it.take_back(id))
}

// Another tab may have handed out a sheet, or ended one, without this one hearing.
pub fn read_again() { @saved.read_again() }

// It only does what the lead has `seen` in the preview, so that no count is dropped in silence.
pub fn bring_in(file: FilledSheet, now: Moment, seen: Preview) -> Bool {
  if not is_still_current(@count_number) { return false }
  drafts.drop_hidden()
  change(it => {
    if it.preview(file, now) != seen { fail Refusal.out_of_date }
    it.bring_in(file, now)
  }) is not none
}

// Locks the counter's sheet, and returns it.
pub fn hand_in(number: Int) -> Tally? {
  if not is_still_current(number) { return none }

  // Another tab may have begun an entry since this one asked.
  drafts.read_again()
  if not drafts.all.is_empty() {
    toasts.show("The sheet wasn’t handed in, since an entry hasn’t been saved.", kind: :error)
    return none
  }

  @saved.change(it => {
    if edit it.tally is some(sheet) { sheet.hand_in() }
    copy it.tally
  })
}

pub fn send_back() -> Int? { change(it => it.send_back()) }

pub fn check() -> Checked? {
  if not is_still_current(@count_number) { return none }

  // Another tab may have begun a recount without this one hearing.
  drafts.read_again()
  unsaved = Set.of(drafts.all.keys())
  change(it => it.check(unsaved))
}

pub fn close(number: Int) {
  if not is_still_current(number) { return }

  // Another tab may have pasted rows, or begun an entry, since this one asked whether to close.
  @saved_log.read_again()
  drafts.read_again()
  if not @pasted_log.is_blank() {
    toasts.show("The count is still open, since more rows have been pasted.", kind: :error)
  } else if not drafts.all.is_empty() {
    toasts.show("The count is still open, since an entry hasn’t been saved.", kind: :error)
  } else {
    change(it => it.close())
  }
}

pub fn add_split(split: Split) {
  if not is_still_current(@count_number) { return }
  @saved.change(it => if not it.splits.has(split) { it.splits.push(split) })
}

pub fn forget_splits() {
  if is_still_current(@count_number) { @saved.change(it => it.splits.clear()) }
}

pub fn count_the_rest() {
  now = Clock.now()
  change(it => practice.count_the_rest(edit it, now))
}

fn change<R: Owned>(make: pure fn(edit Stocktake) -> R fails Refusal) -> ignorable R? {
  change_saved(it => {
    if edit it.stocktake is some(stocktake) { make(edit stocktake) } else { fail Refusal.closed }
  })
}

// Changes the count or the sheet, whichever this browser has.
fn change_cell(
  in_count: pure fn(edit Stocktake) fails Refusal,
  in_sheet: pure fn(edit Tally) fails Refusal,
) -> ignorable Bool {
  change_saved(it => {
    if edit it.stocktake is some(stocktake) {
      in_count(edit stocktake)
    } else if edit it.tally is some(sheet) {
      in_sheet(edit sheet)
    } else {
      fail Refusal.closed
    }
  }) is not none
}

// Changes the newest saved work, which another tab may have closed or discarded. If the change is
// refused, this says why and returns none.
fn change_saved<R: Owned>(make: pure fn(edit Saved) -> R fails Refusal) -> ignorable R? {
  if not is_still_current(@count_number) { return none }
  @saved.change(it => some(make(edit it))) catch refusal {
    toasts.show(refusal.reason, kind: :error)
    none
  }
}
