// The count or the counter's sheet that's under way, which is saved in the browser and shared by
// its tabs. The other files in state/ have the steps that change it.
import json { Json }
import storage
import widgets/toasts
import ../rules/cell { Cell }
import ../rules/item { Place }
import ../rules/mixups { Split }
import ../rules/refusal { Refusal }
import ../rules/report { Report }
import ../rules/stocktake { Stocktake }
import ../rules/tally { Tally }

// A browser has a lead's `stocktake` or a counter's `tally`, and never both.
// `count_number` goes up at each discard, so that it tells one count from the next.
pub data Saved is Json {
  stocktake: Stocktake? = none,
  splits: List<Split> = [],
  is_practice: Bool = false,
  count_number: Int = 0,
  tally: Tally? = none,
}

// A count is hours of work, so it's kept in the area that outlasts a crash.
live saved = storage.slot("stocktake", Saved {}, area: :unsent)

pub live current = @saved.value.stocktake
pub live tally = @saved.value.tally
pub live count_number = @saved.value.count_number
pub live is_practice = @saved.value.is_practice
pub live splits = @saved.value.splits
pub live report = @current?.findings().map(findings => Report(findings, @splits))
pub live is_unreadable = @saved.is_unreadable
pub live has_failed_to_save = @saved.has_failed
pub live cells = @current?.cells() else @tally?.cells() else Map<Place, Cell>()

// The SKU and label of each item that can be found.
pub live labels = @current?.items().map((sku, item) => (sku, item.label()))
  else @tally?.sheet.labels.map((sku, label) => (sku, label))
  else []

pub fn has_line(place: Place) -> Bool {
  @cells.has(place) or @tally?.sheet.other_lines.has(place) == true
}

// If another tab has just begun a count or a sheet, that one is kept, and this returns false.
pub fn begin(work: Saved) -> Bool {
  @saved.change(it => {
    if it.stocktake is not none or it.tally is not none { return false }
    it = Saved { ..work, count_number: it.count_number }
    true
  })
}

pub fn erase() { @saved.set(Saved { count_number: @count_number + 1 }) }

// Another tab may have changed the work without this one hearing.
pub fn read_again() { @saved.read_again() }

// Each step calls this once, before it reads or changes anything, since another tab can replace a
// count while this one is asking about it, or is frozen. If one has, this says so and returns
// false. A step that asked a question passes the `number` from before it asked.
pub fn is_still_current(number: Int) -> Bool {
  read_again()
  if number == @count_number { return true }
  toasts.show("That count was discarded in another tab, so nothing has been changed.", kind: :error)
  false
}

// Changes the newest saved work. If the change is refused, this says why and returns none. A claim
// in app.stet holds every caller to asking `is_still_current` first.
pub fn change<R: Owned>(make: pure fn(edit Saved) -> R fails Refusal) -> ignorable R? {
  @saved.change(it => some(make(edit it))) catch refusal {
    toasts.show(refusal.reason, kind: :error)
    none
  }
}

pub fn change_count<R: Owned>(make: pure fn(edit Stocktake) -> R fails Refusal) -> ignorable R? {
  change(it => {
    if edit it.stocktake is some(stocktake) { make(edit stocktake) } else { fail Refusal.closed }
  })
}
