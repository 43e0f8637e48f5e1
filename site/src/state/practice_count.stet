// Begins a count of the practice stockroom, and fills one in.
import locale
import time
import ../practice
import ./lifecycle
import ./paste_box
import ./work

pub fn start() {
  stocktake = practice.stockroom(Clock.now())
  if lifecycle.begin_count(stocktake, is_practice: true) {
    paste_box.retype(log_text(stocktake.settings.records_at))
  }
}

fn log_text(records_at: Moment) -> Text {
  var text = "Reference,Time,Type,SKU,Quantity\n"
  for (place, movement) in practice.movements(records_at) {
    local = movement.at + (locale.utc_offset(movement.at) else 0s)
    clock = time.time_of_day(local)
    when = "{time.date(local)} {clock.hour.zero_pad(2)}:{clock.minute.zero_pad(2)}"
    text.add("{movement.reference},{when},{movement.direction.name},{place.sku},{movement.units}\n")
  }

  text
}

pub fn count_the_rest() {
  if not work.is_still_current(work.count_number) { return }
  now = Clock.now()
  work.change_count(it => practice.count_the_rest(edit it, now))
}
