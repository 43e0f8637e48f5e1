// A made-up stockroom, for someone who has no shelves at hand. A colleague has counted most of it.
import ./rules/item { Cost, Item, Place, SomeUnits, Units }
import ./rules/movement { Count, Direction, Movement }
import ./rules/refusal { Refusal }
import ./rules/stocktake { Record, Settings, Stocktake }
import ./rules/tolerance { usual_tolerance }

// `actual` is what the shelf really held as the records were taken. `counted` is how long after
// that the colleague reached it.
table Stock | shelf: Str | sku: Str | title: Str | case_size: SomeUnits? | cost: Cost
    | on_record: Units | actual: Units | counted: Duration? {
  oat      | "A1" | "1001" | "Oat milk 1L"        | 12   | 1.85  | 46  | 40  | none
  soy      | "A1" | "1002" | "Soy milk 1L"        | 12   | 1.60  | 21  | 27  | none
  beans    | "A2" | "1130" | "Espresso beans 1kg" | 6    | 18.50 | 32  | 29  | none
  tea      | "A3" | "1175" | "Earl Grey tea"      | 8    | 3.40  | 19  | 19  | none
  syrup    | "A4" | "1240" | "Vanilla syrup"      | none | 6.75  | 7   | 7   | none
  sugar    | "A5" | "2010" | "Cane sugar 1kg"     | 10   | 1.30  | 45  | 35  | none
  oil      | "B1" | "2155" | "Olive oil 750ml"    | 6    | 7.90  | 14  | 14  | 20m
  tomatoes | "B2" | "2206" | "Chopped tomatoes"   | 12   | 0.85  | 60  | 60  | 24m
  rice     | "B3" | "2318" | "Basmati rice 2kg"   | 4    | 4.60  | 16  | 16  | 27m
  saffron  | "B4" | "2477" | "Saffron 2g"         | none | 9.80  | 11  | 9   | 31m
  salt     | "B5" | "2490" | "Sea salt flakes"    | 12   | 2.40  | 30  | 32  | 33m
  spare    | "C1" | "2010" | "Cane sugar 1kg"     | 10   | 1.30  | 20  | 30  | 38m
  cocoa    | "C2" | "3064" | "Cocoa powder"       | 10   | 4.15  | 44  | 43  | 41m
  cups     | "C3" | "4008" | "Paper cups 8oz"     | 50   | 0.06  | 250 | 200 | 44m
  big_cups | "C3" | "4012" | "Paper cups 12oz"    | 50   | 0.08  | 100 | 150 | 45m
  honey    | "C4" | "4150" | "Wildflower honey"   | 6    | 5.20  | 15  | 15  | 49m
}

table Delivery | reference: Str | stock: Stock | direction: Direction | units: SomeUnits
    | delay: Duration {
  oil_in       | "PO-118" | :oil      | :receipt  | 18 | 10m
  beans_out    | "SO-774" | :beans    | :shipment | 6  | 55m
  tomatoes_out | "SO-774" | :tomatoes | :shipment | 24 | 55m
  honey_in     | "PO-119" | :honey    | :receipt  | 12 | 70m
}

fn Stock.place(self) -> Place { Place { shelf: @shelf, sku: @sku } }

fn Stock.record(self) -> Record {
  item = Item { name: @title, case_size: @case_size, cost: @cost }
  Record { place: @place(), item, on_record: @on_record }
}

fn Delivery.movement(self, records_at: Moment) -> Movement {
  Movement { reference: @reference, direction: @direction, units: @units, at: records_at + @delay }
}

fn Stock.held_after(self, delay: Duration) -> Units {
  made = Delivery.all.filter(it => it.stock == self and it.delay <= delay)
  @actual + made.sum(it => it.movement(Moment.epoch()).change())
}

// The practice begins this long after its records were taken, when everything has moved.
const head_start = 90m

pub fn stockroom(now: Moment) -> Stocktake {
  records_at = (now - head_start).round_down(1m)
  settings = Settings {
    title: "Practice stockroom",
    records_at,
    currency: "USD",
    tolerance: usual_tolerance,
  }

  var stocktake = Stocktake(settings, Stock.all.map(stock => stock.record()))
  for stock in Stock.all {
    delay = stock.counted else continue

    // The colleague saw four cases of rice, and left out the word "cases".
    units = if stock == :rice { 4 } else { stock.held_after(delay) }
    entry = as_entry(units, if stock == :rice { none } else { stock.case_size })
    stocktake.set_count(stock.place(), Count { entry, units, at: records_at + delay }) catch _ {
      panic("a new count accepts its own lines")
    }
  }

  stocktake
}

pub fn movements(records_at: Moment) -> List<(Place, Movement)> {
  Delivery.all.map(it => (it.stock.place(), it.movement(records_at)))
}

// Returns what a shelf held this long after the records were taken, or else what it holds now.
pub fn on_shelf(place: Place, delay: Duration? = none) -> Units {
  Stock.all.first_where(stock => stock.place() == place)?.held_after(delay else head_start) else 0
}

pub fn count_the_rest(edit stocktake: Stocktake, now: Moment) fails Refusal {
  for place, line in stocktake.lines.filter((_, line) => line.count is none) {
    if stocktake.out_on.has(place) { continue }
    units = on_shelf(place)
    stocktake.set_count(place, Count {
      entry: as_entry(units, line.item.case_size),
      units,
      at: now,
    })
  }
}

pub fn cases_and_loose(units: Units, case_size: SomeUnits?) -> (Int, Int) {
  if case_size is some(size) { (units / size, units % size) } else { (0, units) }
}

fn as_entry(units: Units, case_size: SomeUnits?) -> Text {
  match cases_and_loose(units, case_size) {
    (0, loose) => "{loose}"
    (cases, 0) => cases.with_noun("case", "cases")
    (cases, loose) => "{cases.with_noun("case", "cases")} plus {loose}"
  }
}
