// Short ways to write the values that the rules' tests use. Times are minutes after the records.
import ./handout { Assignment }
import ./item { Cost, Item, Place, SomeUnits, Units }
import ./line { Finding, Line }
import ./movement { Count, Movement, reckon }
import ./stocktake { OnRecord, Record, Settings, Stocktake }
import ./tolerance { usual_tolerance }

pub fn minute(number: Int) -> Moment { Moment.from_seconds(1_800_000_000) + 1m * number }

pub fn counted(units: Units, at: Int = 30) -> Count {
  Count { entry: "{units}", units, at: minute(at) }
}

pub fn receipt(units: SomeUnits, at: Int, reference: Str = "PO-1") -> Movement {
  Movement { reference, direction: :receipt, units, at: minute(at) }
}

pub fn shipment(units: SomeUnits, at: Int, reference: Str = "SO-1") -> Movement {
  Movement { reference, direction: :shipment, units, at: minute(at) }
}

pub const tea = Place { shelf: "A1", sku: "TEA" }
pub const jam = Place { shelf: "A2", sku: "JAM" }

pub fn record(place: Place, on_record: OnRecord, cost: Cost = 1) -> Record {
  Record { place, item: Item { name: place.sku, case_size: none, cost }, on_record }
}

pub fn begin(records: [Record]) -> Stocktake {
  Stocktake(
    Settings { title: "Test", records_at: minute(0), currency: "USD", tolerance: usual_tolerance },
    records,
  )
}

// Every name is like every other, and a third of the lines differ, which is hard work for pairing.
pub fn warehouse(size: Int) -> Stocktake {
  records = List.filled_by(size, i => {
    item = Item { name: "Hex bolt zinc M{i}", case_size: 10, cost: 1 }
    Record { place: Place { shelf: "A{i}", sku: "K{i}" }, item, on_record: 100 }
  })

  var made = begin(records)
  for i, record in records {
    made.set_count(record.place, counted([100, 100, 100, 100, 99, 101][i % 6]))
  }

  made
}

pub fn assign(counter: Str, first_shelf: Str, last_shelf: Str) -> Assignment {
  Assignment { counter, first_shelf, last_shelf }
}

// A line on which 100 were expected. A difference of none leaves it uncounted.
pub fn finding(shelf: Str, name: Str, difference: Int?, cost: Cost = 1) -> Finding {
  count = difference.map(units => counted(100 + units))
  Finding {
    place: Place { shelf, sku: name },
    line: Line { item: Item { name, case_size: none, cost }, count },
    on_record: 100,
    reckoning: count.map(made => reckon(100, minute(0), [], made)),
  }
}
