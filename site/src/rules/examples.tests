// Short ways to write the values that the rules' tests use. Times are minutes after the records.
import ./item { SomeUnits, Units }
import ./movement { Count, Movement }

pub fn minute(number: Int) -> Moment { Moment.from_seconds(1_800_000_000) + 1m * number }

pub fn counted(units: Units, at: Int = 30) -> Count {
  Count { entry: "{units}", units, at: minute(at) }
}

pub fn receipt(units: SomeUnits, at: Int, reference: Str = "PO-1") -> Movement {
  Movement { reference, direction: :receipt, units, at: minute(at) }
}

pub fn shipment(units: SomeUnits, at: Int, reference: Str = "SO-1") -> Movement {
  Movement { reference, direction: :shipment, units, at: minute(at) }
}
