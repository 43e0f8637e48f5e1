// What's counted, and where it's kept.
import json { Json }

// This is far more than a shelf holds, and small enough to refuse a barcode scanned into a cell.
pub const max_units = 9_999_999

pub type Units = Int where 0 <= it <= max_units
pub type SomeUnits = Int where 1 <= it <= max_units

// Small parts cost fractions of a cent, so money has four places.
pub type Money = Decimal(4)
pub type Cost = Money where 0 <= it <= 1_000_000

// An item with no `case_size` only comes loose.
pub data Item is Json { name: Text, case_size: SomeUnits?, cost: Cost }

// All that a counter is told of an item.
pub data Label is Json { name: Text, case_size: SomeUnits? }

pub fn Item.label(self) -> Label { Label { name: @name, case_size: @case_size } }

// One item on one shelf. A sheet has one line for each place.
pub data Place is Json { shelf: Text, sku: Text }

// Returns a text that no other place has.
pub fn Place.id(self) -> Text { "{@shelf.size}:{@shelf}{@sku}" }
