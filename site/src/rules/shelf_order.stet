// The order in which someone walks the shelves, where A2 comes before A10.
import ./item { Place }

pub fn in_shelf_order(places: [Place]) -> List<Place> {
  claim is_permutation(result, places)

  var keyed = places.map(place => (sort_key(place.shelf), place))
  keyed.sort_by(((key, _)) => key[..])
  keyed.map(((_, place)) => place)
}

pub fn is_between(shelf: Str, first: Str, last: Str) -> Bool {
  sort_key(first) <= sort_key(shelf) <= sort_key(last)
}

const digits = ascii_set("0123456789")
const number_width = 20

// Pads each run of digits with zeros, so that text order is number order.
fn sort_key(shelf: [u8]) -> List<u8> {
  var key = List<u8>()
  for at, byte in shelf {
    starts_number = digits.has(byte) and (at == 0 or not digits.has(shelf[at - 1]))
    if starts_number {
      key.grow_by(max(0, number_width - (shelf.skip(at, digits) - at)), '0')
    }

    key.push(byte)
  }

  key
}

test "numbers in a shelf's name sort as numbers" {
  shelves: List<Text> = ["B1", "A10-1", "A2-10", "A02-9", "A2"]
  places = in_shelf_order(shelves.map(shelf => Place { shelf, sku: "TEA" }))
  expect places.map(place => place.shelf) == ["A2", "A02-9", "A2-10", "A10-1", "B1"]
}
