// Twins are movements that match in all but their shelf. One order can be picked from two shelves,
// but then its log has both rows. A twin that comes alone is likelier to be a corrected row.
import ./item { Place }
import ./line { Line }
import ./movement { Movement }

// Finds the recorded movements that `listed` leaves out. Given a SKU and a movement, the result
// has a shelf where one is recorded.
pub fn unlisted_shelves(
  lines: Map<Place, Line>,
  listed: [(Place, Movement)],
) -> Map<(Text, Movement), Text> {
  claim every place, line in lines {
    every it in line.movements { listed.has((place, it)) or result.has((place.sku, it)) }
  }

  claim every key, shelf in result {
    place = Place { shelf, sku: key.0 }
    lines.get(place) is some(line) and line.movements.has(key.1) and not listed.has((place, key.1))
  }

  known = Set.of(listed)
  var shelves = Map<(Text, Movement), Text>()
  for place, line in lines {
    for movement in line.movements {
      if not known.has((place, movement)) { shelves[(place.sku, movement)] = place.shelf }
    }
  }

  shelves
}
