fn by_name(a: Str, b: Str) -> Int? { Appearance("A", a, 1).likeness(Appearance("B", b, 1)) }
fn by_code(a: Str, b: Str) -> Int? { Appearance(a, "Tea", 1).likeness(Appearance(b, "Rice", 1)) }

expect by_name("Oat milk 1L", "Soy Milk, 1l") == 66
expect by_name("Red pen", "Blue pen") == 50
expect by_name("Tea 500g", "Rice 500g") is none
expect by_name("Tea 1 kg", "Rice 1 kg") is none
expect by_name("Organic green tea", "Organic brown rice") is none
expect by_name("", "") is none
expect by_code("K-4512", each("K-4521", "K-5412")) is not none
expect by_code("K-4512", each("K-4513", "K-2514", "K-5421", "K-451")) is none

// Swapped SKUs keep their rank among the lookalikes, whatever they cost.
expect Appearance("4512", "Red pen", 1).likeness(Appearance("4521", "Blue pen", each(0, 1, 900)))
  == 50

const sizes: List<Str> = [
  "#g", "# fl oz", "# Grams", "# kilos", "# lbs", "#-ounce", "# litre", "# liters", "# ltr",
  "# gallon", "# pints", "# inches", "# feet", "# metres", "(#-pack)", "# pcs.", "# count", "# кг",
  "box of #", "large", "size XXL",
]

test "a size never makes two things alike, or keeps two kinds of one thing apart" (number: u16) {
  size = sizes[each(0..sizes.size)].replace("#", "{number}")
  expect by_name("Gin {size}", "Paint {size}") is none
  expect by_name("Dry gin {size}", "Sloe gin {size}") is not none
}

test "items that are named by their SKUs are only as alike as those are" (first: u16, second: u16) {
  prefix = each("SKU-", "acme-hdw-", "PART/")
  (a, b) = ("{prefix}{first}", "{prefix}{second}")
  likeness = Appearance(a.upper_ascii(), a, 1).likeness(Appearance(b.upper_ascii(), b, 1))
  expect (likeness is none) == (by_code(a, b) is none)
}

// A list whose only column for them is Item has its names for SKUs.
expect Appearance("OAT MILK", "OAT MILK", 1).likeness(Appearance("SOY MILK", "SOY MILK", 1)) == 50
