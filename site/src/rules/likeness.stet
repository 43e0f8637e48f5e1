// Judges whether one item could be taken for another.
import text_search
import ./item { Cost }

// What tells an item from others. It's worked out once, since each item is compared with many.
pub type Appearance {
  sku: Text,
  words: List<Text> = [],
  telling_words: List<Text> = [],
  cost: Cost,
}

pub fn Appearance.new(sku: Str, name: Str, cost: Cost) -> Appearance {
  claim result.sku == sku and result.cost == cost

  // An item with no name goes by its code, whose prefix the whole catalog may share.
  if not sku.has(' ') and text_search.fold(name) == text_search.fold(sku) {
    return Appearance { sku, cost }
  }

  var spaced = text_search.fold(name)
  for mark in [",", "-", "/", "(", ")"] { spaced = spaced.replace(mark, " ") }
  var words = List<Text>()
  for word in spaced.words() {
    if not words.has(word) { words.push(word) }
  }

  Appearance { sku, words, telling_words: words.filter(word => is_telling(word)), cost }
}

// Returns a score up to 100 for lookalikes, and none for items that nobody would confuse.
pub fn Appearance.likeness(self, other: Appearance) -> Int? {
  claim if result is not none and not is_same_or_swapped(@sku, other.sku) {
    max(@cost, other.cost) <= min(@cost, other.cost) * 2
  }

  shared = @words.count(word => other.words.has(word))
  score = shared * 100 / max(1, max(@words.size, other.words.size))
  names_agree = score >= 50 and @telling_words.any(word => other.words.has(word))

  // A phone shares its words with its case, but nobody takes one for the other.
  costs_agree = @cost <= other.cost * 2 and other.cost <= @cost * 2
  if (names_agree and costs_agree) or has_swapped_neighbors(@sku, other.sku) { score } else { none }
}

// A size such as "500g", "1 kg" or "12 pack" doesn't make tea look like rice.
fn is_telling(word: Str) -> Bool {
  bare = word.strip_suffix(".") else word
  is_size = size_words.has(bare) or size_words.has(bare.strip_suffix("s") else bare)
  bare.size >= 3 and not is_size and not bare.bytes.any(byte => byte.is_digit())
}

const size_words: List<Str> = [
  "gram", "kg", "kilo", "kilogram", "lb", "pound", "ounce", "litre", "liter", "ltr", "gal",
  "gallon", "pint", "quart", "inch", "inches", "foot", "feet", "yard", "metre", "meter", "pack",
  "box", "pc", "piece", "count", "dozen", "size", "small", "medium", "large", "xxl", "кг", "мл",
]

pub spec fn is_same_or_swapped(a: [u8], b: [u8]) -> Bool {
  a == b
    or a.size == b.size and any i in 1..a.size {
      a[i - 1] == b[i]
        and a[i] == b[i - 1]
        and every j in 0..a.size { j == i - 1 or j == i or a[j] == b[j] }
    }
}

// Codes that differ in one character are just neighbors in a catalog, but 4512 for 4521 is a slip.
fn has_swapped_neighbors(a: [u8], b: [u8]) -> Bool {
  if a.size != b.size { return false }
  for i in 1..a.size {
    if a[i - 1] != b[i - 1] {
      return a[i - 1] == b[i] and a[i] == b[i - 1] and a[i + 1..] == b[i + 1..]
    }
  }

  false
}
