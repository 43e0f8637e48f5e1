// Judges whether one item could be taken for another.
import text_search

// What a picker reads on an item. It's worked out once, since each item is compared with many.
pub type Label { sku: Text, words: List<Text> }

pub fn Label.new(sku: Str, name: Str) -> Label {
  var spaced = text_search.fold(name)
  for mark in [",", "-", "/", "(", ")"] { spaced = spaced.replace(mark, " ") }
  var words = List<Text>()
  for word in spaced.words() {
    if not words.has(word) { words.push(word) }
  }

  Label { sku, words }
}

// Returns a score up to 100 for lookalikes, and none for items that nobody would confuse.
pub fn Label.likeness(self, other: Label) -> Int? {
  shared = @words.count(word => other.words.has(word))
  score = shared * 100 / max(1, max(@words.size, other.words.size))
  names_agree = score >= 50 and @words.any(word => is_telling(word) and other.words.has(word))
  if names_agree or has_swapped_neighbors(@sku, other.sku) { score } else { none }
}

// A size such as "500g" or "1 kg" doesn't make tea look like rice.
fn is_telling(word: Str) -> Bool {
  word.size >= 3 and not word.bytes.any(byte => byte.is_digit())
}

// Codes that differ in one character are just neighbors in a catalog, but 4512 for 4521 is a slip.
fn has_swapped_neighbors(a: [u8], b: [u8]) -> Bool {
  if a.size != b.size { return false }
  for i in 1..a.size {
    if a[i - 1] != b[i - 1] {
      return a[i - 1] == b[i] and a[i] == b[i - 1] and a[i + 1..] == b[i + 1..]
    }
  }

  false
}
