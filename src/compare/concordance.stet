// Finds every occurrence of a phrase, which is what it takes to call a replacement "everywhere".
import ./words

// The words of a text, with the places at which each one's key occurs.
pub type Concordance { texts: List<Text>, keys: List<Text>, places: Map<Text, List<Size>> }
  claim @keys.size == @texts.size
  claim every at in 0..@keys.size { @places.get(@keys[at]) is some(found) and found.has(at) }

pub fn Concordance.new(take texts: List<Text>) -> Concordance {
  claim result.texts == old texts
  claim every at in 0..result.texts.size { result.keys[at] == key(result.texts[at]) }

  keys = texts.map(text => key(text))
  var places = Map<Text, List<Size>>()
  for at, word in keys {
    invariant every done in 0..at { places.get(keys[done]) is some(found) and found.has(done) }

    places.get_or_insert(word, []).push(at)
  }

  Concordance { texts, keys, places }
}

// "SELLER" and "Sellers" count as occurrences of "Seller".
pub fn key(word: Str) -> Text {
  plain = words.plain(word)
  if plain.size > 3 { plain.trim_suffix("s") } else { plain }
}

spec fn is_at(text: [Text], at: Int, phrase: [Text]) -> Bool {
  0 <= at and at + phrase.size <= text.size and text[at..at + phrase.size] == phrase
}

fn has_at(text: [Text], at: Size, phrase: [Text]) -> Bool {
  claim result == is_at(text, at, phrase)

  at <= text.size - phrase.size and text[at..at + phrase.size] == phrase
}

// Whether the phrase with the keys `sought` occurs here, and isn't wholly among the `replaced`
// words. When only its case or number was changed, a place that already reads as `replacement`
// doesn't count.
spec fn Concordance.is_left_alone(
  self,
  at: Int,
  sought: [Text],
  replacement: [Text],
  replaced: Set<Int>,
) -> Bool {
  is_at(@keys, at, sought)
    and not (replacement.size == sought.size and is_at(@texts, at, replacement))
    and any word in at..at + sought.size { not replaced.has(word) }
}

// Returns the first `limit` places where the phrase was left alone.
pub fn Concordance.left_alone(
  self,
  sought: [Text],
  replacement: [Text],
  replaced: Set<Int>,
  limit: Int,
) -> List<Size> {
  require not sought.is_empty() and limit > 0
  claim every at in result { @is_left_alone(at, sought, replacement, replaced) }
  claim result.size == limit or every at in 0..@keys.size {
    if @is_left_alone(at, sought, replacement, replaced) { result.has(at) }
  }

  var found = List<Size>()
  starts = @places.get(sought[0]) else return found
  for i, at in starts {
    invariant every seen in starts[..i] {
      if @is_left_alone(seen, sought, replacement, replaced) { found.has(seen) }
    }

    if not has_at(@keys, at, sought) or has_all(replaced, at, at + sought.size) { continue }
    if replacement.size == sought.size and has_at(@texts, at, replacement) { continue }
    found.push(at)
    if found.size == limit { break }
  }

  found
}

fn has_all(replaced: Set<Int>, start: Int, end: Int) -> Bool {
  claim result == every word in start..end { replaced.has(word) }

  for word in start..end {
    if not replaced.has(word) { return false }
  }

  true
}

test "an occurrence is found in any case, and in the plural" {
  text = Concordance(["Seller", "pays", "SELLER", "and", "Sellers", "reseller"])
  expect text.left_alone([key("Seller")], ["Vendor"], Set.of([0]), 9) == [2, 4]
  expect text.left_alone([key("Seller")], ["SELLER"], Set.of([0]), 9) == [4]
}
