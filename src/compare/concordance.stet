// Finds every occurrence of a phrase, which is what it takes to call a replacement "everywhere".
import ./plurals
import ./words

// The words of a text, with the places at which each one's key occurs. By its key, "SELLER" is
// found as "Seller" is.
pub type Concordance {
  pub readonly texts: List<Text>,
  pub readonly keys: List<Text>,
  places: Map<Text, List<Size>>,
}
  claim @keys.size == @texts.size
  claim every at in 0..@keys.size { @places.get(@keys[at]) is some(found) and found.has(at) }
  claim every key: Text {
    (@places.get(key)?.size else 0) == @keys.count(it => it == key)
  }

pub fn Concordance.new(take texts: List<Text>) -> Concordance {
  claim result.texts == old texts
  claim every at in 0..result.texts.size { result.keys[at] == words.key(result.texts[at]) }

  keys = texts.map(text => words.key(text))
  var places = Map<Text, List<Size>>()
  for at, word in keys {
    invariant every done in 0..at { places.get(keys[done]) is some(found) and found.has(done) }
    invariant every key: Text {
      (places.get(key)?.size else 0) == keys[..at].count(it => it == key)
    }

    places.get_or_insert(word, []).push(at)
  }

  Concordance { texts, keys, places }
}

spec fn is_at(text: [Text], at: Int, phrase: [Text]) -> Bool {
  0 <= at and at + phrase.size <= text.size and text[at..at + phrase.size] == phrase
}

fn has_at(text: [Text], at: Size, phrase: [Text]) -> Bool {
  claim result == is_at(text, at, phrase)

  at <= text.size - phrase.size and text[at..at + phrase.size] == phrase
}

// Whether the phrase is here, with each of its words in the singular or the plural.
spec fn occurs_at(text: [Text], at: Int, phrase: [Text]) -> Bool {
  0 <= at
    and at + phrase.size <= text.size
    and every i in 0..phrase.size { plurals.are_forms(phrase[i], text[at + i]) }
}

// Whether the words from `at` on are each among their `forms`.
fn has_forms_at(text: [Text], at: Size, forms: [List<Text>]) -> Bool {
  claim result
    == (at + forms.size <= text.size and every i in 0..forms.size { forms[i].has(text[at + i]) })

  if at > text.size - forms.size { return false }
  for i, choices in forms {
    if not choices.has(text[at + i]) { return false }
  }

  true
}

// Whether the phrase with the keys `sought` occurs here. When only its case or number was changed,
// a place that already reads as `replacement` doesn't count.
pub spec fn Concordance.has_old_wording(
  self,
  at: Int,
  sought: [Text],
  replacement: [Text],
) -> Bool {
  occurs_at(@keys, at, sought)
    and not (replacement.size == sought.size and is_at(@texts, at, replacement))
}

// Whether it's here, and has a word that wasn't replaced.
spec fn Concordance.is_left_alone(
  self,
  at: Int,
  sought: [Text],
  replacement: [Text],
  is_replaced: pure fn(Int) -> Bool,
) -> Bool {
  @has_old_wording(at, sought, replacement)
    and any word in at..at + sought.size { not is_replaced(word) }
}

// How often the phrase's rarest word occurs, in the singular or the plural.
pub spec fn Concordance.count_of_rarest(self, sought: [Text]) -> Int {
  sought.map(word => @keys.count(key => plurals.are_forms(word, key))).min() else 0
}

// How many places `left_alone` may have to try for the phrase.
pub fn Concordance.places_to_try(self, sought: [Text]) -> Int {
  claim result == @count_of_rarest(sought)

  sought.map(word => @occurrences(plurals.forms(word))).min() else 0
}

fn Concordance.occurrences(self, forms: [Text]) -> Int {
  claim if plurals.are_distinct(forms) { result == @keys.count(key => forms.has(key)) }

  forms.sum(form => @places.get(form)?.size else 0)
}

// Returns the first `limit` places where the phrase was left alone. `is_replaced` takes the place
// of one word.
pub fn Concordance.left_alone(
  self,
  sought: [Text],
  replacement: [Text],
  limit: Int,
  is_replaced: pure fn(Int) -> Bool,
) -> List<Size> {
  require not sought.is_empty() and limit > 0
  claim every at in result { @is_left_alone(at, sought, replacement, is_replaced) }
  claim result.size == limit or every at in 0..@keys.size {
    if @is_left_alone(at, sought, replacement, is_replaced) { result.has(at) }
  }

  forms = sought.map(word => plurals.forms(word))

  // Starting from the rarest word leaves the fewest places to look at.
  rarest = forms.find_min_by(choices => @occurrences(choices)) else panic("the phrase has a word")

  var found = List<Size>()
  for done, form in forms[rarest] {
    invariant every at in found { @is_left_alone(at, sought, replacement, is_replaced) }
    invariant found.size >= limit or every at in 0..@keys.size {
      if @is_left_alone(at, sought, replacement, is_replaced)
          and forms[rarest][..done].has(@keys[at + rarest]) {
        found.has(at)
      }
    }

    spots = @places.get(form) else continue
    var of_form = List<Size>()
    for i, spot in spots {
      // `of_form` has only places that were left alone, and all of those among the spots so far.
      invariant every seen in of_form { @is_left_alone(seen, sought, replacement, is_replaced) }
      invariant every seen in spots[..i] {
        if @is_left_alone(seen - rarest, sought, replacement, is_replaced) {
          of_form.has(seen - rarest)
        }
      }

      at = Size.of(spot - rarest) else continue
      if not has_forms_at(@keys, at, forms) or are_all_replaced(at, at + sought.size, is_replaced) {
        continue
      }

      if replacement.size == sought.size and has_at(@texts, at, replacement) { continue }
      of_form.push(at)
      if of_form.size == limit { break }
    }

    found.append(of_form)
  }

  found.sort()
  found.truncate(limit)
  found
}

fn are_all_replaced(start: Size, end: Int, is_replaced: pure fn(Int) -> Bool) -> Bool {
  claim result == every word in start..end { is_replaced(word) }

  for word in start..end {
    if not is_replaced(word) { return false }
  }

  true
}

test "an occurrence is found in any case, and in the plural" {
  text = Concordance(["Seller", "pays", "SELLER", "and", "Sellers", "reseller"])
  expect text.left_alone(["seller"], ["Vendor"], 9, word => word == 0) == [2, 4]
  expect text.left_alone(["seller"], ["SELLER"], 9, word => word == 0) == [4]
}

test "the first occurrences are found in the text's order, whichever form they have" {
  text = Concordance(["Taxes", "Tax", "Taxes", "Tax", "Tax", "Tax"])
  expect text.left_alone([each("tax", "taxes")], ["Levy"], 3, _ => false) == [0, 1, 2]
}
