// Regular English plurals. No one stem can stand for a word's forms, since "rates" is a plural of
// both "rate" and "rat", which aren't forms of each other.

spec fn is_plural_of(plural: Str, word: Str) -> Bool {
  plural == word + "s" or plural == word + "es" or swaps_ending(word, "y", plural, "ies")
}

// One plural may be spelled two ways, as in "cargos" and "cargoes", or in "companies" and the
// "companys" that a search and replace leaves.
spec fn is_respelling_of(plural: Str, other: Str) -> Bool {
  swaps_ending(other, "ys", plural, "ies") or swaps_ending(other, "os", plural, "oes")
}

spec fn swaps_ending(word: Str, ending: Str, other: Str, other_ending: Str) -> Bool {
  word.strip_suffix(ending) is some(stem) and other == stem + other_ending
}

pub spec fn are_forms(a: Str, b: Str) -> Bool {
  a == b
    or is_plural_of(a, b)
    or is_plural_of(b, a)
    or is_respelling_of(a, b)
    or is_respelling_of(b, a)
}

pub spec fn are_distinct(all: [Text]) -> Bool {
  every later in 0..all.size {
    every sooner in 0..later { all[sooner] != all[later] }
  }
}

// The word, which is in lower case, and all that could be its plural or its singular.
pub fn forms(word: Str) -> List<Text> {
  claim every other: Text { result.has(other) == are_forms(word, other) }
  claim are_distinct(result)

  var found: List<Text> = [word]
  for (a, b) in [("", "s"), ("", "es"), ("y", "ies"), ("ys", "ies"), ("os", "oes")] {
    if word.strip_suffix(a) is some(stem) { found.push(stem + b) }
    if word.strip_suffix(b) is some(stem) { found.push(stem + a) }
  }

  found
}
