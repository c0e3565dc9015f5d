// Folds together the places where the same words were changed in the same way.
import ./clauses { Clause }
import ./comparison { Comparison, Rewording }
import ./searching { Searched }

// How many words the searches for one account's phrases may compare in all.
const max_search_steps = 200_000_000

pub data Fold { places: List<Rewording>, reach: Reach }

// What became of the other occurrences of the old words. Each text says where they are.
pub type Reach =
  | not_repeated_replacement
  | everywhere
  | left(Text)
  | changed_otherwise(Text)
  | unsearched

// Returns the folds in the order of their first places. Labels are left out.
pub fn fold(found: Comparison, before: [Clause], after: [Clause]) -> List<Fold> {
  from found
  claim every it in result {
    are_alike(it.places) and are_among(it.places, found.rewordings)
  }

  claim every place in found.rewordings {
    place.hunk.is_label or any it in result { is_among(place, it.places) }
  }

  claim every it in result {
    (it.reach is :everywhere)
      == (replace_every_occurrence(it.places, found, before, after)
        and can_search(it.places, found, before, after))
  }

  // An occurrence that went with its whole clause wasn't left alone.
  (earlier, released) = (Searched(before, removed_lines(found)), Searched(after, Set()))
  groups = grouped(found.rewordings)
  repeated = repeated_words(groups)
  groups.map(places => Fold { places, reach: reach_of(places, earlier, released, repeated) })
}

pub spec fn replace_every_occurrence(
  places: [Rewording],
  found: Comparison,
  before: [Clause],
  after: [Clause],
) -> Bool {
  leaves_nothing(places, Searched(before, removed_lines(found)), Searched(after, Set()))
}

pub spec fn can_search(
  places: [Rewording],
  found: Comparison,
  before: [Clause],
  after: [Clause],
) -> Bool {
  (earlier, released) = (Searched(before, removed_lines(found)), Searched(after, Set()))
  first = places.first() else return false
  is_within_limit(first, earlier, released, repeated_words(grouped(found.rewordings)))
}

// The limit in README.md. It has its own number and its own count, so that the code can't lower it.
spec fn is_within_limit(
  place: Rewording,
  earlier: Searched,
  released: Searched,
  repeated: Int,
) -> Bool {
  occurrences = earlier.count_of_rarest(place) + released.count_of_rarest(place)
  place.old_words().size == 1 or occurrences * repeated <= 200_000_000
}

// How many old words the repeated changes have in all.
fn repeated_words(groups: [List<Rewording>]) -> Int {
  groups.sum(places => if places.size > 1 { places[0].old_words().size } else { 0 })
}

// The search for one word always is, since it stops after the first few that it finds.
fn is_cheap(place: Rewording, earlier: Searched, released: Searched, repeated: Int) -> Bool {
  claim result == is_within_limit(place, earlier, released, repeated)

  if place.old_words().size == 1 { return true }
  (earlier.places_to_try(place) + released.places_to_try(place)) * repeated <= max_search_steps
}

fn grouped(rewordings: [Rewording]) -> List<List<Rewording>> {
  claim every places in result { are_alike(places) and are_among(places, rewordings) }
  claim every place in rewordings {
    place.hunk.is_label or any places in result { is_among(place, places) }
  }

  var groups = List<List<Rewording>>(), by_phrases = Map<(Text, Text), Size>()
  for done, place in rewordings {
    invariant every key, at in by_phrases {
      at < groups.size and groups[at].size > 0 and groups[at][0].phrases() == key
    }

    // Each place so far is in some group, unless it's a label.
    invariant every i in 0..done {
      rewordings[i].hunk.is_label or any places in groups { is_among(rewordings[i], places) }
    }

    if place.hunk.is_label { continue }
    key = place.phrases()
    if by_phrases.get(key) is some(at) {
      groups[at].push(place)
    } else {
      by_phrases[key] = groups.size
      groups.push([place])
    }
  }

  groups
}

fn removed_lines(found: Comparison) -> Set<Size> { Set.of(found.removed.map(it => it.clause.line)) }

spec fn are_alike(places: [Rewording]) -> Bool {
  every place in places { place.phrases() == places[0].phrases() }
}

pub spec fn is_among(place: Rewording, places: [Rewording]) -> Bool {
  any other in places { identical(other, place) }
}

pub spec fn are_among(places: [Rewording], all: [Rewording]) -> Bool {
  every place in places { is_among(place, all) }
}

// Whether these places are a repeated replacement, outside which neither version has the old words.
spec fn leaves_nothing(places: [Rewording], earlier: Searched, released: Searched) -> Bool {
  if places.size < 2 { return false }

  first = places[0]
  first.old_words().size > 0
    and first.new_words().size > 0
    and released.has_only(first, places.map(it => (it.after.line, it.hunk.after)))
    and earlier.has_only(first, places.map(it => (it.before.line, it.hunk.before)))
}

fn reach_of(places: [Rewording], earlier: Searched, released: Searched, repeated: Int) -> Reach {
  claim (result is :everywhere)
    == (leaves_nothing(places, earlier, released)
      and is_within_limit(places[0], earlier, released, repeated))

  if places.size == 1 { return :not_repeated_replacement }
  first = places[0]
  if first.old_words().is_empty() or first.new_words().is_empty() {
    return :not_repeated_replacement
  }

  if not is_cheap(first, earlier, released, repeated) { return :unsearched }

  left = released.whereabouts(first, places.map(it => (it.after.line, it.hunk.after)))
  if left is some(where_left) { return :left(where_left) }

  changed = earlier.whereabouts(first, places.map(it => (it.before.line, it.hunk.before)))
  if changed is some(where_changed) { :changed_otherwise(where_changed) } else { :everywhere }
}
