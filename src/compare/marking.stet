// Finds the differences that some admissions account for.
import ./chaining { Admission }
import ./clauses { Clause }
import ./comparison { Comparison, LoneClause, Rewording }
import ./covering { Effort }
import ./words { Word }

// Which of a Comparison's differences were admitted, in the order of its lists.
pub data Marks { rewordings: List<Bool>, added: List<Bool>, removed: List<Bool> }

// Begins with only the marks that take no admission.
pub fn Marks.new(found: Comparison, is_renumbered: Bool) -> Marks {
  Marks {
    rewordings: found.rewordings.map(place => is_renumbered and place.hunk.is_label),
    added: List.filled(found.added.size, false),
    removed: List.filled(found.removed.size, false),
  }
}

spec fn is_wording_of(phrase: Text, clause: Clause) -> Bool {
  phrase == words.phrase(clause.words) or phrase == words.phrase(clause.body())
}

pub spec fn admit_adding(admitted: [Admission], clause: Clause) -> Bool {
  any it in admitted {
    it.after.size > 0 and is_wording_of(words.phrase(it.after), clause)
  }
}

pub spec fn admit_removing(admitted: [Admission], clause: Clause) -> Bool {
  any it in admitted {
    it.before.size > 0 and is_wording_of(words.phrase(it.before), clause)
  }
}

// Both versions of its clause are quoted whole, or one admission covers it.
pub spec fn admit_rewording(admitted: [Admission], places: [Rewording], at: Int) -> Bool {
  place = places.get(at) else return false
  (admit_swapping(admitted, places, place.after.line) and not place.hunk.is_label)
    or any it in admitted { covers(it, places, at) }
}

spec fn admit_swapping(admitted: [Admission], places: [Rewording], line: Size) -> Bool {
  any it in places {
    it.after.line == line
      and admit_removing(admitted, it.before)
      and admit_adding(admitted, it.after)
  }
}

spec fn covers(admission: Admission, places: [Rewording], at: Int) -> Bool {
  any start in 0..=at {
    any end in at + 1..=places.size {
      covering.is_cover(places, start, end, admission.before, admission.after)
    }
  }
}

// Whether `admitted` accounts for each mark that `earlier` doesn't have.
spec fn Marks.are_earned(self, earlier: Marks, found: Comparison, admitted: [Admission]) -> Bool {
  (every at, is_marked in @rewordings {
    if is_marked {
      earlier.rewordings.get(at) == true or admit_rewording(admitted, found.rewordings, at)
    }
  })
    and (every at, lone in found.added {
      if @added.get(at) == true {
        earlier.added.get(at) == true or admit_adding(admitted, lone.clause)
      }
    })
    and (every at, lone in found.removed {
      if @removed.get(at) == true {
        earlier.removed.get(at) == true or admit_removing(admitted, lone.clause)
      }
    })
}

// The admissions that covered something, and the rest. Of those, the `unfound` fit nowhere, and the
// others only fit what was covered already.
pub data Placing {
  placed: List<Admission> = [],
  unplaced: List<Admission> = [],
  unfound: List<Admission> = [],
}

pub fn Marks.place(
  edit self,
  found: Comparison,
  admitted: [Admission],
  edit effort: Effort,
) -> Placing {
  from admitted
  claim @are_earned(old self, found, admitted)
  claim every it in result.placed { admitted.has(it) }
  claim every it in result.unplaced { admitted.has(it) }

  var is_placed = @place_whole_clauses(found, admitted)
  var fits = copy is_placed, by_word = Map<Text, List<Size>>()

  // The index holds positions in `tried`, so that sorting them gives the order to try them in.
  tried = silent_last(found.rewordings)
  for turn, at in tried {
    place = found.rewordings[at]
    for word in Set.of(
      place.old_words().map(it => it.text) + place.new_words().map(it => it.text)
    ) {
      by_word.get_or_insert(word, []).push(turn)
    }
  }

  // Of those that cover one place, the shortest go last, so as not to take another's only one.
  order = List
    .filled_by(admitted.size, at => at)
    .sorted_by(
      at => (not admitted[at].everywhere, -admitted[at].before.size - admitted[at].after.size)
    )
  for at in order {
    invariant @are_earned(old self, found, admitted)

    if effort.is_spent() { break }
    admission = admitted[at]
    if is_placed[at] and not admission.everywhere { continue }

    // The first place that it covers has one of the first two words that differ in it.
    shared = words.shared_start(admission.before, admission.after)
    var turns = List<Size>()
    for side in [admission.before[shared..], admission.after[shared..]] {
      if side.first() is some(word) and by_word.get(word.text) is some(places) {
        turns.extend(places)
      }
    }

    effort.spend(turns.size)
    turns.sort()
    for turn in turns {
      invariant @are_earned(old self, found, admitted)

      if effort.is_spent() { break }
      start = tried[turn]
      end = covering.end_of_cover(
        found.rewordings,
        start,
        admission.before,
        admission.after,
        edit effort,
      ) else continue
      fits[at] = true
      if @rewordings[start..end].all(is_marked => is_marked) { continue }
      is_placed[at] = true
      for i in start..end {
        invariant @are_earned(old self, found, admitted)

        prove covers(admission, found.rewordings, i)
        @rewordings[i] = true
      }

      if not admission.everywhere { break }
    }
  }

  var placing = Placing {}
  for at, admission in admitted {
    if is_placed[at] { placing.placed.push(admission) } else { placing.unplaced.push(admission) }
    if not fits[at] { placing.unfound.push(admission) }
  }

  placing
}

// So that a silent place doesn't take another's admission.
fn silent_last(places: [Rewording]) -> List<Size> {
  positions = List<Size>.filled_by(places.size, at => at)
  positions.filter(at => not places[at].is_silent) + positions.filter(at => places[at].is_silent)
}

// Marks the clauses that were admitted to be added, removed or replaced whole. Returns which of the
// admissions that took.
fn Marks.place_whole_clauses(edit self, found: Comparison, admitted: [Admission]) -> List<Bool> {
  claim @are_earned(old self, found, admitted)

  (removed, added) = (by_wording(found.removed), by_wording(found.added))
  var is_placed = List.filled(admitted.size, false)
  for at, admission in admitted {
    invariant @are_earned(old self, found, admitted)

    gone = undeclared(@removed, removed, admission.before)
    come = undeclared(@added, added, admission.after)
    if (gone is none) != admission.before.is_empty()
        or (come is none) != admission.after.is_empty() {
      continue
    }

    if gone is some(i) { @removed[i] = true }
    if come is some(j) { @added[j] = true }
    is_placed[at] = true
  }

  // One clause may have been removed and another added that's enough like it to be paired with it.
  var removals = Map<Text, Size>(), additions = Map<Text, Size>()
  for at, admission in admitted {
    invariant every phrase, i in removals {
      i < admitted.size
        and admitted[i].before.size > 0
        and words.phrase(admitted[i].before) == phrase
    }

    invariant every phrase, i in additions {
      i < admitted.size and admitted[i].after.size > 0 and words.phrase(admitted[i].after) == phrase
    }

    if is_placed[at] or admission.before.is_empty() == admission.after.is_empty() { continue }
    if admission.after.is_empty() { removals[words.phrase(admission.before)] = at }
    if admission.before.is_empty() { additions[words.phrase(admission.after)] = at }
  }

  var line: Size? = none, is_swapped = false
  for at, place in found.rewordings {
    invariant @are_earned(old self, found, admitted)
    invariant if is_swapped {
      line is some(number) and admit_swapping(admitted, found.rewordings, number)
    }

    if place.after.line != line {
      line = place.after.line
      is_swapped = false
      if quoting(removals, place.before) is some(i)
          and quoting(additions, place.after) is some(j)
          and not is_placed[i]
          and not is_placed[j] {
        is_swapped = true
        is_placed[i] = true
        is_placed[j] = true
      }
    }

    if is_swapped and not place.hunk.is_label { @rewordings[at] = true }
  }

  is_placed
}

fn quoting(admitted: Map<Text, Size>, clause: Clause) -> Size? {
  claim if result is not none {
    any phrase, _ in admitted { is_wording_of(phrase, clause) }
  }

  clause.whole_phrases().filter_map(wording => admitted.get(wording)).first()
}

spec fn is_index_of(index: Map<Text, List<Size>>, lone: [LoneClause]) -> Bool {
  every phrase, positions in index {
    every at in positions { at < lone.size and is_wording_of(phrase, lone[at].clause) }
  }
}

pub fn by_wording(lone: [LoneClause]) -> Map<Text, List<Size>> {
  claim is_index_of(result, lone)

  var index = Map<Text, List<Size>>()
  for at, it in lone {
    invariant is_index_of(index, lone)

    for wording in it.clause.whole_phrases() {
      invariant is_index_of(index, lone)

      index.get_or_insert(wording, []).push(at)
    }
  }

  index
}

fn undeclared(is_marked: [Bool], index: Map<Text, List<Size>>, quoted: [Word]) -> Size? {
  if quoted.is_empty() { return none }
  (try index.get(words.phrase(quoted))).first_where(at => not is_marked[at])
}
