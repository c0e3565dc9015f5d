// Joins what several releases admit about the same words.
import ./words { Word }

// A replacement, an addition or a removal, as the words before and after it. A chain of them has
// the ages of its first statement and its last.
pub data Admission {
  before: List<Word>,
  after: List<Word>,
  everywhere: Bool,
  first_age: Int,
  last_age: Int,
}

// Whether it's one of `stated`, or joins two such, of which the second goes on from the first.
pub spec fn Admission.follows_from(self, stated: [Admission]) -> Bool {
  decreases max(@first_age - @last_age, 0)

  stated.has(self) or any first: Admission {
    any second: Admission {
      @joins(first, second) and first.follows_from(stated) and second.follows_from(stated)
    }
  }
}

spec fn Admission.joins(self, first: Admission, second: Admission) -> Bool {
  @first_age == first.first_age
    and @last_age == second.last_age
    and first.first_age >= first.last_age > second.first_age >= second.last_age
    and @before == first.before
    and @after == second.after
    and first.outcome() == second.origin()
}

pub spec fn all_follow_from(admitted: [Admission], stated: [Admission]) -> Bool {
  every it in admitted { it.first_age >= it.last_age and it.follows_from(stated) }
}

// A change from A to B, and one from B to C in a later release, admit a change from A to C.
// Two that are `placed` are never joined, or two true ones could cover a third edit.
pub fn chained(placed: [Admission], unplaced: [Admission]) -> List<Admission> {
  claim every stated: List<Admission> {
    if all_follow_from(placed, stated) and all_follow_from(unplaced, stated) {
      all_follow_from(result, stated)
    }
  }

  tagged = placed.map(it => (it, true)) + unplaced.map(it => (it, false))
  var joined = List<Admission>(), by_outcome = Map<Link, List<(Size, Bool)>>()
  for (admission, is_placed) in tagged.sorted_by(it => -it.0.first_age) {
    invariant every stated: List<Admission> {
      if all_follow_from(placed, stated) and all_follow_from(unplaced, stated) {
        all_follow_from(joined, stated)
      }
    }

    invariant every key, entries in by_outcome {
      every i, entry in entries {
        entry.0 < joined.size
          and joined[entry.0].outcome() == key
          and every j in 0..i { entries[j].0 != entry.0 }
      }
    }

    edit waiting = by_outcome.get_or_insert(admission.origin(), [])
    link = waiting.find_last_where(
      ((i, has_placed)) => joined[i].last_age > admission.first_age
        and not (has_placed and is_placed)
    )

    var at = joined.size, chain = copy admission, holds_placed = is_placed
    if link is some(position) {
      (earlier_at, was_placed) = waiting[position]
      chain = joined[earlier_at].followed_by(admission)
      holds_placed = is_placed or was_placed

      // A replacement that was made everywhere still stands in the places that the chain leaves.
      if not (was_placed and joined[earlier_at].everywhere and not admission.everywhere) {
        at = waiting.remove(position).0
      }
    }

    if at < joined.size { joined[at] = chain } else { joined.push(chain) }
    by_outcome.get_or_insert(joined[at].outcome(), []).push((at, holds_placed))
    if link is not none and is_placed and admission.everywhere { joined.push(admission) }
  }

  joined.filter(it => not words.are_same(it.before, it.after))
}

// What an admission leaves in the text, for a later one to start from.
data Link { wording: Text, is_there: Bool }

fn Admission.outcome(self) -> Link { link_of(@after, @before) }

fn Admission.origin(self) -> Link { link_of(@before, @after) }

fn link_of(present: [Word], absent: [Word]) -> Link {
  is_there = not present.is_empty()
  Link { wording: words.phrase(if is_there { present } else { absent }), is_there }
}

fn Admission.followed_by(self, next: Admission) -> Admission {
  Admission {
    ..next,
    before: @before,
    everywhere: @everywhere and next.everywhere,
    first_age: @first_age,
  }
}
