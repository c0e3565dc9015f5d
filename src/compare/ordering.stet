// The order in which the changes are heard.
import ./changes { Change }

// Undeclared changes come before declared ones, and within each, those that have a topic are first.
spec fn may_precede(sooner: Change, later: Change) -> Bool {
  if sooner.is_undeclared != later.is_undeclared { return sooner.is_undeclared }
  sooner.topics.size > 0 or later.topics.size == 0
}

pub spec fn is_in_tiers(listed: [Change]) -> Bool {
  every later in 0..listed.size {
    every sooner in 0..later { may_precede(listed[sooner], listed[later]) }
  }
}

pub fn urgent_first(listed: [Change]) -> List<Change> {
  claim is_permutation(result, listed) and is_in_tiers(result)

  listed.sorted_by(change => rank(change.is_undeclared, not change.topics.is_empty()))
}

table rank(is_undeclared: Bool, has_topic: Bool) -> Int {
  true  | true  => 0
  true  | false => 1
  false | true  => 2
  false | false => 3
}
