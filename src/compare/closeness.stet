// Finds the pairs of clauses of which neither is closer to some other clause. The search's work is
// bounded, so in a large text it can miss a closer one, and the pair then stands.
import ./clauses { Clause }
import ./distance
import ./matching { Pair }
import ./words

// Clauses with more changed words than this are all equally far apart.
const max_counted = 300

// What the search of one version may spend, and the steps in trying a clause and in keeping it.
const max_steps = 5_000_000
const steps_to_try = 10
const steps_to_keep = 40

// A clause with the very same wording is closer than one where only the punctuation changed.
const identical = -1

// The clauses between two that are unchanged, or the edge of the text.
pub data Gap { start: Pair, end: Pair }

pub fn Gap.has(self, pair: Pair) -> Bool {
  @start.before <= pair.before < @end.before and @start.after <= pair.after < @end.after
}

// Whether the pair is as far from the gap's start, or its end, in both versions.
pub fn Gap.lines_up(self, pair: Pair) -> Bool {
  pair.offset() == @start.offset() or pair.offset() == @end.offset()
}

// Whether it has as many clauses in both versions.
pub fn Gap.is_even(self) -> Bool { @start.offset() == @end.offset() }

// `gap` is the one that the earlier clause is in. Alike clauses have kept 40% of their words.
pub data Close { pair: Pair, gap: Gap, is_alike: Bool }

// One version's clauses, each as a phrase and as the words that count. Those have numbers that both
// versions share, which are quicker to compare.
pub data Profiles { phrases: List<Text>, counted: List<List<Int>> }

pub fn profiles(before: [Clause], after: [Clause]) -> (Profiles, Profiles) {
  var numbers = Map<Text, Int>()
  (Profiles(before, edit numbers), Profiles(after, edit numbers))
}

fn Profiles.new(version: [Clause], edit numbers: Map<Text, Int>) -> Profiles {
  Profiles {
    phrases: version.map(clause => words.phrase(clause.wording())),
    counted: version.map(clause => distance.counted_words(clause).map(word => {
      unused = numbers.size
      numbers.get_or_insert(word, unused)
    })),
  }
}

// `unchanged` are pairs in order with the same wording. `likely` are tried however far apart they
// are.
pub fn closest_pairs(
  before: Profiles,
  after: Profiles,
  unchanged: [Pair],
  likely: [Pair],
) -> List<Close> {
  // A wording that's repeated may have been paired with the wrong copy, so it bounds no gap.
  (old_copies, new_copies) = (copies(before), copies(after))
  bounds = unchanged.filter(pair => {
    phrase = before.phrases[pair.before][..]
    old_copies.get(phrase) == 1 and new_copies.get(phrase) == 1
  })

  forward = search(before, after, new_copies, bounds, likely)
  backward = search(
    after,
    before,
    old_copies,
    bounds.map(it => it.flipped()),
    likely.map(it => it.flipped()),
  )
  var found = List<Close>()
  for i, seeker in forward {
    for j in seeker.closest {
      if backward[j].changed < seeker.changed { continue }
      longer = max(before.counted[i].size, after.counted[j].size)
      is_alike = seeker.changed <= max_counted and 100 * seeker.changed <= 60 * longer
      found.push(Close { pair: Pair { before: i, after: j }, gap: seeker.gap, is_alike })
    }
  }

  found
}

fn copies(version: Profiles) -> Map<Str, Int> {
  var counts = Map<Str, Int>()
  for phrase in version.phrases { counts.increment(phrase) }
  counts
}

// The closest clauses that have been found for one, and how many words changed in them.
type Seeker { gap: Gap, changed: Int, closest: List<Size> = [] }

// Tries the `other` clauses for each of `own`, outward from the two places that its gap's edges
// give.
fn search(
  own: Profiles,
  other: Profiles,
  other_copies: Map<Str, Int>,
  bounds: [Pair],
  likely: [Pair],
) -> List<Seeker> {
  var seekers = List<Seeker>(), unsettled = List<Size>(), start = Pair { before: 0, after: 0 }
  for end in bounds + [Pair { before: own.phrases.size, after: other.phrases.size }] {
    for i in start.before..min(end.before + 1, own.phrases.size) {
      changed = if other_copies.has(own.phrases[i]) { identical } else { max_counted + 1 }
      seekers.push(Seeker { gap: Gap { start, end }, changed })
      if i < end.before { unsettled.push(i) }
    }

    start = Pair { before: end.before + 1, after: end.after + 1 }
  }

  var steps = 0
  for pair in likely {
    seekers[pair.before].consider(own, pair.before, other, pair.after, edit steps)
  }

  for turn in 0..=2 * (own.phrases.size + other.phrases.size) {
    away = if turn % 2 == 0 { turn / 2 } else { -(turn + 1) / 2 }
    for i in unsettled {
      // The rule depends on the first turn, so that one is always finished.
      if turn > 0 and steps > max_steps { return seekers }

      edit seeker = seekers[i]
      (top, bottom) = (i + seeker.gap.start.offset(), i + seeker.gap.end.offset())
      (low, high) = (min(top, bottom), max(top, bottom))
      if 2 * away <= high - low { seeker.consider(own, i, other, low + away, edit steps) }
      if -2 * away < high - low { seeker.consider(own, i, other, high + away, edit steps) }
    }
  }

  seekers
}

fn Seeker.consider(edit self, own: Profiles, i: Size, other: Profiles, j: Int, edit steps: Int) {
  steps += steps_to_try
  if j < 0 or j >= other.phrases.size or @closest.first() == j { return }

  if @changed == identical {
    if own.phrases[i] != other.phrases[j] { return }
  } else {
    limit = min(@changed, max_counted)
    changed =
      distance.words_changed(own.counted[i], other.counted[j], limit, edit steps) else (limit + 1)
    if changed > @changed { return }
    if changed < @changed { @closest.clear() }
    @changed = changed
  }

  @closest.push(j)
  steps += steps_to_keep
}
