// Decides which clause of the earlier version became which clause of the released one. A poor guess
// makes an account longer, but can't hide a change, since a clause with no partner is read in full.
import diff
import ./clauses { Clause }
import ./closeness { Close }
import ./figures
import ./words

// Positions in the two lists of clauses.
pub data Pair { before: Size, after: Size, is_moved: Bool = false }

pub fn Pair.offset(self) -> Int { @after - @before }

pub fn Pair.flipped(self) -> Pair { Pair { before: @after, after: @before } }

// For each clause, whether the sender said that it was removed, or that it was added or moved.
pub data Said { to_go: List<Bool>, to_come: List<Bool>, to_move: List<Bool> }

// A pair of words that's in more clauses than this says little about which of them is meant.
const max_telling_clauses = 20
const candidates_per_clause = 3

// Returns the pairs in the released order. Where the texts can be read in two ways, as when two
// clauses change places, what was `said` decides.
pub fn pair_clauses(before: [Clause], after: [Clause], said: Said) -> List<Pair> {
  (old_profiles, new_profiles) = closeness.profiles(before, after)
  unchanged = diff.items(old_profiles.phrases, new_profiles.phrases).filter_map(change => {
    if change is :same(i, j) { some(Pair { before: i, after: j }) } else { none }
  })

  var rough = Matcher(before.size, after.size)
  rough.pair_identical(old_profiles.phrases, new_profiles.phrases, unchanged)
  similar = rough.similar_pairs(before, after)
  close = closeness.closest_pairs(old_profiles, new_profiles, unchanged, similar.map(it => it.1))
  repriced = figures.repriced_pairs(before, after, said)

  var matcher = Matcher(before.size, after.size)
  matcher.pair_runs(unchanged + repriced, close, said)
  matcher.add_free(repriced)
  matcher.pair_identical(old_profiles.phrases, new_profiles.phrases, unchanged)
  matcher.pair_similar(similar)
  mark_moves(edit matcher.pairs, before.size, said.to_move)
  matcher.pair_in_place(before, after)
  matcher.pairs.sorted_by(pair => pair.after)
}

type Matcher { pairs: List<Pair>, is_before_paired: List<Bool>, is_after_paired: List<Bool> }

fn Matcher.new(before_size: Size, after_size: Size) -> Matcher {
  Matcher {
    pairs: [],
    is_before_paired: List.filled(before_size, false),
    is_after_paired: List.filled(after_size, false),
  }
}

fn Matcher.is_free(self, pair: Pair) -> Bool {
  not @is_before_paired[pair.before] and not @is_after_paired[pair.after]
}

fn Matcher.add(edit self, pair: Pair) {
  @is_before_paired[pair.before] = true
  @is_after_paired[pair.after] = true
  @pairs.push(pair)
}

fn Matcher.add_free(edit self, pairs: [Pair]) {
  for pair in pairs {
    if @is_free(pair) { @add(pair) }
  }
}

// Takes as many of the pairs as can stay in order. A run that's paired in place has one more pair
// than it has if it slips by a clause, so a tie goes to the position.
fn Matcher.pair_runs(edit self, sure_pairs: [Pair], close: [Close], said: Said) {
  var partnered = Matcher(@is_before_paired.size, @is_after_paired.size)
  for pair in sure_pairs + close.map(it => it.pair) { partnered.add(pair) }

  var preferences = sure_pairs.map(pair => (pair, sure))
  for it in close {
    if could_have_stayed(it, partnered, said) {
      preferences.push((it.pair, Int(it.gap.lines_up(it.pair))))
    }
  }

  // One more pair outweighs all the preferences.
  per_pair = sure * @is_after_paired.size + 1
  weighted = preferences
    .map(
      ((pair, preference)) => (
        pair,
        if said.to_move[pair.after] { 1 } else { per_pair + preference },
      )
    )
    .sorted_by(((pair, _)) => (pair.after, -pair.before))
  for at in heaviest_run(weighted, @is_before_paired.size) { @add(weighted[at].0) }
}

// Among equally long runs, a sure pair is preferred to one that only lines up with its gap.
const sure = 2

// Where clauses came or went, two can be closest by chance. So a pair with little in common needs a
// place that shows that it stayed.
fn could_have_stayed(close: Close, partnered: Matcher, said: Said) -> Bool {
  (pair, gap) = (close.pair, close.gap)
  if gap.is_even() and gap.lines_up(pair) { return true }

  (went, came) = (said.to_go[pair.before], said.to_come[pair.after])
  if close.is_alike { return went == came }

  has_place = gap.lines_up(pair)
    or is_between(partnered.is_before_paired, pair.before)
    or is_between(partnered.is_after_paired, pair.after)
  gap.has(pair) and has_place and not went and not came
}

// Whether the clauses on both sides of this one, if there are any, are paired.
fn is_between(is_paired: [Bool], at: Size) -> Bool {
  is_paired.get(at - 1) != false and is_paired.get(at + 1) != false
}

// Pairs clauses that differ at most in their labels and spacing, wherever they are.
fn Matcher.pair_identical(edit self, before: [Text], after: [Text], unchanged: [Pair]) {
  @add_free(unchanged)

  var waiting = Map<Str, List<Size>>()
  for j in reverse 0..after.size {
    if not @is_after_paired[j] { waiting.get_or_insert(after[j], []).push(j) }
  }

  for i, wording in before {
    if @is_before_paired[i] or wording.is_empty() { continue }
    if waiting.get_or_insert(wording, []).pop() is some(j) { @add(Pair { before: i, after: j }) }
  }
}

// The free clauses that share most of their words, wherever they are, each pair with its score.
fn Matcher.similar_pairs(self, before: [Clause], after: [Clause]) -> List<(Int, Pair)> {
  var holders = Map<(Str, Str), List<Size>>()
  for j, clause in after {
    if @is_after_paired[j] { continue }
    for neighbors in word_pairs(clause) { holders.get_or_insert(neighbors, []).push(j) }
  }

  new_vocabularies = after.map(clause => vocabulary(clause))
  var candidates = List<(Int, Pair)>()
  for i, clause in before {
    if @is_before_paired[i] { continue }
    var votes = Map<Size, Int>()
    for neighbors in word_pairs(clause) {
      holding = holders.get(neighbors) else continue
      if holding.size <= max_telling_clauses {
        for j in holding { votes.increment(j) }
      }
    }

    old_vocabulary = vocabulary(clause)
    for entry in votes.entry_list()
        .sorted_by(entry => -entry.value)
        .first_items(candidates_per_clause) {
      alike = percent_alike(old_vocabulary, new_vocabularies[entry.key])
      if alike >= 60 {
        candidates.push((alike + entry.value, Pair { before: i, after: entry.key }))
      }
    }
  }

  candidates.sorted_by(candidate => -candidate.0)
}

// Pairs from the most alike down. A clause with two equally good partners is left to be paired by
// its place.
fn Matcher.pair_similar(edit self, candidates: [(Int, Pair)]) {
  for tied in candidates.chunks_by(candidate => candidate.0) {
    free = tied.map(candidate => candidate.1).filter(pair => @is_free(pair))
    var old_uses = Map<Size, Int>(), new_uses = Map<Size, Int>()
    for pair in free {
      old_uses.increment(pair.before)
      new_uses.increment(pair.after)
    }

    for pair in free {
      if old_uses.get(pair.before) == 1 and new_uses.get(pair.after) == 1 { @add(pair) }
    }
  }
}

// Pairs what's left between each two clauses that stayed put, where less likeness will do.
fn Matcher.pair_in_place(edit self, before: [Clause], after: [Clause]) {
  var fixed = @pairs.filter(pair => not pair.is_moved), gap = Pair { before: 0, after: 0 }
  fixed.push(Pair { before: before.size, after: after.size })
  for end in fixed {
    var removed = List<Size>(), added = List<Size>()
    for i in gap.before..end.before {
      if not @is_before_paired[i] { removed.push(i) }
    }

    for j in gap.after..end.after {
      if not @is_after_paired[j] { added.push(j) }
    }

    (old_texts, new_texts) = (removed.map(i => before[i].text), added.map(j => after[j].text))
    for (i, j) in diff.pair_lines(old_texts, new_texts, text => text.bytes) {
      pair = Pair { before: removed[i], after: added[j] }
      if could_be_revision(before[pair.before], after[pair.after]) { @add(pair) }
    }

    gap = Pair { before: end.before + 1, after: end.after + 1 }
  }
}

fn could_be_revision(before: Clause, after: Clause) -> Bool {
  (old_words, new_words) = (vocabulary(before), vocabulary(after))
  are_headings = old_words.size <= 3 and new_words.size <= 3
  one_holds_the_other = old_words.has_all(new_words) or new_words.has_all(old_words)
  are_headings or one_holds_the_other or percent_alike(old_words, new_words) >= 40
}

fn vocabulary(clause: Clause) -> Set<Str> {
  Set.of(clause.body().map(word => word.text).filter(word => not words.is_mark(word)))
}

fn word_pairs(clause: Clause) -> Set<(Str, Str)> {
  body = clause.body()
  var found = Set<(Str, Str)>()
  for at in 1..body.size { found.add((body[at - 1].text, body[at].text)) }
  found
}

fn percent_alike(a: Set<Str>, b: Set<Str>) -> Int {
  if a.is_empty() { 0 } else { 200 * a.count(word => b.has(word)) / (a.size + b.size) }
}

// A run of pairs that are in order in both versions, named by its last pair.
data Run { weight: Int = 0, last: Size? = none }

// Sorts the pairs into the released order, and marks all but the heaviest run as moved.
fn mark_moves(edit pairs: List<Pair>, before_size: Size, was_said_to_move: [Bool]) {
  pairs.sort_by(pair => pair.after)
  weighted =
    pairs.map(pair => (pair, if was_said_to_move[pair.after] { 1 } else { pairs.size + 1 }))
  for edit pair in pairs { pair.is_moved = true }
  for at in heaviest_run(weighted, before_size) { pairs[at].is_moved = false }
}

// Returns positions in `weighted`, which is in the released order. Pairs that share a released
// clause have to be in the reverse of the earlier order, so that no run has two of them.
fn heaviest_run(weighted: [(Pair, Int)], before_size: Size) -> List<Size> {
  // A Fenwick tree of the heaviest run that ends before each of the earlier clauses.
  var heaviest = List.filled(before_size + 1, Run {}), previous = List<Size?>()
  for at, (pair, own_weight) in weighted {
    run = heaviest_before(heaviest, pair.before)
    previous.push(run.last)
    weight = run.weight + own_weight
    var node = pair.before + 1
    while node < heaviest.size {
      if weight > heaviest[node].weight { heaviest[node] = Run { weight, last: at } }
      node += node & -node
    }
  }

  var found = List<Size>(), staying = heaviest_before(heaviest, before_size).last
  while staying is some(at) {
    found.push(at)
    staying = previous[at]
  }

  found
}

fn heaviest_before(heaviest: [Run], end: Size) -> Run {
  var best = Run {}, node: Int = end
  while node > 0 {
    if heaviest[node].weight > best.weight { best = heaviest[node] }
    node -= node & -node
  }

  best
}
