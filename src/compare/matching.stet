// Decides which clause of the earlier version became which clause of the released one. A poor guess
// makes an account longer, but can't hide a change, since a clause with no partner is read in full.
import diff
import ./clauses { Clause }
import ./words

// Positions in the two lists of clauses.
pub data Pair { before: Size, after: Size, is_moved: Bool = false }

// A pair of words that's in more clauses than this says little about which of them is meant.
const max_telling_clauses = 20
const candidates_per_clause = 3

// Returns the pairs in the released order. When two clauses change places, either can be called the
// one that moved, so `was_said_to_move` marks the released clauses to prefer.
pub fn pair_clauses(before: [Clause], after: [Clause], was_said_to_move: [Bool]) -> List<Pair> {
  var matcher = Matcher {
    pairs: [],
    is_before_paired: List.filled(before.size, false),
    is_after_paired: List.filled(after.size, false),
  }

  matcher.pair_identical(before, after)
  matcher.pair_similar(before, after)
  mark_moves(edit matcher.pairs, before.size, was_said_to_move)
  matcher.pair_in_place(before, after)
  matcher.pairs.sorted_by(pair => pair.after)
}

type Matcher { pairs: List<Pair>, is_before_paired: List<Bool>, is_after_paired: List<Bool> }

fn Matcher.is_free(self, pair: Pair) -> Bool {
  not @is_before_paired[pair.before] and not @is_after_paired[pair.after]
}

fn Matcher.add(edit self, pair: Pair) {
  @is_before_paired[pair.before] = true
  @is_after_paired[pair.after] = true
  @pairs.push(pair)
}

// Pairs clauses that differ at most in their labels and spacing, wherever they are.
fn Matcher.pair_identical(edit self, before: [Clause], after: [Clause]) {
  old_bodies = before.map(clause => words.phrase(clause.body()))
  new_bodies = after.map(clause => words.phrase(clause.body()))
  for change in diff.items(old_bodies, new_bodies) {
    if change is :same(i, j) { @add(Pair { before: i, after: j }) }
  }

  var waiting = Map<Str, List<Size>>()
  for j in reverse 0..after.size {
    if not @is_after_paired[j] { waiting.get_or_insert(new_bodies[j], []).push(j) }
  }

  for i, body in old_bodies {
    if @is_before_paired[i] or body.is_empty() { continue }
    if waiting.get_or_insert(body, []).pop() is some(j) { @add(Pair { before: i, after: j }) }
  }
}

// Pairs clauses that share most of their words, wherever they are, from the most alike down.
fn Matcher.pair_similar(edit self, before: [Clause], after: [Clause]) {
  var holders = Map<(Str, Str), List<Size>>()
  for j, clause in after {
    if @is_after_paired[j] { continue }
    for neighbors in word_pairs(clause) { holders.get_or_insert(neighbors, []).push(j) }
  }

  new_vocabularies = after.map(clause => vocabulary(clause))
  var candidates = List<(Int, Pair)>()
  for i, clause in before {
    if @is_before_paired[i] { continue }
    var votes = Map<Size, Int>()
    for neighbors in word_pairs(clause) {
      holding = holders.get(neighbors) else continue
      if holding.size <= max_telling_clauses {
        for j in holding { votes.increment(j) }
      }
    }

    old_vocabulary = vocabulary(clause)
    for entry in votes.entry_list()
        .sorted_by(entry => -entry.value)
        .first_items(candidates_per_clause) {
      alike = percent_alike(old_vocabulary, new_vocabularies[entry.key])
      if alike >= 60 {
        candidates.push((alike + entry.value, Pair { before: i, after: entry.key }))
      }
    }
  }

  // A clause with two equally good partners is left to be paired by its place.
  candidates.sort_by(candidate => -candidate.0)
  for tied in candidates.chunks_by(candidate => candidate.0) {
    free = tied.map(candidate => candidate.1).filter(pair => @is_free(pair))
    var old_uses = Map<Size, Int>(), new_uses = Map<Size, Int>()
    for pair in free {
      old_uses.increment(pair.before)
      new_uses.increment(pair.after)
    }

    for pair in free {
      if old_uses.get(pair.before) == 1 and new_uses.get(pair.after) == 1 { @add(pair) }
    }
  }
}

// Pairs what's left between each two clauses that stayed put, where less likeness will do.
fn Matcher.pair_in_place(edit self, before: [Clause], after: [Clause]) {
  var fixed = @pairs.filter(pair => not pair.is_moved), gap = Pair { before: 0, after: 0 }
  fixed.push(Pair { before: before.size, after: after.size })
  for end in fixed {
    var removed = List<Size>(), added = List<Size>()
    for i in gap.before..end.before {
      if not @is_before_paired[i] { removed.push(i) }
    }

    for j in gap.after..end.after {
      if not @is_after_paired[j] { added.push(j) }
    }

    (old_texts, new_texts) = (removed.map(i => before[i].text), added.map(j => after[j].text))
    for (i, j) in diff.pair_lines(old_texts, new_texts, text => text.bytes) {
      pair = Pair { before: removed[i], after: added[j] }
      if could_be_revision(before[pair.before], after[pair.after]) { @add(pair) }
    }

    gap = Pair { before: end.before + 1, after: end.after + 1 }
  }
}

fn could_be_revision(before: Clause, after: Clause) -> Bool {
  (old_words, new_words) = (vocabulary(before), vocabulary(after))
  are_headings = old_words.size <= 3 and new_words.size <= 3
  one_holds_the_other = old_words.has_all(new_words) or new_words.has_all(old_words)
  are_headings or one_holds_the_other or percent_alike(old_words, new_words) >= 40
}

fn vocabulary(clause: Clause) -> Set<Str> {
  Set.of(clause.body().map(word => word.text).filter(word => not words.is_mark(word)))
}

fn word_pairs(clause: Clause) -> Set<(Str, Str)> {
  body = clause.body()
  var found = Set<(Str, Str)>()
  for at in 1..body.size { found.add((body[at - 1].text, body[at].text)) }
  found
}

fn percent_alike(a: Set<Str>, b: Set<Str>) -> Int {
  if a.is_empty() { 0 } else { 200 * a.count(word => b.has(word)) / (a.size + b.size) }
}

// A run of pairs that are in order in both versions, named by its last pair.
data Run { weight: Int = 0, last: Size? = none }

// Sorts the pairs into the released order, and marks all but the heaviest run as moved.
fn mark_moves(edit pairs: List<Pair>, before_size: Size, was_said_to_move: [Bool]) {
  pairs.sort_by(pair => pair.after)

  // A Fenwick tree of the heaviest run that ends before each of the earlier clauses.
  var heaviest = List.filled(before_size + 1, Run {}), previous = List<Size?>()
  for at, pair in pairs {
    run = heaviest_before(heaviest, pair.before)
    previous.push(run.last)
    weight = run.weight + if was_said_to_move[pair.after] { 1 } else { pairs.size + 1 }
    var node = pair.before + 1
    while node < heaviest.size {
      if weight > heaviest[node].weight { heaviest[node] = Run { weight, last: at } }
      node += node & -node
    }
  }

  for edit pair in pairs { pair.is_moved = true }
  var staying = heaviest_before(heaviest, before_size).last
  while staying is some(at) {
    pairs[at].is_moved = false
    staying = previous[at]
  }
}

fn heaviest_before(heaviest: [Run], end: Size) -> Run {
  var best = Run {}, node: Int = end
  while node > 0 {
    if heaviest[node].weight > best.weight { best = heaviest[node] }
    node -= node & -node
  }

  best
}
