// Turns each difference into a change: its sentences, and the exact edits that they describe.
import json { Json }
import ./clauses { Clause }
import ./comparison { Comparison, LoneClause, MovedClause, Rewording }
import ./declarations { Unfound }
import ./edits { Addition, Edit, Move, Removal }
import ./folding { Fold }
import ./speech
import ./topics { Passage, Topic }
import ./words { Word }

pub type Kind = reworded | added | removed | moved | renumbered | respaced | first_version

pub data Change is Json {
  kind: Kind,
  is_undeclared: Bool = false,
  is_everywhere: Bool = false,
  topics: List<Topic> = [],
  sentences: List<Text>,
  edits: List<Edit>,
}

// Returns the changes by kind, and within a kind in the order of the contract.
pub fn describe(found: Comparison, folds: [Fold]) -> List<Change> {
  claim every change in result {
    if change.is_everywhere or change.kind is :reworded {
      any fold in folds { tells_of(change, fold) }
    }
  }

  claim if every fold in folds { folding.are_among(fold.places, found.rewordings) } {
    every change in result {
      hides_nothing(change, found) and not (found.is_all_declared() and change.is_undeclared)
    }
  }

  var all = folds.map(it => reworded(it))
  all.append(found.added.map(it => added(it)))
  all.append(found.removed.map(it => removed(it)))
  all.append(found.moves.map(it => moved(it)))
  all.append(renumbering_runs(found.rewordings).map(run => renumbered(run)))
  if not found.spacing.is_empty() { all.push(respaced(found)) }
  all
}

// Unless it's called undeclared, each of its edits is marked as declared or is one of spacing.
pub spec fn hides_nothing(change: Change, found: Comparison) -> Bool {
  change.is_undeclared
    or every made in change.edits { found.has_declared(made) or found.spacing.has(made) }
}

// The change has the fold's edits, and its flag and its sentence both say how far those reach.
pub spec fn tells_of(change: Change, fold: Fold) -> Bool {
  change.edits == fold.places.map(place => place.exact)
    and change.is_everywhere == (fold.reach is :everywhere)
    and (fold.places.size < 2 or says_extent(change.sentences, fold.places, change.is_everywhere))
}

spec fn says_extent(sentences: [Text], places: [Rewording], is_everywhere: Bool) -> Bool {
  sentences.first() is some(first)
    and if is_everywhere {
      first == "{headline(places)} everywhere, {places.size} times."
    } else {
      first == "{headline(places)} {places.size} times, in {clause_names(places)}."
    }
}

fn reworded(fold: Fold) -> Change {
  claim tells_of(result, fold)

  places = fold.places
  found = Set.of(places.flat_map(place => topics_of(place)))
  Change {
    kind: :reworded,
    is_undeclared: places.any(place => not place.is_declared),
    is_everywhere: fold.reach is :everywhere,
    topics: Topic.all.filter(topic => found.has(topic)),
    sentences: if places.size == 1 {
      one_place(places[0])
    } else {
      many_places(fold, not found.is_empty())
    },
    edits: places.map(place => place.exact),
  }
}

fn one_place(place: Rewording) -> List<Text> {
  (before, after) = (place.old_words(), place.new_words())
  var sentences: List<Text> = ["In {place.after.name}, {what_happened(before, after)}."]
  sentences.append(speech.unheard_differences(before, after))
  sentences.push(speech.ended("It now reads {speech.in_context(place.after, place.hunk.after)}"))
  sentences
}

// An amount, a date or a negation that's replaced everywhere is read in context this many times at
// most. One that's replaced only here and there always is.
const max_contexts_if_everywhere = 3

fn many_places(fold: Fold, has_topic: Bool) -> List<Text> {
  claim says_extent(result, fold.places, fold.reach is :everywhere)

  places = fold.places
  (before, after) = (places[0].old_words(), places[0].new_words())
  is_everywhere = fold.reach is :everywhere
  extent = if is_everywhere {
    "everywhere, {places.size} times"
  } else {
    "{places.size} times, in {clause_names(places)}"
  }

  var sentences: List<Text> = ["{headline(places)} {extent}."]
  sentences.append(speech.unheard_differences(before, after))
  match fold.reach {
    :left(whereabouts) => sentences.push("The old wording still appears {whereabouts}.")
    :changed_otherwise(whereabouts) => sentences.push(
      "The earlier version also had it {whereabouts}, where it is changed in another way."
    )
    :unsearched =>
      sentences.push("There was too much to search, so the old wording may still appear.")
    :everywhere | :not_repeated_replacement => {}
  }

  undeclared = places.filter(place => not place.is_declared)
  if 0 < undeclared.size < places.size {
    sentences.push(
      "It was declared, except {undeclared.size.with_noun("time", "times")} in {clause_names(undeclared)}."
    )
  }

  if has_topic and (not is_everywhere or places.size <= max_contexts_if_everywhere) {
    for place in places {
      context = speech.in_context(place.after, place.hunk.after)
      sentences.push(speech.ended("{speech.capitalized(place.after.name)} now reads {context}"))
    }
  }

  sentences
}

fn headline(places: [Rewording]) -> Text {
  speech.capitalized(what_happened(places[0].old_words(), places[0].new_words()))
}

fn clause_names(places: [Rewording]) -> Text {
  speech.list(Set.of(places.map(place => copy place.after.name)).keys())
}

fn what_happened(before: [Word], after: [Word]) -> Text {
  if before.is_empty() { return "{speech.wording(after)} is added" }
  if after.is_empty() { return "{speech.wording(before)} is removed" }
  "{speech.wording(before)} becomes {speech.wording(after)}"
}

fn topics_of(place: Rewording) -> List<Topic> {
  (before, after) = (place.hunk.before, place.hunk.after)
  topics.of_change(
    passage(place.before, before.start, before.end),
    passage(place.after, after.start, after.end),
    place.has_opposite,
  )
}

fn topics_in(lone: LoneClause) -> List<Topic> {
  clause = lone.clause
  body = passage(clause, clause.label_size, clause.words.size)
  topics.of_change(Passage { ..body, end: body.start }, body, has_opposite: false)
}

fn passage(clause: Clause, start: Int, end: Int) -> Passage {
  Passage {
    clause: clause.words,
    listed_references: clause.listed_references,
    start,
    end,
    label_size: clause.label_size,
  }
}

// A whole clause is read in full, since a shortened one could hide what matters.
fn added(lone: LoneClause) -> Change {
  clause = lone.clause
  Change {
    kind: :added,
    is_undeclared: not lone.is_declared,
    topics: topics_in(lone),
    sentences: [
      "{speech.capitalized(clause.name)} is new.",
      speech.ended("It reads {speech.quote(clause.words)}"),
    ],
    edits: [:add(Addition { to_line: clause.line, text: clause.text })],
  }
}

fn removed(lone: LoneClause) -> Change {
  clause = lone.clause
  Change {
    kind: :removed,
    is_undeclared: not lone.is_declared,
    topics: topics_in(lone),
    sentences: [
      "The former {clause.name} is removed.",
      speech.ended("It read {speech.quote(clause.words)}"),
    ],
    edits: [:remove(Removal { line: clause.line, text: clause.text })],
  }
}

fn moved(clause: MovedClause) -> Change {
  place = clause.follows.map(name => "follows {name}") else "comes first"
  Change {
    kind: :moved,
    is_undeclared: not clause.is_declared,
    sentences: [
      "The former {clause.before.name} has moved, and now {place}.",
      speech.ended("It begins {speech.opening(clause.after)}"),
    ],
    edits: [:move(Move { line: clause.before.line, to_line: clause.after.line })],
  }
}

// Groups the labels that shift by the same step, as all those after a new clause do.
fn renumbering_runs(rewordings: [Rewording]) -> List<List<Rewording>> {
  claim every run in result { folding.are_among(run, rewordings) }

  var runs = List<List<Rewording>>(), last_step: List<Int>? = none
  for place in rewordings {
    if not place.hunk.is_label { continue }
    step = step_of(place)
    if step is none or step != last_step { runs.push([]) }
    runs[runs.size - 1].push(place)
    last_step = step
  }

  runs
}

// From 4.1 to 5.1 is a step of [1], and to 4.3 is [0, 2], as it is from 4(a) to 4(c). Returns none
// if more than a number changed.
fn step_of(place: Rewording) -> List<Int>? {
  (before, after) = (place.old_words(), place.new_words())
  if before.size != after.size { return none }

  (old_number, new_number) = (place.before.number, place.after.number)
  var step = List<Int>()
  for at, word in before {
    (old_parts, new_parts) = (word.text.split('.').list(), after[at].text.split('.').list())
    if word.text == after[at].text and old_number.position(old_parts[0]) is none { continue }
    if old_parts.size != new_parts.size { return none }
    for i, part in old_parts {
      step.push((try new_number.position(new_parts[i])) - (try old_number.position(part)))
    }
  }

  while step.last() == 0 { _ = step.pop() }
  step
}

fn renumbered(run: [Rewording]) -> Change {
  (first, last) = (run[0], run[run.size - 1])
  sentence = if run.size > 1 {
    "{run.size} clauses are renumbered in step, from {first.before.name}, now {first.after.name}, to {last.before.name}, now {last.after.name}."
  } else if first.new_words().is_empty() {
    "The former {first.before.name} has lost its number."
  } else {
    speech.ended("The former {first.before.name} is now numbered {speech.quote(first.new_words())}")
  }

  Change {
    kind: :renumbered,
    is_undeclared: run.any(place => not place.is_declared),
    sentences: [sentence] + unsaid_labels(run),
    edits: run.map(place => place.exact),
  }
}

// A sentence for the labels that a listener couldn't work out from the run's first and last.
fn unsaid_labels(run: [Rewording]) -> List<Text> {
  if run is [only] {
    kept = only.new_words().map(word => word.text)
    is_heard = only.old_words().all(
      word => words.is_mark(word.text)
        or kept.has(word.text)
        or only.before.name.contains(word.text)
    )
    return if is_heard {
      []
    } else {
      [speech.ended("It was numbered {speech.quote(only.old_words())}")]
    }
  }

  var named = List<Text>()
  for at in 1..run.size - 1 {
    clause = run[at].before
    if not counts_on(run[at - 1].before, clause) or not counts_on(clause, run[at + 1].before) {
      named.push("{clause.name} is now {run[at].after.name}")
    }
  }

  if named.is_empty() { [] } else { ["Among them, {speech.list(named)}."] }
}

fn counts_on(previous: Clause, next: Clause) -> Bool {
  (previous.own_number(), next.own_number()) is (some(counted), some(number))
    and number.counts_on_from(counted)
}

// Spacing changes no words, so it needs no declaration.
fn respaced(found: Comparison) -> Change {
  sentence = if found.respaced.is_empty() {
    "The blank lines have changed."
  } else {
    "The spacing has changed in {speech.places(found.respaced)}."
  }

  Change { kind: :respaced, sentences: [sentence], edits: found.spacing }
}

// With nothing to compare it to, a version is one change.
pub fn first_version(found: Comparison) -> Change {
  Change {
    kind: :first_version,
    sentences: [
      "The whole text is new to you.",
      "It has {found.added.size.with_noun("paragraph", "paragraphs")} to read.",
    ],
    edits: found.added.flat_map(it => added(it).edits) + found.spacing,
  }
}

// A sentence for each declared change that isn't among the differences.
pub fn not_found(unfound: Unfound) -> List<Text> {
  (
    unfound.admissions.map(it => what_happened(it.before, it.after))
      + unfound.moves.map(opening => "{speech.quote(opening)} moves")
  ).map(statement => speech.ended("Declared, but not found: {statement}"))
}
