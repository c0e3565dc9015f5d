// Folds together the places where the same words were changed in the same way.
import ./clauses { Clause }
import ./comparison { Comparison, Rewording }
import ./concordance { Concordance }
import ./hunks { Span }
import ./speech
import ./words { Word }

const max_named_occurrences = 10

// How many words the searches for one account's phrases may compare in all.
const max_search_steps = 200_000_000

pub data Fold { places: List<Rewording>, reach: Reach }

// What became of the other occurrences of the old words. Each text says where they are.
pub type Reach =
  | not_repeated_replacement
  | everywhere
  | left(Text)
  | changed_otherwise(Text)
  | unsearched

// Returns the folds in the order of their first places. Labels are left out.
pub fn fold(found: Comparison, before: [Clause], after: [Clause]) -> List<Fold> {
  from found
  claim every it in result {
    are_alike(it.places) and are_among(it.places, found.rewordings)
  }

  claim every place in found.rewordings {
    place.hunk.is_label or any it in result { is_among(place, it.places) }
  }

  claim every it in result {
    (it.reach is :everywhere)
      == (replace_every_occurrence(it.places, found, before, after)
        and can_search(it.places, found, before, after))
  }

  // An occurrence that went with its whole clause wasn't left alone.
  (earlier, released) = (Searched(before, removed_lines(found)), Searched(after, Set()))
  groups = grouped(found.rewordings)
  repeated = repeated_words(groups)
  groups.map(places => Fold { places, reach: reach_of(places, earlier, released, repeated) })
}

pub spec fn replace_every_occurrence(
  places: [Rewording],
  found: Comparison,
  before: [Clause],
  after: [Clause],
) -> Bool {
  leaves_nothing(places, Searched(before, removed_lines(found)), Searched(after, Set()))
}

pub spec fn can_search(
  places: [Rewording],
  found: Comparison,
  before: [Clause],
  after: [Clause],
) -> Bool {
  (earlier, released) = (Searched(before, removed_lines(found)), Searched(after, Set()))
  first = places.first() else return false
  is_within_limit(first, earlier, released, repeated_words(grouped(found.rewordings)))
}

// The limit in NOTES.md. It has its own number and its own count, so that the code can't lower it.
spec fn is_within_limit(
  place: Rewording,
  earlier: Searched,
  released: Searched,
  repeated: Int,
) -> Bool {
  occurrences = earlier.count_of_rarest(place) + released.count_of_rarest(place)
  place.old_words().size == 1 or occurrences * repeated <= 200_000_000
}

// How many old words the repeated changes have in all.
fn repeated_words(groups: [List<Rewording>]) -> Int {
  groups.sum(places => if places.size > 1 { places[0].old_words().size } else { 0 })
}

// The search for one word always is, since it stops after the first few that it finds.
fn is_cheap(place: Rewording, earlier: Searched, released: Searched, repeated: Int) -> Bool {
  claim result == is_within_limit(place, earlier, released, repeated)

  if place.old_words().size == 1 { return true }
  (earlier.places_to_try(place) + released.places_to_try(place)) * repeated <= max_search_steps
}

fn grouped(rewordings: [Rewording]) -> List<List<Rewording>> {
  claim every places in result { are_alike(places) and are_among(places, rewordings) }
  claim every place in rewordings {
    place.hunk.is_label or any places in result { is_among(place, places) }
  }

  var groups = List<List<Rewording>>(), by_wordings = Map<(Text, Text), Size>()
  for done, place in rewordings {
    invariant every key, at in by_wordings {
      at < groups.size and groups[at].size > 0 and wordings(groups[at][0]) == key
    }

    invariant every i in 0..done {
      rewordings[i].hunk.is_label or any places in groups { is_among(rewordings[i], places) }
    }

    if place.hunk.is_label { continue }
    key = wordings(place)
    if by_wordings.get(key) is some(at) {
      groups[at].push(place)
    } else {
      by_wordings[key] = groups.size
      groups.push([place])
    }
  }

  groups
}

fn removed_lines(found: Comparison) -> Set<Size> { Set.of(found.removed.map(it => it.clause.line)) }

fn wordings(place: Rewording) -> (Text, Text) {
  (words.phrase(place.old_words()), words.phrase(place.new_words()))
}

spec fn are_alike(places: [Rewording]) -> Bool {
  every place in places { wordings(place) == wordings(places[0]) }
}

pub spec fn is_among(place: Rewording, places: [Rewording]) -> Bool {
  any other in places { identical(other, place) }
}

pub spec fn are_among(places: [Rewording], all: [Rewording]) -> Bool {
  every place in places { is_among(place, all) }
}

// Whether these places are a repeated replacement, outside which neither version has the old words.
spec fn leaves_nothing(places: [Rewording], earlier: Searched, released: Searched) -> Bool {
  if places.size < 2 { return false }

  first = places[0]
  first.old_words().size > 0
    and first.new_words().size > 0
    and released.has_only(first, places.map(it => (it.after.line, it.hunk.after)))
    and earlier.has_only(first, places.map(it => (it.before.line, it.hunk.before)))
}

fn reach_of(places: [Rewording], earlier: Searched, released: Searched, repeated: Int) -> Reach {
  claim (result is :everywhere)
    == (leaves_nothing(places, earlier, released)
      and is_within_limit(places[0], earlier, released, repeated))

  if places.size == 1 { return :not_repeated_replacement }
  first = places[0]
  if first.old_words().is_empty() or first.new_words().is_empty() {
    return :not_repeated_replacement
  }

  if not is_cheap(first, earlier, released, repeated) { return :unsearched }

  left = released.whereabouts(first, places.map(it => (it.after.line, it.hunk.after)))
  if left is some(where_left) { return :left(where_left) }

  changed = earlier.whereabouts(first, places.map(it => (it.before.line, it.hunk.before)))
  if changed is some(where_changed) { :changed_otherwise(where_changed) } else { :everywhere }
}

// The keys of a rewording's old words, and its new words.
data Sought { keys: List<Text>, replacement: List<Text> }

fn Sought.new(before: [Word], after: [Word]) -> Sought {
  claim result.keys.size == before.size
  claim every at, word in before { result.keys[at] == words.key(word.text) }

  Sought {
    keys: before.map(word => words.key(word.text)),
    replacement: after.map(word => copy word.text),
  }
}

fn as_written(place: Rewording) -> Sought { Sought(place.old_words(), place.new_words()) }

fn as_bare(place: Rewording) -> Sought {
  Sought(unpunctuated(place.old_words()), unpunctuated(place.new_words()))
}

fn unpunctuated(passage: [Word]) -> List<Word> {
  passage.filter(word => not words.is_punctuation(word.text))
}

// A phrase is searched for in two ways. In `all` a version's words are one run, so that it's found
// as written even across a line break. In `bare` it's found within a line, however it's punctuated.
type Searched {
  all: Concordance,
  bare: Concordance,
  starts: Map<Size, Size>,  // Where each line's words start.
  names: List<Str>,         // The clause that each word is in.
}

// This is in no phrase, so in `bare` it keeps the lines apart.
const line_break = "\n"

spec fn bare_texts(version: [Clause], skipped_lines: Set<Size>) -> [Text] {
  version.filter(clause => not skipped_lines.has(clause.line)).flat_map(clause => bare_line(clause))
}

fn bare_line(clause: Clause) -> List<Text> {
  unpunctuated(clause.words).map(word => copy word.text) + [line_break]
}

spec fn words_of(version: [Clause], skipped_lines: Set<Size>) -> [Word] {
  version.filter(clause => not skipped_lines.has(clause.line)).flat_map(clause => clause.words)
}

spec fn spells(texts: [Text], all: [Word]) -> Bool {
  texts.size == all.size and every at, word in all { texts[at] == word.text }
}

fn Searched.new(version: [Clause], skipped_lines: Set<Size>) -> Searched {
  from version
  claim spells(result.all.texts, words_of(version, skipped_lines))
  claim every at, text in result.all.texts { result.all.keys[at] == words.key(text) }
  claim result.bare.texts == bare_texts(version, skipped_lines)
  claim every at, text in result.bare.texts { result.bare.keys[at] == words.key(text) }
  claim every line, start in result.starts {
    any at, clause in version {
      clause.line == line and start == words_of(version[..at], skipped_lines).size
    }
  }

  var texts = List<Text>(), starts = Map<Size, Size>(), names = List<Str>()
  var bare = List<Text>(), bare_positions = List<Size>()
  for done, clause in version {
    invariant spells(texts, words_of(version[..done], skipped_lines))
    invariant bare == bare_texts(version[..done], skipped_lines)

    if skipped_lines.has(clause.line) { continue }
    starts[clause.line] = texts.size
    bare.append(bare_line(clause))
    for at, word in clause.words {
      if not words.is_punctuation(word.text) { bare_positions.push(texts.size + at) }
    }

    texts.append(clause.words.map(word => copy word.text))
    bare_positions.push(texts.size)
    names.grow_by(clause.words.size, clause.name)
  }

  positions = List<Size>.filled_by(texts.size, at => at)
  Searched {
    all: Concordance(texts, positions),
    bare: Concordance(bare, bare_positions),
    starts,
    names,
  }
}

// How often the rarest of the old words occurs. That's a mark only if they all are.
spec fn Searched.count_of_rarest(self, place: Rewording) -> Int {
  max(@all.count_of_rarest(as_written(place).keys), @bare.count_of_rarest(as_bare(place).keys))
}

fn Searched.places_to_try(self, place: Rewording) -> Int {
  claim result == @count_of_rarest(place)

  max(@all.places_to_try(as_written(place).keys), @bare.places_to_try(as_bare(place).keys))
}

spec fn Searched.is_within(self, word: Int, spans: [(Size, Span)]) -> Bool {
  any (line, span) in spans {
    @starts.get(line) is some(start) and start + span.start <= word < start + span.end
  }
}

fn Searched.positions(self, spans: [(Size, Span)]) -> Set<Int> {
  claim every word: Int { result.has(word) == @is_within(word, spans) }

  var positions = Set<Int>()
  for done, (line, span) in spans {
    start = @starts.get(line) else panic("a reworded clause is in both versions")
    for at in start + span.start..start + span.end {
      invariant every word: Int {
        positions.has(word) == (@is_within(word, spans[..done]) or start + span.start <= word < at)
      }

      positions.add(at)
    }
  }

  positions
}

// Whether every occurrence of the place's old words, however punctuated, is within the `replaced`
// spans.
spec fn Searched.has_only(self, place: Rewording, replaced: [(Size, Span)]) -> Bool {
  @has_only_in(@all, as_written(place), replaced) and @has_only_in(@bare, as_bare(place), replaced)
}

spec fn Searched.has_only_in(
  self,
  run: Concordance,
  sought: Sought,
  replaced: [(Size, Span)],
) -> Bool {
  every at in 0..run.keys.size {
    if run.has_old_wording(at, sought.keys, sought.replacement) {
      every word in at..at + sought.keys.size { @is_within(run.positions[word], replaced) }
    }
  }
}

// The positions of the first few occurrences outside the `replaced` spans, which are given by line.
fn Searched.left_in(
  self,
  run: Concordance,
  sought: Sought,
  replaced: [(Size, Span)],
) -> List<Size> {
  claim result.is_empty() == @has_only_in(run, sought, replaced)

  if sought.keys.is_empty() { return [] }
  run.left_alone(sought.keys, sought.replacement, @positions(replaced), max_named_occurrences + 1)
    .map(at => run.positions[at])
}

// Says where the place's old words occur outside the `replaced` spans.
fn Searched.whereabouts(self, place: Rewording, replaced: [(Size, Span)]) -> Text? {
  claim (result is none) == @has_only(place, replaced)

  // An occurrence that both searches find counts once, at its first word that isn't punctuation.
  lead = place.old_words().find_where(word => not words.is_punctuation(word.text)) else 0
  var found = @left_in(@bare, as_bare(place), replaced)
    + @left_in(@all, as_written(place), replaced).map(at => at + lead)
  found.sort()
  found.dedup()
  if found.is_empty() { return none }
  if found.size > max_named_occurrences {
    "more than {max_named_occurrences} times, first in {@names[found[0]]}"
  } else {
    "in {speech.list(Set.of(found.map(at => copy @names[at])).keys())}"
  }
}
