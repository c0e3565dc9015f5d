// Searches a version for the old words of a rewording, outside the places where they were replaced.
import ./clauses { Clause }
import ./comparison { Rewording }
import ./concordance { Concordance }
import ./hunks { Span }
import ./speech
import ./words { Word }

const max_named_occurrences = 10

// A phrase is searched for in two ways. A word's position is its place among the `written` ones.
pub type Searched { written: Written, bare: Bare }

// All of a version's words as one run, so that a phrase is found as written even across a line
// break.
type Written {
  run: Concordance,
  starts: Map<Size, Size>,  // The position of each line's first word.
  names: List<Str>,         // The clause that each word is in.
}

// The words without their punctuation, so that a phrase is found within a line however it's
// punctuated. `origins` has the position of each one.
type Bare { run: Concordance, origins: List<Size> } where origins.size == run.texts.size

pub fn Searched.new(version: [Clause], skipped_lines: Set<Size>) -> Searched {
  from version

  Searched { written: Written(version, skipped_lines), bare: Bare(version, skipped_lines) }
}

spec fn words_of(version: [Clause], skipped_lines: Set<Size>) -> [Word] {
  version.filter(clause => not skipped_lines.has(clause.line)).flat_map(clause => clause.words)
}

spec fn spells(texts: [Text], all: [Word]) -> Bool {
  texts.size == all.size and every at, word in all { texts[at] == word.text }
}

fn Written.new(version: [Clause], skipped_lines: Set<Size>) -> Written {
  from version
  claim spells(result.run.texts, words_of(version, skipped_lines))
  claim every at, text in result.run.texts { result.run.keys[at] == words.key(text) }
  claim every line, start in result.starts {
    any at, clause in version {
      clause.line == line and start == words_of(version[..at], skipped_lines).size
    }
  }

  var texts = List<Text>(), starts = Map<Size, Size>(), names = List<Str>()
  for done, clause in version {
    invariant spells(texts, words_of(version[..done], skipped_lines))

    if skipped_lines.has(clause.line) { continue }
    starts[clause.line] = texts.size
    texts.append(clause.words.map(word => copy word.text))
    names.grow_by(clause.words.size, clause.name)
  }

  Written { run: Concordance(texts), starts, names }
}

// This is in no phrase, so it keeps the bare lines apart.
const line_break = "\n"

spec fn bare_texts(version: [Clause], skipped_lines: Set<Size>) -> [Text] {
  version.filter(clause => not skipped_lines.has(clause.line)).flat_map(clause => bare_line(clause))
}

fn bare_line(clause: Clause) -> List<Text> {
  unpunctuated(clause.words).map(word => copy word.text) + [line_break]
}

fn unpunctuated(passage: [Word]) -> List<Word> {
  passage.filter(word => not words.is_punctuation(word.text))
}

fn Bare.new(version: [Clause], skipped_lines: Set<Size>) -> Bare {
  claim result.run.texts == bare_texts(version, skipped_lines)
  claim every at, text in result.run.texts { result.run.keys[at] == words.key(text) }

  var texts = List<Text>(), origins = List<Size>(), start: Size = 0
  for done, clause in version {
    invariant texts == bare_texts(version[..done], skipped_lines)

    if skipped_lines.has(clause.line) { continue }
    texts.append(bare_line(clause))
    for at, word in clause.words {
      if not words.is_punctuation(word.text) { origins.push(start + at) }
    }

    start += clause.words.size
    origins.push(start)
  }

  Bare { run: Concordance(texts), origins }
}

// The keys of a rewording's old words, and its new words.
data Sought { keys: List<Text>, replacement: List<Text> }

fn Sought.new(before: [Word], after: [Word]) -> Sought {
  claim result.keys.size == before.size
  claim every at, word in before { result.keys[at] == words.key(word.text) }

  Sought {
    keys: before.map(word => words.key(word.text)),
    replacement: after.map(word => copy word.text),
  }
}

fn as_written(place: Rewording) -> Sought { Sought(place.old_words(), place.new_words()) }

fn as_bare(place: Rewording) -> Sought {
  Sought(unpunctuated(place.old_words()), unpunctuated(place.new_words()))
}

// How often the rarest of the old words occurs. That's a mark only if they all are.
pub spec fn Searched.count_of_rarest(self, place: Rewording) -> Int {
  max(
    @written.run.count_of_rarest(as_written(place).keys),
    @bare.run.count_of_rarest(as_bare(place).keys),
  )
}

pub fn Searched.places_to_try(self, place: Rewording) -> Int {
  claim result == @count_of_rarest(place)

  max(
    @written.run.places_to_try(as_written(place).keys),
    @bare.run.places_to_try(as_bare(place).keys),
  )
}

// Whether every occurrence of the place's old words, however punctuated, is within the `replaced`
// spans, which are given by line.
pub spec fn Searched.has_only(self, place: Rewording, replaced: [(Size, Span)]) -> Bool {
  (exact, loose) = (as_written(place), as_bare(place))
  (every at in 0..@written.run.keys.size {
    if @written.run.has_old_wording(at, exact.keys, exact.replacement) {
      every word in at..at + exact.keys.size { @written.is_within(word, replaced) }
    }
  })
    and (every at in 0..@bare.run.keys.size {
      if @bare.run.has_old_wording(at, loose.keys, loose.replacement) {
        every word in at..at + loose.keys.size { @written.is_within(@bare.origins[word], replaced) }
      }
    })
}

// Says where the place's old words occur outside the `replaced` spans.
pub fn Searched.whereabouts(self, place: Rewording, replaced: [(Size, Span)]) -> Text? {
  claim (result is none) == @has_only(place, replaced)

  // An occurrence that both searches find counts once, at its first word that isn't punctuation.
  lead = place.old_words().find_where(word => not words.is_punctuation(word.text)) else 0
  positions = @written.positions_in(replaced)
  var found = @bare.left_outside(positions, as_bare(place))
    + @written.left_outside(positions, as_written(place)).map(at => at + lead)
  found.sort()
  found.dedup()
  if found.is_empty() { return none }

  names = @written.names
  if found.size > max_named_occurrences {
    "more than {max_named_occurrences} times, first in {names[found[0]]}"
  } else {
    "in {speech.list(Set.of(found.map(at => copy names[at])).keys())}"
  }
}

// The positions of the first few occurrences that aren't wholly among the `replaced` ones.
fn Written.left_outside(self, replaced: Set<Int>, sought: Sought) -> List<Size> {
  claim result.is_empty() == every at in 0..@run.keys.size {
    if @run.has_old_wording(at, sought.keys, sought.replacement) {
      every word in at..at + sought.keys.size { replaced.has(word) }
    }
  }

  if sought.keys.is_empty() { return [] }
  @run.left_alone(
    sought.keys,
    sought.replacement,
    max_named_occurrences + 1,
    word => replaced.has(word),
  )
}

// The same, whatever their punctuation.
fn Bare.left_outside(self, replaced: Set<Int>, sought: Sought) -> List<Size> {
  claim result.is_empty() == every at in 0..@run.keys.size {
    if @run.has_old_wording(at, sought.keys, sought.replacement) {
      every word in at..at + sought.keys.size { replaced.has(@origins[word]) }
    }
  }

  if sought.keys.is_empty() { return [] }
  @run
    .left_alone(
      sought.keys,
      sought.replacement,
      max_named_occurrences + 1,
      word => replaced.has(@origins[word]),
    )
    .map(at => @origins[at])
}

spec fn Written.is_within(self, word: Int, spans: [(Size, Span)]) -> Bool {
  any (line, span) in spans {
    @starts.get(line) is some(start) and start + span.start <= word < start + span.end
  }
}

fn Written.positions_in(self, spans: [(Size, Span)]) -> Set<Int> {
  claim every word: Int { result.has(word) == @is_within(word, spans) }

  var positions = Set<Int>()
  for done, (line, span) in spans {
    start = @starts.get(line) else panic("a reworded clause is in both versions")
    for at in start + span.start..start + span.end {
      invariant every word: Int {
        positions.has(word) == (@is_within(word, spans[..done]) or start + span.start <= word < at)
      }

      positions.add(at)
    }
  }

  positions
}
