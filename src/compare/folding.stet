// Folds together the places where the same words were changed in the same way.
import ./clauses { Clause }
import ./comparison { Comparison, Rewording }
import ./concordance { Concordance }
import ./hunks { Span }
import ./words

pub data Fold { places: List<Rewording>, reach: Reach }

// What became of the other occurrences of the old words. Each list has the names of clauses.
pub type Reach =
  | not_repeated_replacement
  | everywhere
  | left_in(List<Text>)
  | changed_otherwise_in(List<Text>)

// Returns the folds in the order of their first places. Labels are left out.
pub fn fold(found: Comparison, before: [Clause], after: [Clause]) -> List<Fold> {
  from found

  var groups = Map<(Text, Text), List<Rewording>>()
  for place in found.rewordings {
    if place.hunk.is_label { continue }
    groups.get_or_insert((words.phrase(place.old_words()), words.phrase(place.new_words())), [])
      .push(place)
  }

  // An occurrence that went with its whole clause wasn't left alone.
  earlier = Searched(before, Set.of(found.removed.map(it => it.clause.line)))
  released = Searched(after, Set())
  groups.map((_, places) => Fold { places, reach: reach_of(places, earlier, released) })
}

fn reach_of(places: [Rewording], earlier: Searched, released: Searched) -> Reach {
  (old_words, new_words) = (places[0].old_words(), places[0].new_words())
  if places.size == 1 or old_words.is_empty() or new_words.is_empty() {
    return :not_repeated_replacement
  }

  sought = old_words.map(word => concordance.key(word.text))
  replacement = new_words.map(word => copy word.text)
  left =
    released.clauses_with(sought, replacement, places.map(it => (it.after.line, it.hunk.after)))
  if not left.is_empty() { return :left_in(left) }

  changed =
    earlier.clauses_with(sought, replacement, places.map(it => (it.before.line, it.hunk.before)))
  if changed.is_empty() { :everywhere } else { :changed_otherwise_in(changed) }
}

// A version's words as one run, so that a phrase is found even across a line break.
type Searched {
  all: Concordance,
  starts: Map<Size, Size>,  // Where each line's words start.
  names: List<Str>,         // The clause that each word is in.
}

fn Searched.new(version: [Clause], skipped_lines: Set<Size>) -> Searched {
  from version

  var texts = List<Text>(), starts = Map<Size, Size>(), names = List<Str>()
  for clause in version {
    if skipped_lines.has(clause.line) { continue }
    starts[clause.line] = texts.size
    for word in clause.words {
      texts.push(word.text)
      names.push(clause.name)
    }
  }

  Searched { all: Concordance(texts), starts, names }
}

// The clauses in which the phrase occurs outside the `replaced` spans, which are given by line.
fn Searched.clauses_with(
  self,
  sought: [Text],
  replacement: [Text],
  replaced: [(Size, Span)],
) -> List<Text> {
  var positions = Set<Int>()
  for (line, span) in replaced {
    start = @starts.get(line) else panic("a reworded clause is in both versions")
    for at in span.start..span.end { positions.add(start + at) }
  }

  var found = @all.left_alone(sought, replacement, positions).map(at => @names[at])
  found.dedup()
  found.map(name => copy name)
}
