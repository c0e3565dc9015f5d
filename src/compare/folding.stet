// Folds together the places where the same words were changed in the same way.
import ./clauses { Clause }
import ./comparison { Comparison, Rewording }
import ./concordance { Concordance }
import ./hunks { Span }
import ./speech
import ./words

const max_named_occurrences = 10

pub data Fold { places: List<Rewording>, reach: Reach }

// What became of the other occurrences of the old words. Each text says where they are.
pub type Reach = not_repeated_replacement | everywhere | left(Text) | changed_otherwise(Text)

// Returns the folds in the order of their first places. Labels are left out.
pub fn fold(found: Comparison, before: [Clause], after: [Clause]) -> List<Fold> {
  from found

  var groups = Map<(Text, Text), List<Rewording>>()
  for place in found.rewordings {
    if place.hunk.is_label { continue }
    groups.get_or_insert((words.phrase(place.old_words()), words.phrase(place.new_words())), [])
      .push(place)
  }

  // An occurrence that went with its whole clause wasn't left alone.
  earlier = Searched(before, Set.of(found.removed.map(it => it.clause.line)))
  released = Searched(after, Set())
  groups.map((_, places) => Fold { places, reach: reach_of(places, earlier, released) })
}

fn reach_of(places: [Rewording], earlier: Searched, released: Searched) -> Reach {
  (old_words, new_words) = (places[0].old_words(), places[0].new_words())
  if places.size == 1 or old_words.is_empty() or new_words.is_empty() {
    return :not_repeated_replacement
  }

  sought = old_words.map(word => words.plain(word.text))
  replacement = new_words.map(word => copy word.text)
  left = released.whereabouts(sought, replacement, places.map(it => (it.after.line, it.hunk.after)))
  if left is some(where_left) { return :left(where_left) }

  changed =
    earlier.whereabouts(sought, replacement, places.map(it => (it.before.line, it.hunk.before)))
  if changed is some(where_changed) { :changed_otherwise(where_changed) } else { :everywhere }
}

// A version's words as one run, so that a phrase is found even across a line break.
type Searched {
  all: Concordance,
  starts: Map<Size, Size>,  // Where each line's words start.
  names: List<Str>,         // The clause that each word is in.
}

fn Searched.new(version: [Clause], skipped_lines: Set<Size>) -> Searched {
  from version

  var texts = List<Text>(), starts = Map<Size, Size>(), names = List<Str>()
  for clause in version {
    if skipped_lines.has(clause.line) { continue }
    starts[clause.line] = texts.size
    for word in clause.words {
      texts.push(word.text)
      names.push(clause.name)
    }
  }

  Searched { all: Concordance(texts), starts, names }
}

// Says where the phrase occurs outside the `replaced` spans, which are given by line.
fn Searched.whereabouts(
  self,
  sought: [Text],
  replacement: [Text],
  replaced: [(Size, Span)],
) -> Text? {
  var positions = Set<Int>()
  for (line, span) in replaced {
    start = @starts.get(line) else panic("a reworded clause is in both versions")
    for at in span.start..span.end { positions.add(start + at) }
  }

  found = @all.left_alone(sought, replacement, positions, max_named_occurrences + 1)
  if found.is_empty() { return none }
  if found.size > max_named_occurrences {
    "more than {max_named_occurrences} times, first in {@names[found[0]]}"
  } else {
    "in {speech.list(Set.of(found.map(at => copy @names[at])).keys())}"
  }
}
