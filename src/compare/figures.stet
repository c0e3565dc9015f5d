// Pairs like clauses that kept their order and got new figures. A clause that takes its neighbor's
// figure can be closer to that neighbor than to its own revision, or even identical to it.
import diff
import ./clauses { Clause }
import ./matching { Pair, Said }
import ./topics
import ./words

// A clause's wording, as its figures and the frame around them. Like clauses have the same frame.
data Form { at: Size, frame: Text, figures: List<Text> }

// A figure can be several words, as "forty-five (45)" is. It leaves an empty word in the frame.
fn form_of(clause: Clause, at: Size) -> Form {
  var frame = List<Str>(), figures = List<Text>()
  for i in clause.words.size - clause.wording().size..clause.words.size {
    word = clause.words[i].text
    if not clause.listed_references.has(i) and topics.is_figure(clause.words, i) {
      var start = i
      while frame.last() is some(last) and topics.can_lead_figure(last) {
        _ = frame.pop()
        start -= 1
      }

      if frame.last() != "" {
        frame.push("")
        figures.push("")
      }

      figures[figures.size - 1].add(" {words.phrase(clause.words[start..i + 1])}")
    } else {
      frame.push(word)
    }
  }

  // How an item ends, as in "; and", depends only on its place in its list.
  while frame.last() is some(last) and (words.is_mark(last) or last is "and" | "or") {
    _ = frame.pop()
  }

  Form { at, frame: frame.join(" "), figures }
}

fn by_frame(version: [Clause]) -> Map<Text, List<Form>> {
  List
    .filled_by(version.size, at => form_of(version[at], at))
    .filter(form => not form.figures.is_empty())
    .group_by(form => copy form.frame)
}

// Returns only the pairs whose figure changed.
pub fn repriced_pairs(before: [Clause], after: [Clause], said: Said) -> List<Pair> {
  released = by_frame(after)
  var found = List<Pair>()
  for frame, old_forms in by_frame(before) {
    if released.get(frame) is some(new_forms) { found.append(in_order(old_forms, new_forms, said)) }
  }

  found
}

// Pairs the like clauses first with first, or not at all if some of them seem to have come, gone or
// moved. Two new figures in one, such as its year and its rent, suggest that it's another clause.
fn in_order(before: [Form], after: [Form], said: Said) -> List<Pair> {
  if before.size != after.size or has_move(before, after, said) { return [] }

  var pairs = List<Pair>()
  for at, earlier in before {
    if earlier.figures == after[at].figures { continue }
    pair = Pair { before: earlier.at, after: after[at].at }
    new_figures =
      List.filled_by(earlier.figures.size, i => earlier.figures[i] != after[at].figures[i])
    is_repriced = new_figures.count(it => it) == 1
      and said.to_go[pair.before] == said.to_come[pair.after]
      and pair.offset() == (pairs.first() else pair).offset()
    if not is_repriced { return [] }
    pairs.push(pair)
  }

  pairs
}

// Whether one with the same figures as before has passed another, or was said to move.
fn has_move(before: [Form], after: [Form], said: Said) -> Bool {
  (old_figures, new_figures) =
    (before.map(form => form.figures.join("\n")), after.map(form => form.figures.join("\n")))
  var removed = Set<Str>(), added = Set<Str>()
  for change in diff.items(old_figures, new_figures) {
    match change {
      :removed(i) => { removed.add(old_figures[i]) }
      :added(j) => { added.add(new_figures[j]) }
      :same(_, j) => if said.to_move[after[j].at] { return true }
    }
  }

  removed.has_any(added)
}
