// Splits a known replacement out of a larger hunk. If "Seller" became "Vendor" throughout, then
// "Seller shall" becoming "Vendor may" is that replacement and another change, which is heard
// apart.
import ./clauses { Clause }
import ./hunks { Hunk, Span }
import ./words { Word }

// Longer replacements aren't looked for inside other hunks.
const max_known_words = 6

// How sure it is that each replacement is one change, by its old words and then its new ones.
pub type Known { weights: Map<Text, Map<Text, Int>> }

pub fn Known.new() -> Known { Known { weights: Map() } }

// An addition or a removal such as "the" is too likely to repeat by chance, so it isn't counted.
pub fn Known.count(edit self, before: [Word], after: [Word]) {
  if before.is_empty() or after.is_empty() { return }
  @weights.get_or_insert(words.phrase(before), Map()).increment(words.phrase(after))
}

// This outweighs any number of repeats, so call it after counting them.
pub fn Known.declare(edit self, before: [Word], after: [Word]) {
  whole = Hunk {
    before: Span { start: 0, end: before.size },
    after: Span { start: 0, end: after.size },
  }

  core = trimmed(before, after, whole) else return
  outcome = words.phrase(after[core.after.start..core.after.end])
  @weights.get_or_insert(words.phrase(before[core.before.start..core.before.end]), Map())
    .put(outcome, Int.max_value())
}

pub fn Known.split(self, before: Clause, after: Clause, hunk: Hunk) -> List<Hunk> {
  if hunk.is_label { return [hunk] }

  var pieces = List<Hunk>(), rest: Hunk? = hunk
  while rest is some(whole) {
    part = @find_in(before, after, whole) else {
      pieces.push(whole)
      break
    }

    leading = Hunk {
      before: Span { start: whole.before.start, end: part.before.start },
      after: Span { start: whole.after.start, end: part.after.start },
    }

    trailing = Hunk {
      before: Span { start: part.before.end, end: whole.before.end },
      after: Span { start: part.after.end, end: whole.after.end },
    }

    if trimmed(before.words, after.words, leading) is some(piece) { pieces.push(piece) }
    pieces.push(part)
    rest = trimmed(before.words, after.words, trailing)
  }

  pieces
}

// Returns the first part of the hunk that's better known than the whole. Its old and new words have
// to be equally far from the hunk's start or from its end.
fn Known.find_in(self, before: Clause, after: Clause, whole: Hunk) -> Hunk? {
  var to_beat = 1
  if max(whole.before.size(), whole.after.size()) <= max_known_words {
    if @weights.get(words.phrase(whole.before.of(before))) is some(outcomes) {
      to_beat = outcomes.get(words.phrase(whole.after.of(after))) else 1
    }
  }

  for start in whole.before.start..=whole.before.end {
    for end in start..=min(start + max_known_words, whole.before.end) {
      old_span = Span { start, end }
      outcomes = @weights.get(words.phrase(old_span.of(before))) else continue
      is_at_edge = start == whole.before.start or end == whole.before.end
      for size in 0..=max_known_words {
        if (size == 0 or start == end) and not is_at_edge { continue }
        from_start = whole.after.start + (start - whole.before.start)
        from_end = whole.after.end - (whole.before.end - end) - size
        for new_start in [from_start, from_end] {
          new_span = Span { start: new_start, end: new_start + size }
          if new_start < whole.after.start or new_span.end > whole.after.end { continue }
          if outcomes.get(words.phrase(new_span.of(after))) is some(weight) and weight > to_beat {
            return Hunk { before: old_span, after: new_span }
          }
        }
      }
    }
  }

  none
}

// Leaves out the words that both sides begin or end with. Returns none if that's all of them.
fn trimmed(before: [Word], after: [Word], hunk: Hunk) -> Hunk? {
  var old_span = hunk.before, new_span = hunk.after
  shared =
    words.shared_start(before[old_span.start..old_span.end], after[new_span.start..new_span.end])
  old_span.start += shared
  new_span.start += shared
  while old_span.size() > 0
      and new_span.size() > 0
      and before[old_span.end - 1].text == after[new_span.end - 1].text {
    old_span.end -= 1
    new_span.end -= 1
  }

  if old_span.size() == 0 and new_span.size() == 0 {
    none
  } else {
    Hunk { before: old_span, after: new_span }
  }
}
