// Decides whether one admitted change accounts for some of a clause's rewordings.
import ./comparison { Rewording }
import ./hunks { Hunk }
import ./words { Word }

// Adding "costs," before "fees" can be found as adding ", costs" a word sooner. This is how far
// such a change may have slid.
const max_slide = 12

// How many more words may be compared. Repetitive text and declarations could otherwise be crafted
// to take so long that the recipient never hears the account.
pub type Effort { left: Int }

pub fn Effort.new(comparisons: Int) -> Effort { Effort { left: comparisons } }

pub fn Effort.is_spent(self) -> Bool { @left <= 0 }

pub fn Effort.spend(edit self, comparisons: Int) { @left -= comparisons }

fn Effort.starts_with(edit self, whole: [Word], start: [Word]) -> Bool {
  claim result == words.has_at(whole, 0, start)

  shared = words.shared_start(whole, start)
  @left -= shared + 1
  shared == start.size
}

// Whether the rewordings from `start` up to `end` are in one clause, and have the same effect as
// changing `before` to `after` at one place in it.
pub spec fn is_cover(
  places: [Rewording],
  start: Int,
  end: Int,
  before: [Word],
  after: [Word],
) -> Bool {
  0 <= start < end <= places.size
    and (every i in start..end { places[i].after.line == places[start].after.line })
    and any at in 0..=places[start].before.words.size {
      is_cover_at(places[start], places[end - 1].hunk, at, before, after)
    }
}

// Both quotations are there, and the words between their edges and the rewordings' are unchanged.
spec fn is_cover_at(first: Rewording, last: Hunk, at: Int, before: [Word], after: [Word]) -> Bool {
  (shift, last_shift) =
    (first.hunk.after.start - first.hunk.before.start, last.after.end - last.before.end)
  words.has_at(first.before.words, at, before)
    and words.has_at(first.after.words, at + shift, after)
    and last_shift - shift == after.size - before.size
    and is_kept(first, at, first.hunk.before.start, shift)
    and is_kept(first, at + before.size, last.before.end, last_shift)
}

spec fn is_kept(place: Rewording, a: Int, b: Int, shift: Int) -> Bool {
  (start, end) = (min(a, b), max(a, b))
  0 <= start
    and end <= place.before.words.size
    and words.has_at(place.after.words, start + shift, place.before.words[start..end])
}

// If changing `before` to `after`, and nothing else, has the same effect as the rewordings from
// `start` up to some end, returns that end.
pub fn end_of_cover(
  places: [Rewording],
  start: Size,
  before: [Word],
  after: [Word],
  edit effort: Effort,
) -> Size? {
  claim if result is some(end) { is_cover(places, start, end, before, after) }

  first = places[start]
  (old_words, new_words) = (first.before.words[..], first.after.words[..])
  growth = after.size - before.size
  shift = first.hunk.after.start - first.hunk.before.start

  // "3(a)" is reworded whole, so a quotation of its "(a)" begins later than the rewording does.
  is_whole_path = first.hunk.is_label and first.before.has_whole_path()
  slide = if growth == 0 and not is_whole_path { 0 } else { max_slide }

  shared = words.shared_start(before, after)
  effort.left -= shared + 1
  expected = first.hunk.before.start - shared
  earliest = max(expected - slide, max(0, -shift))
  latest = min(expected + slide, min(old_words.size, new_words.size - shift))
  for at in earliest..=latest {
    is_quoted = effort.starts_with(old_words[at..], before)
      and effort.starts_with(new_words[at + shift..], after)
      and is_unchanged(first, at, first.hunk.before.start, shift, edit effort)
    if not is_quoted { continue }

    quote_end = at + before.size
    for i in start..places.size {
      last = places[i].hunk
      if places[i].after.line != first.after.line or last.before.start > quote_end + slide { break }
      if last.after.end - last.before.end == shift + growth
          and is_unchanged(first, quote_end, last.before.end, shift + growth, edit effort) {
        return i + 1
      }
    }
  }

  none
}

// Whether the earlier words between `a` and `b` are in the released clause, `shift` words later.
fn is_unchanged(place: Rewording, a: Int, b: Int, shift: Int, edit effort: Effort) -> Bool {
  claim result == is_kept(place, a, b, shift)

  (start, end) = (min(a, b), max(a, b))
  effort.starts_with(place.after.words[start + shift..], place.before.words[start..end])
}
