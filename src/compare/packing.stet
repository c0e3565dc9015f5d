// Gathers rewordings into fewer quotations, when a release has no room to declare them one by one.
import ./comparison { Rewording }
import ./hunks { Hunk, Span }
import ./words { Word }

// The old words and the new that one declaration quotes, and how many rewordings it covers.
pub data QuotedChange { before: [Word], after: [Word], covered: Int }

fn quoted_change(place: Rewording, hunk: Hunk, covered: Int = 1) -> QuotedChange {
  from place

  QuotedChange { before: hunk.before.of(place.before), after: hunk.after.of(place.after), covered }
}

fn QuotedChange.phrases(self) -> (Text, Text) { words.phrases(@before, @after) }

// A replacement that's made in several places, and their positions.
pub data Repeat { change: QuotedChange, positions: List<Size> }

// Only a replacement can say "everywhere". So words that come or go are quoted with the word before
// them or the word after, whichever more places have.
pub fn repeats(places: [Rewording]) -> List<Repeat> {
  from places

  choices = places.map(place => as_replacements(place))
  var uses = Map<(Text, Text), Int>(), found = Map<(Text, Text), Repeat>()
  for of_place in choices {
    for choice in of_place { uses.increment(choice.phrases()) }
  }

  for at, of_place in choices {
    chosen = of_place.max_by(it => uses.get(it.phrases()) else 0) else continue
    edit repeat = found.get_or_insert(chosen.phrases(), Repeat { change: chosen, positions: [] })
    repeat.positions.push(at)
    repeat.change.covered = repeat.positions.size
  }

  found.values().filter(it => it.positions.size > 1)
}

fn as_replacements(place: Rewording) -> List<QuotedChange> {
  from place

  Hunk { before, after, .. } = place.hunk
  if before.size() > 0 and after.size() > 0 { return [quoted_change(place, place.hunk)] }

  var found = List<QuotedChange>()
  if is_same_word(place, before.start - 1, after.start - 1) {
    found.push(quoted_change(place, widened(place.hunk, 1, 0)))
  }

  if is_same_word(place, before.end, after.end) {
    found.push(quoted_change(place, widened(place.hunk, 0, 1)))
  }

  found
}

fn is_same_word(place: Rewording, old_at: Int, new_at: Int) -> Bool {
  place.before.words.get(old_at) is some(word) and place.after.words.get(new_at)?.text == word.text
}

fn widened(hunk: Hunk, left: Int, right: Int) -> Hunk {
  Hunk {
    before: Span { start: hunk.before.start - left, end: hunk.before.end + right },
    after: Span { start: hunk.after.start - left, end: hunk.after.end + right },
  }
}

// Joins the places in a clause, the nearest first, until there are `count` quoted changes. It goes
// on while half of the `bytes` are spare, to leave room for mending the list. If those would
// quote more than `bytes`, some will have to be left out, so none grows past `fair_bytes`.
pub fn joined(places: [Rewording], count: Int, bytes: Int, fair_bytes: Int) -> List<QuotedChange> {
  from places

  var gaps = List<(Int, Size)>(), total = places.sum(it => bytes_from(it, it))
  for at in 1..places.size {
    (left, right) = (places[at - 1], places[at])
    if left.after.line != right.after.line { continue }
    gaps.push((bytes_from(left, right) - bytes_from(left, left) - bytes_from(right, right), at))
  }

  var goes_on = Set<Size>()
  for (gap, at) in gaps.sorted() {
    if places.size - goes_on.size <= count and total + gap > bytes / 2 { break }
    goes_on.add(at)
    total += gap
  }

  is_too_long = total > bytes
  var found = List<QuotedChange>(), start = 0
  for end in 1..=places.size {
    if goes_on.has(end)
        and not (is_too_long and bytes_from(places[start], places[end]) > fair_bytes) {
      continue
    }

    found.push(quoted_change(places[start], spanning(places[start], places[end - 1]), end - start))
    start = end
  }

  found
}

fn spanning(first: Rewording, last: Rewording) -> Hunk {
  Hunk {
    before: Span { start: first.hunk.before.start, end: last.hunk.before.end },
    after: Span { start: first.hunk.after.start, end: last.hunk.after.end },
  }
}

// How much is quoted from one place through a later one in its clause.
fn bytes_from(first: Rewording, last: Rewording) -> Int {
  whole = quoted_change(first, spanning(first, last))
  bytes_in(whole.before) + bytes_in(whole.after)
}

fn bytes_in(quoted: [Word]) -> Int {
  if quoted.is_empty() { 0 } else { quoted[quoted.size - 1].end() - quoted[0].start }
}
