// Counts the words that changed from one wording to another.
import ./clauses { Clause }
import ./words

// The clause's words as a person counts them. Labels and punctuation are left out, and "forty-five"
// or "1/8/27" is one word.
pub fn counted_words(clause: Clause) -> List<Str> {
  from clause

  wording = clause.wording()
  var found = List<Str>(), start: Size = 0
  for at, word in wording {
    if words.is_mark(word.text) { continue }

    is_joined = at >= 2
      and wording[at - 2].end() + 1 == word.start
      and words.is_mark(wording[at - 1].text)
      and not words.is_mark(wording[at - 2].text)
    if is_joined { _ = found.pop() } else { start = word.start }
    found.push(clause.text[start..word.end()])
  }

  found
}

// The fewest words that have to be replaced, added or removed, or none if that's over `limit`. Its
// work grows with the square of that count, and is added to `steps`.
pub fn words_changed<Word: Equal>(
  before: [Word],
  after: [Word],
  limit: Int,
  edit steps: Int,
) -> Int? {
  growth = after.size - before.size
  if growth.abs() > limit { return none }

  // This is Ukkonen's method. `reached[middle + shift]` is how many of the earlier words can be
  // turned into that many and `shift` more of the later ones, with the changes made so far.
  most = min(limit, max(before.size, after.size))
  middle = most + 1
  var reached: List<Int> = List.filled(2 * middle + 1, -1)
  for changed in 0..=most {
    var by_adding = -1
    for shift in max(-changed, -before.size)..=min(changed, after.size) {
      (by_replacing, by_removing) = (reached[middle + shift] + 1, reached[middle + shift + 1] + 1)
      end = min(before.size, after.size - shift)
      start = min(max(by_adding, max(by_replacing, by_removing)), end)
      var at = start
      while at < end and before[at] == after[at + shift] { at += 1 }
      by_adding = replace(edit reached[middle + shift], at)
      steps += 1 + at - start
    }

    if growth.abs() <= changed and reached[middle + growth] == before.size { return changed }
  }

  none
}

test "labels and punctuation aren't counted, and a joined word is one" {
  start = each("", "3. ", "3(a) ", "3.2 (a)(i) ", "(b) ")
  expect counted_words(clauses.read("{start}Pay $1,100 (net) in forty-five days, by 1/8/27.")[0])
    == ["Pay", "1,100", "net", "in", "forty-five", "days", "by", "1/8/27"]
}
