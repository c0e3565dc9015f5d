// Compares the two versions of one clause, word by word.
import diff
import ./clauses { Clause }
import ./edits { Edit, Rewrite }
import ./words { Word }

// A range of a clause's words.
pub data Span { start: Int, end: Int }

pub fn Span.size(self) -> Int { @end - @start }

pub fn Span.of(self, clause: Clause) -> [Word] {
  from clause

  clause.words[@start..@end]
}

// The words at `before` became those at `after`. One of the two may be empty.
pub data Hunk { before: Span, after: Span, is_label: Bool = false }

// Returns the hunks in order. Two with only one word between them are joined, so that "thirty (30)"
// becoming "sixty (60)" is heard as one change.
pub fn find(before: Clause, after: Clause) -> List<Hunk> {
  (old_label, new_label) = (label_beside(before, after), label_beside(after, before))
  var found = List<Hunk>(), i: Int = old_label.size, j: Int = new_label.size
  if not words.are_same(old_label, new_label) {
    found.push(Hunk {
      before: Span { start: 0, end: i },
      after: Span { start: 0, end: j },
      is_label: true,
    })
  }

  for change in diff.items(
    before.words[old_label.size..].map(word => word.text),
    after.words[new_label.size..].map(word => word.text),
  ) {
    (old_start, new_start) = (i, j)
    if change is not :added(_) { i += 1 }
    if change is not :removed(_) { j += 1 }
    if change is :same(_, _) { continue }

    if found.last() is some(last) and not last.is_label and old_start - last.before.end <= 1 {
      found[found.size - 1].before.end = i
      found[found.size - 1].after.end = j
    } else {
      found.push(Hunk {
        before: Span { start: old_start, end: i },
        after: Span { start: new_start, end: j },
      })
    }
  }

  found
}

// The words to compare as the clause's label. "3.2 (a)" has the label "3.2", but beside "3.2(a)" it
// takes in the "(a)", or a change of spacing would be heard as one of wording. Likewise, the same
// number may be a label in only one version, because of those above it.
fn label_beside(clause: Clause, other: Clause) -> [Word] {
  from clause

  is_same_label = (other.has_whole_path() or clause.label_size == 0)
    and clause.label_size < other.label_size
    and words.starts_with(clause.body(), other.label()[clause.label_size..])
  if is_same_label { clause.words[..other.label_size] } else { clause.label() }
}

// Returns one edit for each hunk, which also covers the spacing around it.
pub fn rewrites(before: Clause, after: Clause, hunks: [Hunk]) -> List<Edit> {
  List.filled_by(hunks.size, at => {
    hunk = hunks[at]

    // The spacing between two hunks that touch belongs to the second.
    touches_next = hunks.get(at + 1)?.before.start == hunk.before.end
    rewrite(
      before,
      bytes_of(before, hunk.before, touches_next),
      after,
      bytes_of(after, hunk.after, touches_next),
    )
  })
}

// Returns an edit for each space between unchanged words that isn't as it was.
pub fn respacings(before: Clause, after: Clause, hunks: [Hunk]) -> List<Edit> {
  var found = List<Edit>(), start = 0, shift = 0
  for at in 0..=hunks.size {
    end = hunks.get(at)?.before.start else before.words.size + 1
    for i in start..end {
      old_space = bytes_of(before, Span { start: i, end: i }, false)
      new_space = bytes_of(after, Span { start: i + shift, end: i + shift }, false)
      if before.text[old_space.0..old_space.1] != after.text[new_space.0..new_space.1] {
        found.push(rewrite(before, old_space, after, new_space))
      }
    }

    if hunks.get(at) is some(hunk) {
      start = hunk.before.end + 1
      shift = hunk.after.end - hunk.before.end
    }
  }

  found
}

// The byte range of the span's words, with the spacing before them and perhaps after.
fn bytes_of(clause: Clause, span: Span, stops_at_last_word: Bool) -> (Int, Int) {
  end_of_word = if span.end == 0 { 0 } else { clause.words[span.end - 1].end() }
  (
    if span.start == 0 { 0 } else { clause.words[span.start - 1].end() },
    if stops_at_last_word {
      end_of_word
    } else {
      clause.words.get(span.end)?.start else clause.text.size
    },
  )
}

// Leaves out the spaces that both ranges begin or end with.
fn rewrite(before: Clause, old_range: (Int, Int), after: Clause, new_range: (Int, Int)) -> Edit {
  var old_text = before.text[old_range.0..old_range.1]
  var new_text = after.text[new_range.0..new_range.1]
  var skipped = 0
  while old_text.starts_with(" ") and new_text.starts_with(" ") {
    old_text = old_text[1..]
    new_text = new_text[1..]
    skipped += 1
  }

  while old_text.ends_with(" ") and new_text.ends_with(" ") {
    old_text = old_text.trim_suffix(" ")
    new_text = new_text.trim_suffix(" ")
  }

  :rewrite(Rewrite {
    line: before.line,
    at: old_range.0 + skipped,
    before: old_text,
    after: new_text,
    to_at: new_range.0 + skipped,
  })
}
