// Makes a line that has some of its rewrites, and not the others. Two rewrites that touch share the
// spacing between them, so applying one alone could make "TheSeller" of "The" and "Seller".
import ./edits { Rewrite }
import ./hunks { Span }
import ./words { Word }

// One version of the line.
data Line { text: Str, words: List<Word> }

fn Line.new(text: Str) -> Line { Line { text, words: words.split(text) } }

// The spacing before a word, or after the last.
fn Line.gap(self, at: Int) -> Str {
  @text[(@words.get(at - 1)?.end() else 0)..(@words.get(at)?.start else @text.size)]
}

fn Line.span(self, at: Size, size: Size) -> Span {
  Span {
    start: @words.partition_point(word => word.start < at),
    end: @words.partition_point(word => word.start < at + size),
  }
}

// `rewrites` are all of the line's, in order, each with whether it's kept.
pub fn spliced(line: Str, rewrites: [(Rewrite, Bool)]) -> Text {
  if rewrites.all(it => not it.1) { return line }
  revised = edits.rewritten(line, rewrites.map(it => it.0)) else panic("an account's edits fit")
  if rewrites.all(it => it.1) { return revised }

  (earlier, released) = (Line(line), Line(revised))
  var made = Spliced { gap: earlier.gap(0) }, done = 0, last: (Bool, Presence)? = none
  for (rewrite, is_kept) in rewrites {
    old_span = earlier.span(rewrite.at, rewrite.before.size)
    new_span = released.span(rewrite.to_at, rewrite.after.size)
    source = if is_kept { released } else { earlier }
    (span, other) = if is_kept { (new_span, old_span) } else { (old_span, new_span) }
    presence = presence_of(span, other)
    made.add(earlier, Span { start: done, end: old_span.start })
    if old_span.start == done and last is some((was_kept, left)) {
      if was_kept != is_kept {
        made.gap = gap_between(left, presence, made.gap, source.gap(span.start))
      }
    } else {
      made.gap = source.gap(span.start)
    }

    made.add(source, span)
    done = old_span.end
    last = (is_kept, presence)
  }

  made.add(earlier, Span { start: done, end: earlier.words.size })
  made.parted()
}

// What a rewrite leaves in the line: nothing, words that the other version lacks, or words in the
// place of others.
type Presence = absent | extra | exchanged

fn presence_of(chosen: Span, other: Span) -> Presence {
  if chosen.size() == 0 { :absent } else if other.size() == 0 { :extra } else { :exchanged }
}

// Where two rewrites touch, and only one is kept, each has its own version's spacing there. Words
// that come or go take their spacing with them.
fn gap_between(left: Presence, right: Presence, left_gap: Str, right_gap: Str) -> Text {
  (narrow, wide) = if left_gap.size <= right_gap.size {
    (left_gap, right_gap)
  } else {
    (right_gap, left_gap)
  }

  match (left, right) {
    (:absent, :absent) | (:exchanged, :exchanged) => narrow
    (:extra, :extra) => wide
    (:absent, _) | (:extra, :exchanged) => left_gap
    (_, :absent) | (:exchanged, :extra) => right_gap
  }
}

// The line so far, where each of its words starts and ends, and the spacing that comes next.
type Spliced { text: Text = "", bounds: List<(Size, Size)> = [], gap: Text }

fn Spliced.add(edit self, source: Line, span: Span) {
  for at in span.start..span.end {
    @text.add(@gap)
    @bounds.push((@text.size, @text.size + source.words[at].text.size))
    @text.add(source.words[at].text)
    @gap = source.gap(at + 1)
  }
}

// The whole line, with a space before each word that would otherwise be read as part of another, or
// lose its minus sign to a hyphen.
fn Spliced.parted(self) -> Text {
  whole = @text + @gap
  read_ends = Map.of(words.split(whole), word => (word.start, word.end()))
  var text = "", done = 0
  for (start, end) in @bounds {
    if read_ends.get(start) is some(read_end) and read_end >= end { continue }
    text.add("{whole[done..start]} ")
    done = start
  }

  text + whole[done..]
}
