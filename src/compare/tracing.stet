// Follows each word through several releases. Comparing just the first text with the last can't
// tell which release made an edit, and so whether that one declared it.
import ./clauses { Clause }
import ./comparison { Comparison, Rewording }
import ./hunks { Span }
import ./words

// Each release takes a comparison of its own, so these limit the texts between the first and last.
const max_texts = 50
const max_bytes = 2_000_000

pub fn can_follow(between: [Text]) -> Bool {
  between.size <= max_texts and between.sum(text => text.size) <= max_bytes
}

// An `origin` is a position in the first version. What an undeclared edit touched is silent.
data WordTrace { origin: Int? = none, is_silent: Bool = false }
data ClauseTrace { origin: Size?, words: List<WordTrace>, is_placed_silently: Bool = false }

// The maps are by line. `lost` says which of the first version's words went silently.
pub type Trail {
  latest: Map<Size, ClauseTrace>,
  lost: Map<Size, List<Bool>>,

  // Another comparison may take any clause with the same wording for the one that came or went.
  added_silently: Set<Text> = Set(),
  removed_silently: Set<Text> = Set(),
}

pub fn Trail.new(first: [Clause]) -> Trail {
  Trail {
    latest: Map.of(
      first,
      clause => (
        clause.line,
        ClauseTrace {
          origin: clause.line,
          words: List.filled_by(clause.words.size, at => WordTrace { origin: at }),
        },
      ),
    ),
    lost: Map.of(first, clause => (clause.line, List.filled(clause.words.size, false))),
  }
}

fn Trail.trace_at(self, line: Size) -> edit ClauseTrace {
  @latest.get(line) else panic("each clause of the latest version has a trace")
}

fn Trail.lost_at(self, line: Size) -> edit List<Bool> {
  @lost.get(line) else panic("each clause of the first version is listed")
}

// Takes the next release's differences, marked by its own declarations.
pub fn Trail.follow(edit self, release: Comparison) {
  for places in release.rewordings.chunks_by(place => place.after.line) { @reword(places) }
  for lone in release.removed {
    line = lone.clause.line
    if not lone.is_declared { @removed_silently.add(wording_of(lone.clause)) }
    gone = copy @trace_at(line).words
    if not lone.is_declared or gone[lone.clause.label_size..].any(word => word.is_silent) {
      @lose(line, gone)
    }
  }

  for line in reordered_silently(release) { @trace_at(line).is_placed_silently = true }
  @latest = Map.of(release.kept_lines, ((line, to_line)) => (to_line, copy @trace_at(line)))
  for lone in release.added {
    is_silent = not lone.is_declared
    if is_silent { @added_silently.add(wording_of(lone.clause)) }
    @latest[lone.clause.line] = ClauseTrace {
      origin: none,
      words: List.filled(lone.clause.words.size, WordTrace { is_silent }),
      is_placed_silently: is_silent,
    }
  }
}

// Takes the rewordings of one clause. A declared edit of silent words is silent too.
fn Trail.reword(edit self, places: [Rewording]) {
  line = places[0].before.line
  earlier = copy @trace_at(line).words
  var revised = List<WordTrace>(), done = 0, cuts = List<Int>()
  for place in places {
    span = place.hunk.before
    gone = earlier[span.start..span.end]
    is_silent = not place.is_declared or gone.any(word => word.is_silent)
    revised.extend(earlier[done..span.start])
    revised.grow_by(place.hunk.after.size(), WordTrace { is_silent })
    done = span.end
    if is_silent {
      @lose(line, gone)
      if place.new_words().is_empty() and gone.any(word => word.origin is none) {
        cuts.push(revised.size)
      }
    }
  }

  revised.extend(earlier[done..])

  // A word that's cut from new wording is in neither end of the account, so its neighbors show it.
  // If those aren't new, the first version's words that once stood between them do.
  for cut in cuts {
    for at in max(cut - 1, 0)..min(cut + 1, revised.size) {
      if revised[at].origin is none { revised[at].is_silent = true }
    }

    @lose_between(line, revised.get(cut - 1), revised.get(cut))
  }

  @trace_at(line).words = revised
}

// Takes two neighbors, or none for an edge of the clause.
fn Trail.lose_between(edit self, line: Size, left: WordTrace?, right: WordTrace?) {
  origin = @trace_at(line).origin else return
  edit is_lost = @lost_at(origin)
  before_gap = if left is some(word) { word.origin else return } else { -1 }
  after_gap = if right is some(word) { word.origin else return } else { is_lost.size }
  for at in before_gap + 1..after_gap { is_lost[at] = true }
}

fn Trail.lose(edit self, line: Size, gone: [WordTrace]) {
  origin = @trace_at(line).origin else return
  edit is_lost = @lost_at(origin)
  for word in gone {
    if word.origin is some(at) { is_lost[at] = true }
  }
}

// The earlier lines of the clauses that moved undeclared, and of those that they passed, since
// another comparison may take either for the one that moved. One whose own move was declared is let
// off.
fn reordered_silently(release: Comparison) -> List<Size> {
  moved = Set.of(release.moves.filter(it => not it.is_declared).map(it => it.before.line))
  var found = List<Size>(), highest = -1, lowest = Int.max_value()
  for (line, _) in release.kept_lines {
    if moved.has(line) { highest = max(highest, line) }
    if line <= highest { found.push(line) }
  }

  for (line, _) in reverse release.kept_lines {
    if moved.has(line) { lowest = min(lowest, line) }
    if line >= lowest { found.push(line) }
  }

  declared = Set.of(release.moves.filter(it => it.is_declared).map(it => it.before.line))
  found.filter(line => not declared.has(line))
}

// Sets `is_silent` in the differences between the first version and the latest.
pub fn Trail.flag(self, edit found: Comparison) {
  for edit it in found.rewordings {
    it.is_silent =
      @went_silently(it.before, it.hunk.before) or @came_silently(it.after, it.hunk.after)
  }

  for edit it in found.added {
    it.is_silent =
      @came_silently(it.clause, to_declare(it.clause)) or @added_silently.has(wording_of(it.clause))
  }

  for edit it in found.removed {
    it.is_silent = @went_silently(it.clause, to_declare(it.clause))
      or @removed_silently.has(wording_of(it.clause))
  }

  for edit it in found.moves { it.is_silent = @trace_at(it.after.line).is_placed_silently }
}

fn Trail.went_silently(self, clause: Clause, span: Span) -> Bool {
  @lost_at(clause.line)[span.start..span.end].has(true)
}

fn Trail.came_silently(self, clause: Clause, span: Span) -> Bool {
  @trace_at(clause.line).words[span.start..span.end].any(word => word.is_silent)
}

// A whole clause can be declared without its label, unless that's all that it has.
fn to_declare(clause: Clause) -> Span {
  Span {
    start: if clause.body().is_empty() { 0 } else { clause.label_size },
    end: clause.words.size,
  }
}

fn wording_of(clause: Clause) -> Text { words.phrase(to_declare(clause).of(clause)) }
