// Follows each clause through several releases: its words, its coming and going, and with
// silent_moves.stet its place. Comparing just the first text with the last can't tell which release
// made an edit, and so whether that one declared it.
import ./clauses { Clause }
import ./comparison { Comparison, Rewording }
import ./declarations { Statement }
import ./hunks { Span }
import ./marking
import ./silent_moves { Birth, Identity, MoveLog, Suspects }
import ./words

// An `origin` is a position in the first version. What an undeclared edit touched is silent.
data WordTrace { origin: Int? = none, is_silent: Bool = false }
data ClauseTrace { identity: Identity, words: List<WordTrace>, is_added_silently: Bool = false }

fn ClauseTrace.origin(self) -> Size? {
  if @identity.birth.version == 0 { @identity.birth.line } else { none }
}

// The maps are by line. `lost` says which of the first version's words went silently.
pub type Trail {
  latest: Map<Size, ClauseTrace>,
  lost: Map<Size, List<Bool>>,
  version: Int = 0,  // The latest, counted from the first.
  moves: MoveLog = MoveLog(),

  // Another comparison may take any clause with the same wording for the one that came or went.
  added_silently: Set<Text> = Set(),
  removed_silently: Set<Text> = Set(),
}

pub fn Trail.new(first: [Clause]) -> Trail {
  Trail {
    latest: Map.of(
      first,
      clause => (
        clause.line,
        ClauseTrace {
          identity: Identity {
            birth: Birth { line: clause.line },
            written: Birth { line: clause.line },
          },
          words: List.filled_by(clause.words.size, at => WordTrace { origin: at }),
        },
      ),
    ),
    lost: Map.of(first, clause => (clause.line, List.filled(clause.words.size, false))),
  }
}

fn Trail.trace_at(self, line: Size) -> edit ClauseTrace {
  @latest.get(line) else panic("each clause of the latest version has a trace")
}

fn Trail.lost_at(self, line: Size) -> edit List<Bool> {
  @lost.get(line) else panic("each clause of the first version is listed")
}

// Takes the next release's differences, marked by its `own` declarations.
pub fn Trail.follow(edit self, release: Comparison, own: [Statement]) {
  for places in release.rewordings.chunks_by(place => place.after.line) { @reword(places) }
  for lone in release.removed {
    line = lone.clause.line
    if not lone.is_declared { @removed_silently.add(lone.clause.least_phrase()) }
    gone = copy @trace_at(line).words
    if not lone.is_declared or gone[lone.clause.label_size..].any(word => word.is_silent) {
      @lose(line, gone)
    }
  }

  identities = release.kept_lines.map(((line, _)) => @trace_at(line).identity)
  @moves.record(release, identities)
  @version += 1
  inherited = @births_of_replacements(release, own)
  @latest = Map.of(release.kept_lines, ((line, to_line)) => (to_line, copy @trace_at(line)))
  for lone in release.added {
    is_silent = not lone.is_declared
    if is_silent { @added_silently.add(lone.clause.least_phrase()) }
    written = Birth { version: @version, line: lone.clause.line }
    @latest[lone.clause.line] = ClauseTrace {
      identity: Identity { birth: inherited.get(lone.clause.line) else written, written },
      words: List.filled(lone.clause.words.size, WordTrace { is_silent }),
      is_added_silently: is_silent,
    }
  }
}

// Takes the rewordings of one clause. A declared edit of silent words is silent too.
fn Trail.reword(edit self, places: [Rewording]) {
  line = places[0].before.line
  earlier = copy @trace_at(line).words
  var revised = List<WordTrace>(), done = 0, cuts = List<Int>()
  for place in places {
    span = place.hunk.before
    gone = earlier[span.start..span.end]
    is_silent = not place.is_declared or gone.any(word => word.is_silent)
    revised.extend(earlier[done..span.start])
    revised.grow_by(place.hunk.after.size(), WordTrace { is_silent })
    done = span.end
    if is_silent {
      @lose(line, gone)
      if place.new_words().is_empty() and gone.any(word => word.origin is none) {
        cuts.push(revised.size)
      }
    }
  }

  revised.extend(earlier[done..])

  // A word that's cut from new wording is in neither end of the account, so its neighbors show it.
  // If those aren't new, the first version's words that once stood between them do.
  for cut in cuts {
    for at in max(cut - 1, 0)..min(cut + 1, revised.size) {
      if revised[at].origin is none { revised[at].is_silent = true }
    }

    @lose_between(line, revised.get(cut - 1), revised.get(cut))
  }

  @trace_at(line).words = revised
}

// Takes two neighbors, or none for an edge of the clause.
fn Trail.lose_between(edit self, line: Size, left: WordTrace?, right: WordTrace?) {
  origin = @trace_at(line).origin() else return
  edit is_lost = @lost_at(origin)
  before_gap = if left is some(word) { word.origin else return } else { -1 }
  after_gap = if right is some(word) { word.origin else return } else { is_lost.size }
  for at in before_gap + 1..after_gap { is_lost[at] = true }
}

fn Trail.lose(edit self, line: Size, gone: [WordTrace]) {
  origin = @trace_at(line).origin() else return
  edit is_lost = @lost_at(origin)
  for word in gone {
    if word.origin is some(at) { is_lost[at] = true }
  }
}

// A clause that's declared to replace another whole is that clause, rewritten. Returns the births
// that are handed on so, by the released line.
fn Trail.births_of_replacements(self, release: Comparison, own: [Statement]) -> Map<Size, Birth> {
  var births = Map<Size, Birth>()
  if release.removed.is_empty() or release.added.is_empty() { return births }

  (removed, added) = (marking.by_wording(release.removed), marking.by_wording(release.added))
  for statement in own {
    :replace(it) = statement.declaration else continue
    gone = removed.get(words.phrase(words.split(it.before))) else continue
    come = added.get(words.phrase(words.split(it.after))) else continue
    births[release.added[come[0]].clause.line] =
      @trace_at(release.removed[gone[0]].clause.line).identity.birth
  }

  births
}

// Sets `is_silent` in the differences between the first version and the latest.
pub fn Trail.flag(self, edit found: Comparison) {
  Suspects { displaced, slipped, old_phrases, new_phrases } = @moves.suspects(@stayed(found))
  for edit it in found.rewordings {
    // Two different clauses can be heard as one that's reworded, and then one went and one came.
    (gone, come) = (Birth { line: it.before.line }, @trace_at(it.after.line).identity.birth)
    it.is_silent = @went_silently(it.before, it.hunk.before)
      or @came_silently(it.after, it.hunk.after)
      or (gone != come and (slipped.has(gone) or slipped.has(come)))
  }

  for edit it in found.added {
    phrase = it.clause.least_phrase()
    it.is_silent = @came_silently(it.clause, least_span(it.clause))
      or @added_silently.has(phrase)
      or new_phrases.has(phrase)
      or slipped.has(@trace_at(it.clause.line).identity.birth)
  }

  for edit it in found.removed {
    phrase = it.clause.least_phrase()
    it.is_silent = @went_silently(it.clause, least_span(it.clause))
      or @removed_silently.has(phrase)
      or old_phrases.has(phrase)
      or slipped.has(Birth { line: it.clause.line })
  }

  for edit it in found.moves {
    trace = @trace_at(it.after.line)
    it.is_silent = trace.is_added_silently
      or displaced.has(trace.identity.written)
      or slipped.has(Birth { line: it.before.line })
  }
}

// The births of the clauses that are `found` to be in both versions, and not to have moved.
fn Trail.stayed(self, found: Comparison) -> Set<Birth> {
  moved = Set.of(found.moves.map(it => it.after.line))
  Set.of(
    found.kept_lines.filter(it => not moved.has(it.1)).map(it => @trace_at(it.1).identity.birth)
  )
}

fn Trail.went_silently(self, clause: Clause, span: Span) -> Bool {
  @lost_at(clause.line)[span.start..span.end].has(true)
}

fn Trail.came_silently(self, clause: Clause, span: Span) -> Bool {
  @trace_at(clause.line).words[span.start..span.end].any(word => word.is_silent)
}

fn least_span(clause: Clause) -> Span {
  Span { start: clause.least_start(), end: clause.words.size }
}
