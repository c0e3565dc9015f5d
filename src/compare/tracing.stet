// Follows each word through several releases. Comparing just the first text with the last can't
// tell which release made an edit, and so whether that one declared it.
import ./clauses { Clause }
import ./comparison { Comparison, Rewording }
import ./declarations { Statement }
import ./hunks { Span }
import ./marking
import ./words

// An `origin` is a position in the first version. What an undeclared edit touched is silent.
data WordTrace { origin: Int? = none, is_silent: Bool = false }
data ClauseTrace { birth: Birth, words: List<WordTrace>, is_placed_silently: Bool = false }

// Where a clause first appeared, which names it in every later version. The first version is 0.
data Birth { version: Int = 0, line: Size }

fn ClauseTrace.origin(self) -> Size? {
  if @birth.version == 0 { @birth.line } else { none }
}

// A clause that's in both texts of a release, with its `line` in the earlier one.
data Kept { birth: Birth, line: Size, motion: Motion }
type Motion = stayed | moved_openly | moved_silently

// The maps are by line. `lost` says which of the first version's words went silently.
pub type Trail {
  latest: Map<Size, ClauseTrace>,
  lost: Map<Size, List<Bool>>,
  releases: List<List<Kept>> = [],  // What each one kept, in its released order.

  // Another comparison may take any clause with the same wording for the one that came or went.
  added_silently: Set<Text> = Set(),
  removed_silently: Set<Text> = Set(),
}

pub fn Trail.new(first: [Clause]) -> Trail {
  Trail {
    latest: Map.of(
      first,
      clause => (
        clause.line,
        ClauseTrace {
          birth: Birth { line: clause.line },
          words: List.filled_by(clause.words.size, at => WordTrace { origin: at }),
        },
      ),
    ),
    lost: Map.of(first, clause => (clause.line, List.filled(clause.words.size, false))),
  }
}

fn Trail.trace_at(self, line: Size) -> edit ClauseTrace {
  @latest.get(line) else panic("each clause of the latest version has a trace")
}

fn Trail.lost_at(self, line: Size) -> edit List<Bool> {
  @lost.get(line) else panic("each clause of the first version is listed")
}

// Takes the next release's differences, marked by its `own` declarations.
pub fn Trail.follow(edit self, release: Comparison, own: [Statement]) {
  for places in release.rewordings.chunks_by(place => place.after.line) { @reword(places) }
  for lone in release.removed {
    line = lone.clause.line
    if not lone.is_declared { @removed_silently.add(wording_of(lone.clause)) }
    gone = copy @trace_at(line).words
    if not lone.is_declared or gone[lone.clause.label_size..].any(word => word.is_silent) {
      @lose(line, gone)
    }
  }

  for moved in release.moves.filter(it => not it.is_declared) {
    @removed_silently.add(wording_of(moved.before))
    @added_silently.add(wording_of(moved.after))
  }

  kept = @kept_by(release)
  for it in reordered(kept, it => it.motion is :moved_silently) {
    @trace_at(it.line).is_placed_silently = true
  }

  @releases.push(kept)
  inherited = @births_of_replacements(release, own)
  @latest = Map.of(release.kept_lines, ((line, to_line)) => (to_line, copy @trace_at(line)))
  for lone in release.added {
    is_silent = not lone.is_declared
    if is_silent { @added_silently.add(wording_of(lone.clause)) }
    @latest[lone.clause.line] = ClauseTrace {
      birth: inherited.get(lone.clause.line)
        else Birth { version: @releases.size, line: lone.clause.line },
      words: List.filled(lone.clause.words.size, WordTrace { is_silent }),
      is_placed_silently: is_silent,
    }
  }
}

// Takes the rewordings of one clause. A declared edit of silent words is silent too.
fn Trail.reword(edit self, places: [Rewording]) {
  line = places[0].before.line
  earlier = copy @trace_at(line).words
  var revised = List<WordTrace>(), done = 0, cuts = List<Int>()
  for place in places {
    span = place.hunk.before
    gone = earlier[span.start..span.end]
    is_silent = not place.is_declared or gone.any(word => word.is_silent)
    revised.extend(earlier[done..span.start])
    revised.grow_by(place.hunk.after.size(), WordTrace { is_silent })
    done = span.end
    if is_silent {
      @lose(line, gone)
      if place.new_words().is_empty() and gone.any(word => word.origin is none) {
        cuts.push(revised.size)
      }
    }
  }

  revised.extend(earlier[done..])

  // A word that's cut from new wording is in neither end of the account, so its neighbors show it.
  // If those aren't new, the first version's words that once stood between them do.
  for cut in cuts {
    for at in max(cut - 1, 0)..min(cut + 1, revised.size) {
      if revised[at].origin is none { revised[at].is_silent = true }
    }

    @lose_between(line, revised.get(cut - 1), revised.get(cut))
  }

  @trace_at(line).words = revised
}

// Takes two neighbors, or none for an edge of the clause.
fn Trail.lose_between(edit self, line: Size, left: WordTrace?, right: WordTrace?) {
  origin = @trace_at(line).origin() else return
  edit is_lost = @lost_at(origin)
  before_gap = if left is some(word) { word.origin else return } else { -1 }
  after_gap = if right is some(word) { word.origin else return } else { is_lost.size }
  for at in before_gap + 1..after_gap { is_lost[at] = true }
}

fn Trail.lose(edit self, line: Size, gone: [WordTrace]) {
  origin = @trace_at(line).origin() else return
  edit is_lost = @lost_at(origin)
  for word in gone {
    if word.origin is some(at) { is_lost[at] = true }
  }
}

// A clause that's declared to replace another whole is that clause, rewritten. Returns the births
// that are handed on so, by the released line.
fn Trail.births_of_replacements(self, release: Comparison, own: [Statement]) -> Map<Size, Birth> {
  var births = Map<Size, Birth>()
  if release.removed.is_empty() or release.added.is_empty() { return births }

  (removed, added) = (marking.by_wording(release.removed), marking.by_wording(release.added))
  for statement in own {
    :replace(it) = statement.declaration else continue
    gone = removed.get(words.phrase(words.split(it.before))) else continue
    come = added.get(words.phrase(words.split(it.after))) else continue
    births[release.added[come[0]].clause.line] =
      @trace_at(release.removed[gone[0]].clause.line).birth
  }

  births
}

fn Trail.kept_by(self, release: Comparison) -> List<Kept> {
  motions = Map.of(
    release.moves,
    it => (it.before.line, if it.is_declared { Motion.moved_openly } else { :moved_silently }),
  )
  var kept = release.kept_lines.map(((line, _)) => Kept {
    birth: @trace_at(line).birth,
    line,
    motion: motions.get(line) else :stayed,
  })

  // Where two neighbors changed places silently, either may be the one that was moved.
  earlier = kept.map(it => it.line).sorted()
  for at in 1..kept.size {
    (first, second) = (kept[at - 1], kept[at])
    is_swap = earlier.get(earlier.partition_point(line => line <= second.line)) == first.line
    if is_swap
        and (first.motion, second.motion) is (:moved_silently, :stayed)
          | (:stayed, :moved_silently) {
      kept[at - 1].motion = :moved_silently
      kept[at].motion = :moved_silently
    }
  }

  kept
}

// The clauses that are movers, and those that they passed, since another comparison may take either
// for the one that moved. One whose own move was declared is let off.
fn reordered(kept: [Kept], is_mover: fn(Kept) -> Bool) -> List<Kept> {
  var found = List<Kept>(), highest = -1, lowest = Int.max_value()
  for it in kept {
    if is_mover(it) { highest = max(highest, it.line) }
    if it.line <= highest { found.push(it) }
  }

  for it in reverse kept {
    if is_mover(it) { lowest = min(lowest, it.line) }
    if it.line >= lowest { found.push(it) }
  }

  found.filter(it => it.motion is not :moved_openly)
}

// The clauses whose coming or going would hide a silent move. Those that it passed are among them
// if the clause that moved is `found` to have stayed, since then nothing else shows the move.
fn Trail.slipped(self, found: Comparison) -> Set<Birth> {
  moved = Set.of(found.moves.map(it => it.after.line))
  stayed =
    Set.of(found.kept_lines.filter(it => not moved.has(it.1)).map(it => @trace_at(it.1).birth))
  var births = Set<Birth>()
  for kept in @releases {
    hidden = reordered(kept, it => it.motion is :moved_silently and stayed.has(it.birth))
    births.extend((kept.filter(it => it.motion is :moved_silently) + hidden).map(it => it.birth))
  }

  births
}

// Sets `is_silent` in the differences between the first version and the latest.
pub fn Trail.flag(self, edit found: Comparison) {
  slipped = @slipped(found)
  for edit it in found.rewordings {
    // Two different clauses can be heard as one that's reworded, and then one went and one came.
    (gone, come) = (Birth { line: it.before.line }, @trace_at(it.after.line).birth)
    it.is_silent = @went_silently(it.before, it.hunk.before)
      or @came_silently(it.after, it.hunk.after)
      or (gone != come and (slipped.has(gone) or slipped.has(come)))
  }

  for edit it in found.added {
    it.is_silent = @came_silently(it.clause, to_declare(it.clause))
      or @added_silently.has(wording_of(it.clause))
      or slipped.has(@trace_at(it.clause.line).birth)
  }

  for edit it in found.removed {
    it.is_silent = @went_silently(it.clause, to_declare(it.clause))
      or @removed_silently.has(wording_of(it.clause))
      or slipped.has(Birth { line: it.clause.line })
  }

  for edit it in found.moves {
    it.is_silent =
      @trace_at(it.after.line).is_placed_silently or slipped.has(Birth { line: it.before.line })
  }
}

fn Trail.went_silently(self, clause: Clause, span: Span) -> Bool {
  @lost_at(clause.line)[span.start..span.end].has(true)
}

fn Trail.came_silently(self, clause: Clause, span: Span) -> Bool {
  @trace_at(clause.line).words[span.start..span.end].any(word => word.is_silent)
}

// A whole clause can be declared without its label, unless that's all that it has.
fn to_declare(clause: Clause) -> Span {
  Span {
    start: if clause.body().is_empty() { 0 } else { clause.label_size },
    end: clause.words.size,
  }
}

fn wording_of(clause: Clause) -> Text { words.phrase(to_declare(clause).of(clause)) }
