// Everything that differs between two versions, before it's put into sentences.
import ./clauses { Clause }
import ./edits { Addition, Edit, Removal }
import ./hunks { Hunk }
import ./matching { Pair, Said }
import ./splitting { Known }
import ./topics
import ./words { Word }

// A difference `is_silent` if one of several releases had a part in it without declaring that. No
// declaration covers it then.
pub data Comparison {
  rewordings: List<Rewording> = [],  // In the released order.
  moves: List<MovedClause> = [],
  added: List<LoneClause> = [],
  removed: List<LoneClause> = [],
  respaced: List<Text> = [],  // The names of the clauses whose spacing changed.
  spacing: List<Edit> = [],   // The edits to that spacing, and to blank lines.

  // The earlier and the released line of each clause that's in both, in the released order.
  kept_lines: List<(Size, Size)> = [],
}

// One changed place in a clause that's in both versions.
pub data Rewording {
  before: read Clause,
  after: read Clause,
  hunk: Hunk,
  exact: Edit,

  // As when "unlimited" comes here, and "limited" goes from any place in the clause.
  has_opposite: Bool,
  is_declared: Bool = false,
  is_silent: Bool = false,
}

pub fn Rewording.old_words(self) -> [Word] { @hunk.before.of(@before) }

pub fn Rewording.new_words(self) -> [Word] { @hunk.after.of(@after) }

pub fn Rewording.phrases(self) -> (Text, Text) {
  claim result.0 == words.phrase(@old_words()) and result.1 == words.phrase(@new_words())

  words.phrases(@old_words(), @new_words())
}

// `follows` is the name of the clause that's now before it.
pub data MovedClause {
  before: read Clause,
  after: read Clause,
  follows: Text?,
  is_declared: Bool = false,
  is_silent: Bool = false,
}

// A clause that's in only one version.
pub data LoneClause { clause: read Clause, is_declared: Bool = false, is_silent: Bool = false }

pub spec fn LoneClause.is_added_by(self, made: Edit) -> Bool {
  made is :add(it) and it.to_line == @clause.line and it.text == @clause.text
}

pub spec fn LoneClause.is_removed_by(self, made: Edit) -> Bool {
  made is :remove(it) and it.line == @clause.line and it.text == @clause.text
}

pub spec fn MovedClause.is_moved_by(self, made: Edit) -> Bool {
  made is :move(it) and it.line == @before.line and it.to_line == @after.line
}

// Whether the edit is that of a difference which is marked as declared.
pub spec fn Comparison.has_declared(self, made: Edit) -> Bool {
  (any it in @rewordings { it.is_declared and it.exact == made })
    or (any it in @added { it.is_declared and it.is_added_by(made) })
    or (any it in @removed { it.is_declared and it.is_removed_by(made) })
    or (any it in @moves { it.is_declared and it.is_moved_by(made) })
}

pub fn Comparison.is_all_declared(self) -> Bool {
  @rewordings.all(it => it.is_declared)
    and @added.all(it => it.is_declared)
    and @removed.all(it => it.is_declared)
    and @moves.all(it => it.is_declared)
}

pub fn Comparison.undeclared_count(self) -> Int {
  @rewordings.count(it => not it.is_declared)
    + @added.count(it => not it.is_declared)
    + @removed.count(it => not it.is_declared)
    + @moves.count(it => not it.is_declared)
}

pub fn Comparison.declare_all(edit self) {
  claim @is_all_declared()

  for edit it in @rewordings { it.is_declared = true }
  for edit it in @added { it.is_declared = true }
  for edit it in @removed { it.is_declared = true }
  for edit it in @moves { it.is_declared = true }
}

// A version's text, read as lines and as clauses.
pub data Document { lines: List<Str>, clauses: List<Clause> }

pub fn Document.new(text: Str) -> Document {
  Document { lines: text.split('\n').list(), clauses: clauses.read(text) }
}

pub fn Document.has_words_of(self, other: Document) -> Bool {
  @clauses.map(it => words.phrase(it.words)) == other.clauses.map(it => words.phrase(it.words))
}

// What the sender declared. Where a difference can be described in several ways, this picks theirs.
pub data Hints { was_said_to_move: List<Bool>, replacements: List<(List<Word>, List<Word>)> = [] }

pub fn compare(earlier: Document, released: Document, hints: Hints) -> Comparison {
  from earlier, released

  said = Said {
    to_go: quoted_whole(
      earlier.clauses,
      hints.replacements.filter(it => it.1.is_empty()).map(it => words.phrase(it.0)),
    ),
    to_come: quoted_whole(
      released.clauses,
      hints.replacements.filter(it => it.0.is_empty()).map(it => words.phrase(it.1)),
    ),
    to_move: hints.was_said_to_move,
  }

  pairs = matching.pair_clauses(earlier.clauses, released.clauses, said)
  rough = pairs.map(pair => hunks.find(earlier.clauses[pair.before], released.clauses[pair.after]))
  var known = Known()
  for i, pair in pairs {
    for hunk in rough[i].filter(it => not it.is_label) {
      known.count(
        hunk.before.of(earlier.clauses[pair.before]),
        hunk.after.of(released.clauses[pair.after]),
      )
    }
  }

  for (before, after) in hints.replacements { known.declare(before, after) }

  var found = Comparison { spacing: blank_line_edits(earlier, released, pairs) }
  for i, pair in pairs {
    before = earlier.clauses[pair.before]
    after = released.clauses[pair.after]
    found.kept_lines.push((before.line, after.line))
    if pair.is_moved {
      follows = released.clauses.get(pair.after - 1).map(clause => copy clause.name)
      found.moves.push(MovedClause { before, after, follows })
    }

    if before.text == after.text { continue }
    changed = rough[i].flat_map(hunk => known.split(before, after, hunk))
    opposites = topics.opposites(
      changed.flat_map(hunk => hunk.before.of(before)),
      changed.flat_map(hunk => hunk.after.of(after)),
    )
    for at, exact in hunks.rewrites(before, after, changed) {
      hunk = changed[at]
      has_opposite = not opposites.is_empty()
        and [hunk.before.of(before), hunk.after.of(after)].any(
          side => side.any(it => opposites.has(words.plain(it.text)))
        )
      found.rewordings.push(Rewording { before, after, hunk, exact, has_opposite })
    }

    respacings = hunks.respacings(before, after, changed)
    if not respacings.is_empty() { found.respaced.push(after.name) }
    found.spacing.append(respacings)
  }

  found.removed = unpaired(earlier.clauses, Set.of(pairs.map(pair => pair.before)))
  found.added = unpaired(released.clauses, Set.of(pairs.map(pair => pair.after)))
  found
}

fn quoted_whole(all: [Clause], quotations: [Text]) -> List<Bool> {
  quoted = Set.of(quotations)
  all.map(clause => not quoted.is_empty() and clause.whole_phrases().any(it => quoted.has(it)))
}

fn unpaired(all: [Clause], paired: Set<Size>) -> List<LoneClause> {
  from all

  var found = List<LoneClause>()
  for at, clause in all {
    if not paired.has(at) { found.push(LoneClause { clause }) }
  }

  found
}

// Between each two clauses that stayed put, the blank lines are kept for as long as they match.
fn blank_line_edits(earlier: Document, released: Document, pairs: [Pair]) -> List<Edit> {
  var ends = pairs
    .filter(pair => not pair.is_moved)
    .map(pair => (earlier.clauses[pair.before].line, released.clauses[pair.after].line))
  ends.push((earlier.lines.size, released.lines.size))

  var found = List<Edit>(), start: (Size, Size) = (0, 0)
  for end in ends {
    (old_blanks, new_blanks) = (earlier.blanks(start.0, end.0), released.blanks(start.1, end.1))
    var kept = 0
    while kept < min(old_blanks.size, new_blanks.size)
        and earlier.lines[old_blanks[kept]] == released.lines[new_blanks[kept]] {
      kept += 1
    }

    for line in old_blanks[kept..] {
      found.push(:remove(Removal { line, text: earlier.lines[line] }))
    }

    for to_line in new_blanks[kept..] {
      found.push(:add(Addition { to_line, text: released.lines[to_line] }))
    }

    start = end
  }

  found
}

fn Document.blanks(self, start: Size, end: Size) -> List<Size> {
  var found = List<Size>(), next = @clauses.partition_point(clause => clause.line < start)
  for line in start..end {
    if @clauses.get(next)?.line == line { next += 1 } else { found.push(line) }
  }

  found
}

test "each kind of difference is found" {
  earlier = Document(
    "Rent is $900 a month.\n\nNo pets.\nKeys are returned.\nThe tenant may not smoke indoors."
  )
  released =
    Document("No  pets.\nKeys are returned.\nRent is $950 a month.\nLaw of Ohio applies here.")
  found = compare(earlier, released, Hints { was_said_to_move: List.filled(4, false) })
  expect found.rewordings.map(it => words.phrase(it.new_words())) == ["950"]
  expect found.moves.map(it => (it.before.line, it.after.line)) == [(0, 2)]
  expect found.removed.map(it => it.clause.line) == [4]
    and found.added.map(it => it.clause.line) == [3]
  expect found.respaced == ["paragraph 1"] and found.spacing.size == 2
}
