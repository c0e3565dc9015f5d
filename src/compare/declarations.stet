// The changes that a side admits to, and which differences they account for.
import json { Json }
import ./beginnings { Beginnings }
import ./chaining { Admission, chained }
import ./clauses { Clause }
import ./comparison { Comparison, Hints, MovedClause, Rewording }
import ./covering { Effort }
import ./edits { Edit }
import ./marking { Marks }
import ./words { Word }

// How many declarations one release can have, and how many bytes they can quote in all.
pub const max_declared = 500
pub const max_declared_bytes = 500_000

// Limits on the work for one account. Each is several times what one release can declare.
const max_checked = 2_000
const max_checked_bytes = 2_000_000
pub const max_word_comparisons = 100_000_000

// This is enough for all the releases that an account follows to quote both their texts whole.
const max_bytes_by_release = 5_000_000

pub type Wording = Text
  where not it.has('\n') and not words.pieces(it).is_empty(), "must be some words from one clause"

// Each covers one place, apart from `renumber` and a replacement that says `everywhere`. A move
// quotes the start of its clause.
pub type Declaration =
  | replace(Replacement)
  | add(Quotation)
  | remove(Quotation)
  | move(Quotation)
  | renumber

pub Declaration is Json { tag = :member("type") }

pub data Replacement { before: Wording, after: Wording, everywhere: Bool = false }
pub data Quotation { text: Wording }

// A declaration in an account. Its `age` is how many of the account's releases came after its own.
pub data Statement { declaration: Declaration, age: Int = 0 }

pub fn Declaration.size(self) -> Size {
  match self {
    :replace(it) => it.before.size + it.after.size
    :add(it) | :remove(it) | :move(it) => it.text.size
    :renumber => 0
  }
}

// Returns the position of the first declaration that quotes wording which isn't in its version. The
// other side hears declarations, so one that's left over from a private draft would give that away.
pub fn first_misquoted(declared: [Declaration], earlier: Str, released: Str) -> Size? {
  (old_words, new_words) = (searchable(earlier), searchable(released))
  declared.find_where(declaration => not match declaration {
    :replace(it) =>
      old_words.contains(searchable(it.before)) and new_words.contains(searchable(it.after))
    :add(it) | :move(it) => new_words.contains(searchable(it.text))
    :remove(it) => old_words.contains(searchable(it.text))
    :renumber => true
  })
}

fn searchable(text: Str) -> Text { " {words.phrase(words.pieces(text))} " }

fn Statement.admission(self) -> Admission? {
  (before, after): (Str, Str) = match @declaration {
    :replace(it) => (it.before, it.after)
    :add(it) => ("", it.text)
    :remove(it) => (it.text, "")
    :move(_) | :renumber => return none
  }

  Admission {
    before: words.split(before),
    after: words.split(after),
    everywhere: @declaration is :replace(it) and it.everywhere,
    first_age: @age,
    last_age: @age,
  }
}

fn admissions(declared: [Statement]) -> List<Admission> {
  declared.filter_map(it => it.admission())
}

// The start of a clause that's said to have moved.
data Opening { words: List<Word>, age: Int }

fn Statement.opening(self) -> Opening? {
  :move(it) = @declaration else return none
  Opening { words: words.split(it.text), age: @age }
}

fn moves(declared: [Statement]) -> List<Opening> { declared.filter_map(it => it.opening()) }

fn opens(opening: [Word], clause: Clause) -> Bool {
  claim result
    == (words.has_at(clause.words, 0, opening) or words.has_at(clause.body(), 0, opening))

  words.starts_with(clause.words, opening) or words.starts_with(clause.body(), opening)
}

// The latest declarations that one account has room to check.
pub fn checkable(declared: [Statement]) -> [Statement] {
  var count = 0, bytes = 0
  for statement in reverse declared.last_items(max_checked) {
    bytes += statement.declaration.size()
    if bytes > max_checked_bytes { break }
    count += 1
  }

  declared.last_items(count)
}

// Whether there's room to check each release against all of its own declarations.
pub fn can_check_each_release(declared: [Statement]) -> Bool {
  declared.sum(it => it.declaration.size()) <= max_bytes_by_release
}

pub fn hints(declared: [Statement], released: [Clause]) -> Hints {
  from declared

  Hints {
    was_said_to_move: opened_by(moves(declared), released),
    replacements: admissions(declared).map(it => (it.before, it.after)),
  }
}

fn opened_by(openings: [Opening], version: [Clause]) -> List<Bool> {
  var is_opened = List.filled(version.size, false)
  if openings.is_empty() { return is_opened }

  index = Beginnings(version.map(clause => clause.whole_phrases()))
  var seen = Set<Text>()
  for opening in openings {
    if not seen.add(words.phrase(opening.words)) { continue }
    for at in index.find(opening.words) { is_opened[at] = true }
  }

  is_opened
}

// What was declared, but isn't among the differences.
pub data Unfound { admissions: List<Admission>, moves: List<List<Word>> }

// The harm is an edit that passes as declared with no declaration behind it. These say what has to
// be behind each kind.
spec fn declare_rewording(declared: [Statement], places: [Rewording], at: Int) -> Bool {
  (places.get(at)?.hunk.is_label == true and any it in declared { it.declaration is :renumber })
    or any admitted: List<Admission> {
      are_declared(admitted, declared) and marking.admit_rewording(admitted, places, at)
    }
}

spec fn declare_adding(declared: [Statement], clause: Clause) -> Bool {
  any admitted: List<Admission> {
    are_declared(admitted, declared) and marking.admit_adding(admitted, clause)
  }
}

spec fn declare_removing(declared: [Statement], clause: Clause) -> Bool {
  any admitted: List<Admission> {
    are_declared(admitted, declared) and marking.admit_removing(admitted, clause)
  }
}

spec fn are_declared(admitted: [Admission], declared: [Statement]) -> Bool {
  chaining.all_follow_from(admitted, admissions(declared))
}

spec fn admit_moving(openings: [Opening], before: Clause, after: Clause) -> Bool {
  any it in openings {
    opens(it.words, after) or (it.age > 0 and opens(it.words, before))
  }
}

// Whether the edit is that of a difference which the statements account for.
pub spec fn account_for(declared: [Statement], found: Comparison, made: Edit) -> Bool {
  (any at, it in found.rewordings {
    it.exact == made and not it.is_silent and declare_rewording(declared, found.rewordings, at)
  })
    or (any it in found.added {
      it.is_added_by(made) and not it.is_silent and declare_adding(declared, it.clause)
    })
    or (any it in found.removed {
      it.is_removed_by(made) and not it.is_silent and declare_removing(declared, it.clause)
    })
    or (any it in found.moves {
      it.is_moved_by(made)
        and not it.is_silent
        and admit_moving(moves(declared), it.before, it.after)
    })
}

pub spec fn account_for_all(declared: [Statement], found: Comparison) -> Bool {
  (every at in 0..found.rewordings.size { declare_rewording(declared, found.rewordings, at) })
    and (every it in found.added { declare_adding(declared, it.clause) })
    and (every it in found.removed { declare_removing(declared, it.clause) })
    and (every it in found.moves { admit_moving(moves(declared), it.before, it.after) })
}

// Marks the differences that were declared. `declared` may span several releases, oldest first.
// If the effort runs out, the rest stay undeclared.
pub fn mark(edit found: Comparison, declared: [Statement], edit effort: Effort) -> Unfound {
  from declared
  claim every made: Edit {
    if found.has_declared(made) { account_for(declared, old found, made) }
  }

  claim if found.is_all_declared() { account_for_all(declared, old found) }
  claim found.spacing == old found.spacing

  (marks, unfound) = settle(found, declared, edit effort)
  (is_move_declared, unfound_moves) = place_moves(found.moves, moves(declared))
  for at, edit place in found.rewordings {
    place.is_declared = marks.rewordings[at] and not place.is_silent
  }

  for at, edit lone in found.added { lone.is_declared = marks.added[at] and not lone.is_silent }
  for at, edit lone in found.removed { lone.is_declared = marks.removed[at] and not lone.is_silent }
  for at, edit moved in found.moves {
    moved.is_declared = is_move_declared[at] and not moved.is_silent
  }

  Unfound { admissions: unfound, moves: unfound_moves }
}

// Returns the marks of all but the moves, and the admissions that fit nowhere.
fn settle(
  found: Comparison,
  declared: [Statement],
  edit effort: Effort,
) -> (Marks, List<Admission>) {
  from declared
  claim every at, is_marked in result.0.rewordings {
    if is_marked { declare_rewording(declared, found.rewordings, at) }
  }

  claim every at, it in found.added {
    if result.0.added.get(at) == true { declare_adding(declared, it.clause) }
  }

  claim every at, it in found.removed {
    if result.0.removed.get(at) == true { declare_removing(declared, it.clause) }
  }

  is_renumbered = declared.any(it => it.declaration is :renumber)
  var marks = Marks(found, is_renumbered)
  single = marks.place(found, admissions(declared), edit effort)
  joined = marks.place(found, chained([], single.unplaced), edit effort)

  // One that's still unplaced may be a step in the same chain as a placed one. What that one
  // covered is then some other edit, so the marks are made again with the chain in its place.
  placed = single.placed + joined.placed
  standing = chained(placed, joined.unplaced)
  if standing == (placed + joined.unplaced).sorted_by(it => -it.first_age) {
    return (marks, joined.unfound)
  }

  marks = Marks(found, is_renumbered)
  unfound = marks.place(found, standing, edit effort).unfound
  (marks, unfound)
}

// Returns which moves were declared, and the openings that fit none.
fn place_moves(moved: [MovedClause], openings: [Opening]) -> (List<Bool>, List<List<Word>>) {
  from openings
  claim every at, it in moved {
    if result.0.get(at) == true { admit_moving(openings, it.before, it.after) }
  }

  earlier = Beginnings(moved.map(it => it.before.whole_phrases()))
  released = Beginnings(moved.map(it => it.after.whole_phrases()))
  var is_marked = List.filled(moved.size, false), unfound = List<List<Word>>()
  for opening in openings {
    invariant every at, it in moved {
      if is_marked.get(at) == true { admit_moving(openings, it.before, it.after) }
    }

    var fit = first_free(released.find(opening.words), moved, is_marked)

    // A later release may have changed how the clause begins.
    if fit is none and opening.age > 0 {
      fit = first_free(earlier.find(opening.words), moved, is_marked)
    }

    at = fit else {
      unfound.push(opening.words)
      continue
    }

    if not opening.admits(moved[at]) { panic("the index finds only clauses that begin so") }
    is_marked[at] = true
  }

  (is_marked, unfound)
}

// The silent ones go last, so as not to take another's declaration.
fn first_free(positions: [Size], moved: [MovedClause], is_marked: [Bool]) -> Size? {
  positions.filter(at => not is_marked[at]).min_by(at => (moved[at].is_silent, at))
}

fn Opening.admits(self, moved: MovedClause) -> Bool {
  opens(@words, moved.after) or (@age > 0 and opens(@words, moved.before))
}
