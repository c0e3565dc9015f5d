// The changes that a side admits to, and which differences they account for.
import json { Json }
import ./chaining { Admission, chained }
import ./clauses { Clause }
import ./comparison { Comparison, Hints, LoneClause, MovedClause, Rewording }
import ./covering { Effort }
import ./words { Word }

// Limits on the work for one account. Each is several times what one release can declare.
const max_checked = 2_000
const max_checked_bytes = 2_000_000
pub const max_word_comparisons = 100_000_000

pub type Wording = Text
  where not it.has('\n') and not words.split(it).is_empty(), "must be some words from one clause"

// Each covers one place, apart from `renumber` and a replacement that says `everywhere`. A move
// quotes the start of its clause.
pub type Declaration =
  | replace(Replacement)
  | add(Quotation)
  | remove(Quotation)
  | move(Quotation)
  | renumber

pub Declaration is Json { tag = :member("type") }

pub data Replacement { before: Wording, after: Wording, everywhere: Bool = false }
pub data Quotation { text: Wording }

// A declaration in an account. Its `age` is how many of the account's releases came after its own.
pub data Statement { declaration: Declaration, age: Int = 0 }

pub fn Declaration.size(self) -> Size {
  match self {
    :replace(it) => it.before.size + it.after.size
    :add(it) | :remove(it) | :move(it) => it.text.size
    :renumber => 0
  }
}

// Returns the position of the first declaration that quotes wording which isn't in its version. The
// other side hears declarations, so one that's left over from a private draft would give that away.
pub fn first_misquoted(declared: [Declaration], earlier: Str, released: Str) -> Size? {
  (old_words, new_words) = (searchable(earlier), searchable(released))
  declared.find_where(declaration => not match declaration {
    :replace(it) =>
      old_words.contains(searchable(it.before)) and new_words.contains(searchable(it.after))
    :add(it) | :move(it) => new_words.contains(searchable(it.text))
    :remove(it) => old_words.contains(searchable(it.text))
    :renumber => true
  })
}

fn searchable(text: Str) -> Text { " {words.phrase(words.split(text))} " }

fn Statement.admission(self) -> Admission? {
  (before, after): (Str, Str) = match @declaration {
    :replace(it) => (it.before, it.after)
    :add(it) => ("", it.text)
    :remove(it) => (it.text, "")
    :move(_) | :renumber => return none
  }

  Admission {
    before: words.split(before),
    after: words.split(after),
    everywhere: @declaration is :replace(it) and it.everywhere,
    first_age: @age,
    last_age: @age,
  }
}

fn admissions(declared: [Statement]) -> List<Admission> {
  declared.filter_map(it => it.admission())
}

// The start of a clause that's said to have moved.
data Opening { words: List<Word>, age: Int }

fn Statement.opening(self) -> Opening? {
  :move(it) = @declaration else return none
  Opening { words: words.split(it.text), age: @age }
}

fn moves(declared: [Statement]) -> List<Opening> { declared.filter_map(it => it.opening()) }

fn opens(opening: [Word], clause: Clause) -> Bool {
  words.starts_with(clause.words, opening) or words.starts_with(clause.body(), opening)
}

// The latest declarations that one account has room to check.
pub fn checkable(declared: [Statement]) -> [Statement] {
  var count = 0, bytes = 0
  for statement in reverse declared.last_items(max_checked) {
    bytes += statement.declaration.size()
    if bytes > max_checked_bytes { break }
    count += 1
  }

  declared.last_items(count)
}

pub fn hints(declared: [Statement], released: [Clause]) -> Hints {
  from declared

  openings = moves(declared)
  Hints {
    was_said_to_move: released.map(clause => openings.any(opening => opens(opening.words, clause))),
    replacements: admissions(declared).map(it => (it.before, it.after)),
  }
}

// What was declared, but isn't among the differences.
pub data Unfound { admissions: List<Admission>, moves: List<List<Word>> }

// Marks the differences that were declared. `declared` may span several releases, oldest first.
// If the effort runs out, the rest stay undeclared.
pub fn mark(edit found: Comparison, declared: [Statement], edit effort: Effort) -> Unfound {
  from declared

  is_renumbered = declared.any(it => it.declaration is :renumber)
  start_marks(edit found, is_renumbered)

  single = mark_admitted(edit found, admissions(declared), edit effort)
  var last = mark_admitted(edit found, chained([], single.unplaced), edit effort)

  // One that's still unplaced may be a step in the same chain as a placed one. What that one
  // covered is then some other edit, so the marks are made again with the chain in its place.
  placed = single.placed + last.placed
  standing = chained(placed, last.unplaced)
  if standing != (placed + last.unplaced).sorted_by(it => -it.first_age) {
    start_marks(edit found, is_renumbered)
    last = mark_admitted(edit found, standing, edit effort)
  }

  Unfound { admissions: last.unfound, moves: mark_moves(edit found.moves, moves(declared)) }
}

// Leaves only the marks that take no admission.
fn start_marks(edit found: Comparison, is_renumbered: Bool) {
  for edit place in found.rewordings { place.is_declared = is_renumbered and place.hunk.is_label }
  for edit lone in found.added { lone.is_declared = false }
  for edit lone in found.removed { lone.is_declared = false }
}

// Returns the openings that fit no move.
fn mark_moves(edit moved: [MovedClause], openings: [Opening]) -> List<List<Word>> {
  from openings

  var unfound = List<List<Word>>()
  for opening in openings {
    var fit = moved.find_where(it => not it.is_declared and opens(opening.words, it.after))

    // A later release may have changed how the clause begins.
    if fit is none and opening.age > 0 {
      fit = moved.find_where(it => not it.is_declared and opens(opening.words, it.before))
    }

    if fit is some(at) { moved[at].is_declared = true } else { unfound.push(opening.words) }
  }

  unfound
}

// The admissions that covered something, and the rest. Of those, the `unfound` fit nowhere, and the
// others only fit what was covered already.
data Placing {
  placed: List<Admission> = [],
  unplaced: List<Admission> = [],
  unfound: List<Admission> = [],
}

fn mark_admitted(edit found: Comparison, admitted: [Admission], edit effort: Effort) -> Placing {
  from admitted

  var is_placed = mark_whole_clauses(edit found, admitted)
  var fits = copy is_placed, by_word = Map<Text, List<Size>>()
  for at, place in found.rewordings {
    for word in Set.of(
      place.old_words().map(it => it.text) + place.new_words().map(it => it.text)
    ) {
      by_word.get_or_insert(word, []).push(at)
    }
  }

  // Of those that cover one place, the shortest go last, so as not to take another's only one.
  order = List
    .filled_by(admitted.size, at => at)
    .sorted_by(
      at => (not admitted[at].everywhere, -admitted[at].before.size - admitted[at].after.size)
    )
  for at in order {
    if effort.is_spent() { break }
    admission = admitted[at]
    if is_placed[at] and not admission.everywhere { continue }

    // The first place that it covers has one of the first two words that differ in it.
    shared = words.shared_start(admission.before, admission.after)
    var starts = List<Size>()
    for side in [admission.before[shared..], admission.after[shared..]] {
      if side.first() is some(word) and by_word.get(word.text) is some(places) {
        starts.extend(places)
      }
    }

    for start in starts.sorted() {
      if effort.is_spent() { break }
      end = covering.end_of_cover(
        found.rewordings,
        start,
        admission.before,
        admission.after,
        edit effort,
      ) else continue
      fits[at] = true
      if found.rewordings[start..end].all(it => it.is_declared) { continue }
      is_placed[at] = true
      for i in start..end { found.rewordings[i].is_declared = true }
      if not admission.everywhere { break }
    }
  }

  var placing = Placing {}
  for at, admission in admitted {
    if is_placed[at] { placing.placed.push(admission) } else { placing.unplaced.push(admission) }
    if not fits[at] { placing.unfound.push(admission) }
  }

  placing
}

// Marks the clauses that were admitted to be added, removed or replaced whole. Returns which of the
// admissions that took.
fn mark_whole_clauses(edit found: Comparison, admitted: [Admission]) -> List<Bool> {
  (removed, added) = (by_wording(found.removed), by_wording(found.added))
  var is_placed = List.filled(admitted.size, false)
  for at, admission in admitted {
    gone = undeclared(found.removed, removed, admission.before)
    come = undeclared(found.added, added, admission.after)
    if (gone is none) != admission.before.is_empty()
        or (come is none) != admission.after.is_empty() {
      continue
    }

    if gone is some(i) { found.removed[i].is_declared = true }
    if come is some(j) { found.added[j].is_declared = true }
    is_placed[at] = true
  }

  // One clause may have been removed and another added that's enough like it to be paired with it.
  var removals = Map<Text, Size>(), additions = Map<Text, Size>()
  for at, admission in admitted {
    if is_placed[at] { continue }
    if admission.after.is_empty() { removals[words.phrase(admission.before)] = at }
    if admission.before.is_empty() { additions[words.phrase(admission.after)] = at }
  }

  var line: Size? = none, is_swapped = false
  for edit place in found.rewordings {
    if place.after.line != line {
      line = place.after.line
      is_swapped = false
      if quoting(removals, place.before) is some(i)
          and quoting(additions, place.after) is some(j)
          and not is_placed[i]
          and not is_placed[j] {
        is_swapped = true
        is_placed[i] = true
        is_placed[j] = true
      }
    }

    if is_swapped and not place.hunk.is_label { place.is_declared = true }
  }

  is_placed
}

// A clause can be quoted with its label or without.
fn wordings(clause: Clause) -> List<Text> {
  [words.phrase(clause.words), words.phrase(clause.body())]
}

fn quoting(admitted: Map<Text, Size>, clause: Clause) -> Size? {
  wordings(clause).filter_map(wording => admitted.get(wording)).first()
}

fn by_wording(lone: [LoneClause]) -> Map<Text, List<Size>> {
  var index = Map<Text, List<Size>>()
  for at, it in lone {
    for wording in wordings(it.clause) { index.get_or_insert(wording, []).push(at) }
  }

  index
}

fn undeclared(lone: [LoneClause], index: Map<Text, List<Size>>, quoted: [Word]) -> Size? {
  if quoted.is_empty() { return none }
  (try index.get(words.phrase(quoted))).first_where(at => not lone[at].is_declared)
}
