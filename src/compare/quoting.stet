// Writes the declarations for a comparison's differences.
import ./beginnings { Beginnings }
import ./clauses { Clause }
import ./comparison { Comparison, MovedClause, Rewording }
import ./declarations { Declaration, Quotation, Replacement }
import ./marking
import ./words { Word }

// The limits of a release's `Declared`.
const whole_room = Room { count: 500, bytes: 500_000 }

// A moved clause is quoted by at least this many words, so that a reader can recognize it.
const min_opening_words = 8

// Other ways to say the same, for when the plain one doesn't fit. A reworded clause that's quoted
// whole fits however the comparison splits it. And if a move can't be declared, as among identical
// clauses, that of the neighbor which it passed often can.
pub data Style { is_whole: Bool, moves_neighbor: Bool }

// A declaration, and how many differences it covers.
data Entry { declaration: Declaration, covered: Int = 1 }

// What's left of a release's limits.
data Room { count: Int, bytes: Int }

fn Room.after(self, entries: [Entry]) -> Room {
  Room { count: @count - entries.size, bytes: @bytes - entries.sum(it => it.declaration.size()) }
}

fn Room.holds(self, entries: [Entry]) -> Bool {
  left = @after(entries)
  left.count >= 0 and left.bytes >= 0
}

// Adds declarations for the differences that aren't marked, as far as a release has room.
pub fn completed(
  declared: [Declaration],
  found: Comparison,
  released: [Clause],
  style: Style,
) -> List<Declaration> {
  room = whole_room.after(declared.map(declaration => Entry { declaration }))

  places = found.rewordings.filter(it => not it.is_declared and not it.hunk.is_label)
  var entries = found.added.filter(it => not it.is_declared).map(it => adding(it.clause))
  entries.append(found.removed.filter(it => not it.is_declared).map(it => removing(it.clause)))
  moved = found.moves.filter(it => not it.is_declared)
  entries.append(
    moves(
      moved.map(it => if style.moves_neighbor { passed_by(it, found) } else { it.after.line }),
      released,
    )
  )
  entries.append(if style.is_whole { whole_clauses(places) } else { rewordings(places) })

  labels = found.rewordings.count(it => not it.is_declared and it.hunk.is_label)
  if labels > 0 {
    entries.push(Entry { declaration: :renumber, covered: labels })
  }

  declared + most_useful(entries, room).map(it => it.declaration)
}

fn adding(clause: Clause) -> Entry { Entry { declaration: replacing([], clause.words) } }

fn removing(clause: Clause) -> Entry { Entry { declaration: replacing(clause.words, []) } }

fn whole_clauses(places: [Rewording]) -> List<Entry> {
  places
    .chunks_by(it => it.after.line)
    .flat_map(it => [removing(it[0].before), adding(it[0].after)])
}

// All of the entries if there's room, or else those that cover the most.
fn most_useful(entries: [Entry], room: Room) -> List<Entry> {
  if room.holds(entries) { return entries }

  var chosen = List<Entry>(), left = room
  for entry in entries.sorted_by(it => (-it.covered, it.declaration.size())) {
    if not left.holds([entry]) { continue }
    left = left.after([entry])
    chosen.push(entry)
  }

  chosen
}

// The line of a clause that's now beside the moved one, and that it passed. Otherwise its own.
fn passed_by(moved: MovedClause, found: Comparison) -> Size {
  at = found.kept_lines.partition_point(it => it.1 < moved.after.line)
  if found.kept_lines.get(at - 1) is some(above) and above.0 > moved.before.line { return above.1 }
  if found.kept_lines.get(at + 1) is some(below) and below.0 < moved.before.line { return below.1 }
  moved.after.line
}

// An opening that fits other clauses too would have them taken for the ones that moved.
fn moves(moved: [Size], released: [Clause]) -> List<Entry> {
  if moved.is_empty() { return [] }

  index = Beginnings(released.map(clause => marking.wordings(clause)))
  moved.map(line => {
    all = released[released.partition_point(it => it.line < line)].words[..]
    var size = min_opening_words
    while size < all.size and not index.has_one(all[..size]) { size *= 2 }
    Entry { declaration: :move(Quotation { text: quote(all.first_items(size)) }) }
  })
}

// A replacement that's made in several places is declared once.
fn rewordings(places: [Rewording]) -> List<Entry> {
  var entries = List<Entry>()
  for _, alike in places.group_by(
    it => (words.phrase(it.old_words()), words.phrase(it.new_words()))
  ) {
    declaration = replacing(alike[0].old_words(), alike[0].new_words(), everywhere: alike.size > 1)
    if declaration is :replace(_) {
      entries.push(Entry { declaration, covered: alike.size })
    } else {
      entries.grow_by(alike.size, Entry { declaration })
    }
  }

  entries
}

fn replacing(before: [Word], after: [Word], everywhere: Bool = false) -> Declaration {
  if before.is_empty() { return :add(Quotation { text: quote(after) }) }
  if after.is_empty() { return :remove(Quotation { text: quote(before) }) }
  :replace(Replacement { before: quote(before), after: quote(after), everywhere })
}

// The words as they're written, unless they'd then be read as others. Out of "5-10", "-10" would be
// a negative number.
fn quote(passage: [Word]) -> Text {
  var text = ""
  for at, word in passage {
    if at > 0 and not words.touches_previous(passage, at) { text.push(' ') }
    text.add(word.text)
  }

  if words.are_same(words.split(text), passage) { text } else { words.phrase(passage) }
}
