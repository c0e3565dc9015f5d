// Writes the declarations for a comparison's differences.
import ./beginnings { Beginnings }
import ./clauses { Clause }
import ./comparison { Comparison, MovedClause, Rewording }
import ./declarations { Declaration, Quotation, Replacement }
import ./marking
import ./words { Word }

// A moved clause is quoted by at least this many words, so that a reader can recognize it.
const min_opening_words = 8

// A declaration, and how many differences it covers.
data Entry { declaration: Declaration, covered: Int = 1 }

// What's left of a release's limits.
data Room { count: Int, bytes: Int }

fn Room.after(self, entries: [Entry]) -> Room {
  Room { count: @count - entries.size, bytes: @bytes - entries.sum(it => it.declaration.size()) }
}

fn Room.holds(self, entries: [Entry]) -> Bool {
  left = @after(entries)
  left.count >= 0 and left.bytes >= 0
}

// Returns as many as a release can have.
pub fn declare(found: Comparison, released: [Clause]) -> List<Declaration> {
  room = Room { count: declarations.max_in_release, bytes: declarations.max_bytes_in_release }
  places = found.rewordings.filter(it => not it.hunk.is_label)
  var entries = found.added.map(it => Entry { declaration: replacing([], it.clause.words) })
  entries.append(found.removed.map(it => Entry { declaration: replacing(it.clause.words, []) }))
  entries.append(moves(found.moves, released))
  entries.append(rewordings(places))

  labels = found.rewordings.size - places.size
  if labels > 0 {
    entries.push(Entry { declaration: :renumber, covered: labels })
  }

  most_useful(entries, room).map(it => it.declaration)
}

// All of the entries if there's room, or else those that cover the most.
fn most_useful(entries: [Entry], room: Room) -> List<Entry> {
  if room.holds(entries) { return entries }

  var chosen = List<Entry>(), left = room
  for entry in entries.sorted_by(it => (-it.covered, it.declaration.size())) {
    if not left.holds([entry]) { continue }
    left = left.after([entry])
    chosen.push(entry)
  }

  chosen
}

// An opening that fits other clauses too would have them taken for the ones that moved.
fn moves(moved: [MovedClause], released: [Clause]) -> List<Entry> {
  if moved.is_empty() { return [] }

  index = Beginnings(released.map(clause => marking.wordings(clause)))
  moved.map(it => {
    all = it.after.words[..]
    var size = min_opening_words
    while size < all.size and not index.has_one(all[..size]) { size *= 2 }
    Entry { declaration: :move(Quotation { text: quote(all.first_items(size)) }) }
  })
}

// A replacement that's made in several places is declared once.
fn rewordings(places: [Rewording]) -> List<Entry> {
  var entries = List<Entry>()
  for _, alike in places.group_by(
    it => (words.phrase(it.old_words()), words.phrase(it.new_words()))
  ) {
    declaration = replacing(alike[0].old_words(), alike[0].new_words(), everywhere: alike.size > 1)
    if declaration is :replace(_) {
      entries.push(Entry { declaration, covered: alike.size })
    } else {
      entries.grow_by(alike.size, Entry { declaration })
    }
  }

  entries
}

fn replacing(before: [Word], after: [Word], everywhere: Bool = false) -> Declaration {
  if before.is_empty() { return :add(Quotation { text: quote(after) }) }
  if after.is_empty() { return :remove(Quotation { text: quote(before) }) }
  :replace(Replacement { before: quote(before), after: quote(after), everywhere })
}

// The words as they're written, unless they'd then be read as others. Out of "5-10", "-10" would be
// a negative number.
fn quote(passage: [Word]) -> Text {
  var text = ""
  for at, word in passage {
    if at > 0 and not words.touches_previous(passage, at) { text.push(' ') }
    text.add(word.text)
  }

  if words.are_same(words.split(text), passage) { text } else { words.phrase(passage) }
}
