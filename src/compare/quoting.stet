// Writes the declarations for a comparison's differences.
import ./beginnings { Beginnings }
import ./clauses { Clause }
import ./comparison { Comparison, MovedClause, Rewording }
import ./declarations { Declaration, Quotation, Replacement }
import ./packing { QuotedChange }
import ./words { Word }

const whole_room = Room { count: declarations.max_declared, bytes: declarations.max_declared_bytes }

// A moved clause is quoted by at least this many words, so that a reader can recognize it.
const min_opening_words = 8

// Other ways to say the same, for when the plain one doesn't fit. A reworded clause that's quoted
// whole fits however the comparison splits it. And if a move can't be declared, as among identical
// clauses, that of the neighbor which it passed often can.
pub data Style { is_whole: Bool, moves_neighbor: Bool }

// A declaration, and how many differences it covers.
data Entry { declaration: Declaration, covered: Int = 1 }

// What's left of a release's limits.
data Room { count: Int, bytes: Int }

fn Room.after(self, entries: [Entry]) -> Room {
  Room { count: @count - entries.size, bytes: @bytes - entries.sum(it => it.declaration.size()) }
}

fn Room.holds(self, entries: [Entry]) -> Bool {
  left = @after(entries)
  left.count >= 0 and left.bytes >= 0
}

// Adds declarations for the differences that aren't marked, as far as a release has room.
pub fn completed(
  declared: [Declaration],
  found: Comparison,
  released: [Clause],
  style: Style,
) -> List<Declaration> {
  room = whole_room.after(declared.map(declaration => Entry { declaration }))
  come = found.added.filter(it => not it.is_declared).map(it => it.clause.words[..])
  gone = found.removed.filter(it => not it.is_declared).map(it => it.clause.words[..])
  places = found.rewordings.filter(it => not it.is_declared and not it.hunk.is_label)
  others = moves(found, released, style) + renumbering(found)
  plain = come.map(it => replacing([], it))
    + gone.map(it => replacing(it, []))
    + (if style.is_whole { whole_clauses(places) } else { rewordings(places) })
    + others
  chosen = if plain.size <= room.count {
    most_useful(plain, room)
  } else {
    packed(places, exchanges(gone, come) + others, room)
  }

  declared + chosen.map(it => it.declaration)
}

fn renumbering(found: Comparison) -> List<Entry> {
  labels = found.rewordings.count(it => not it.is_declared and it.hunk.is_label)
  if labels == 0 { [] } else { [Entry { declaration: :renumber, covered: labels }] }
}

fn whole_clauses(places: [Rewording]) -> List<Entry> {
  places
    .chunks_by(it => it.after.line)
    .flat_map(it => [replacing(it[0].before.words, []), replacing([], it[0].after.words)])
}

// One replacement covers both a removed clause and a new one.
fn exchanges(gone: [[Word]], come: [[Word]]) -> List<Entry> {
  List.filled_by(max(gone.size, come.size), at => {
    covered = if at < min(gone.size, come.size) { 2 } else { 1 }
    replacing(gone.get(at) else [], come.get(at) else [], covered)
  })
}

// A rewording can be declared with its repeats, or with the others in its clause. This tries the
// first way for ever fewer of them, and returns the best that fits, with the `others`.
fn packed(places: [Rewording], others: [Entry], room: Room) -> List<Entry> {
  var repeats = packing.repeats(places), best = List<Entry>()
  loop {
    var entries = others + repeats.map(it => entry_for(it.change, everywhere: true))
    (taken, left) = (Set.of(repeats.flat_map(it => it.positions)), room.after(entries))
    rest =
      List.filled_by(places.size, at => at).filter(at => not taken.has(at)).map(at => places[at])
    joined = packing.joined(rest, left.count, left.bytes, whole_room.bytes / whole_room.count)
    entries.append(joined.map(it => entry_for(it)))

    chosen = most_useful(entries, room)
    if worth(chosen) > worth(best) { best = chosen }
    fewest = repeats.map(it => it.positions.size).min() else return best
    repeats.retain(it => it.positions.size >= 2 * fewest)
  }
}

// Of two lists that cover as much, the shorter leaves more room to be mended.
fn worth(entries: [Entry]) -> (Int, Int) { (entries.sum(it => it.covered), -entries.size) }

fn entry_for(change: QuotedChange, everywhere: Bool = false) -> Entry {
  replacing(change.before, change.after, change.covered, everywhere)
}

// All of the entries if there's room, or else those that cover the most.
fn most_useful(entries: [Entry], room: Room) -> List<Entry> {
  if room.holds(entries) { return entries }

  var chosen = List<Entry>(), left = room
  for entry in entries.sorted_by(it => (-it.covered, it.declaration.size())) {
    if not left.holds([entry]) { continue }
    left = left.after([entry])
    chosen.push(entry)
  }

  chosen
}

// The line of a clause that's now beside the moved one, and that it passed. Otherwise its own.
fn passed_by(moved: MovedClause, found: Comparison) -> Size {
  at = found.kept_lines.partition_point(it => it.1 < moved.after.line)
  if found.kept_lines.get(at - 1) is some(above) and above.0 > moved.before.line { return above.1 }
  if found.kept_lines.get(at + 1) is some(below) and below.0 < moved.before.line { return below.1 }
  moved.after.line
}

// An opening that fits other clauses too would have them taken for the ones that moved.
fn moves(found: Comparison, released: [Clause], style: Style) -> List<Entry> {
  moved = found.moves.filter(it => not it.is_declared)
  if moved.is_empty() { return [] }

  index = Beginnings(released.map(clause => clause.whole_phrases()))
  moved.map(it => {
    line = if style.moves_neighbor { passed_by(it, found) } else { it.after.line }
    all = released[released.partition_point(clause => clause.line < line)].words[..]
    var size = min_opening_words
    while size < all.size and not index.has_one(all[..size]) { size *= 2 }
    Entry { declaration: :move(Quotation { text: quote(all.first_items(size)) }) }
  })
}

// A replacement that's made in several places is declared once.
fn rewordings(places: [Rewording]) -> List<Entry> {
  groups = places.group_by(it => it.phrases())
  var entries = List<Entry>()
  for _, alike in groups {
    (before, after) = (alike[0].old_words(), alike[0].new_words())
    if before.is_empty() or after.is_empty() {
      entries.grow_by(alike.size, replacing(before, after))
    } else {
      entries.push(replacing(before, after, alike.size, everywhere: alike.size > 1))
    }
  }

  entries
}

fn replacing(before: [Word], after: [Word], covered: Int = 1, everywhere: Bool = false) -> Entry {
  declaration: Declaration = if before.is_empty() {
    :add(Quotation { text: quote(after) })
  } else if after.is_empty() {
    :remove(Quotation { text: quote(before) })
  } else {
    :replace(Replacement { before: quote(before), after: quote(after), everywhere })
  }

  Entry { declaration, covered }
}

// The words as they're written, unless they'd then be read as others. Out of "5-10", "-10" would be
// a negative number.
fn quote(passage: [Word]) -> Text {
  var text = ""
  for at, word in passage {
    if at > 0 and not words.touches_previous(passage, at) { text.push(' ') }
    text.add(word.text)
  }

  if words.are_same(words.split(text), passage) { text } else { words.phrase(passage) }
}
