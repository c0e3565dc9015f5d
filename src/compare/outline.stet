// Says which clauses each line of a text is in. They go by the numbers that a listener hears.
import ./clauses { Clause }
import ./numbering

// One clause, with all that's under it. `start` is the line that begins it, which tells it from
// another of that number. There may be none, as when 2.1 has no "2." above it.
pub data Part { number: Text, start: Size? }

// One way in which a line is in clauses. It has those `parts`, from the outermost, because of the
// lines that it's `under`.
pub data Nesting { parts: List<Part> = [], under: List<Size> = [] }

pub data Place {
  // A line is in the article above it, whatever it's called, and then in the clauses that its own
  // number gives. So 4.1 can be in IV, and then in 4 and 4.1.
  nestings: [Nesting; 2] = [Nesting {}, Nesting {}],

  // What the line writes of its number. "(i) Cash" has the rest from the lines above.
  label: Text = "",
}

// Where a part is in a Place.
pub data Rung { nesting: Size, depth: Size }

pub fn Place.is_in(self, number: Str) -> Bool {
  @nestings.any(nesting => nesting.parts.any(it => it.number == number))
}

// Every clause that the line is in, from the outermost. A heading's article can be in both
// nestings.
pub fn Place.parts(self) -> List<Part> {
  var all = List<Part>()
  for nesting in @nestings {
    for part in nesting.parts { all.push_unique(part) }
  }

  all
}

// The clauses that begin on this place's `line`. There are two in "2. Fees. (a) Rent".
pub fn Place.begun(self, line: Size) -> List<Part> { @parts().filter(it => it.start == line) }

// The rung of the outermost part that's wanted.
pub fn Place.find(self, is_wanted: fn(Part) -> Bool) -> Rung? {
  for at, nesting in @nestings {
    if nesting.parts.find_where(is_wanted) is some(depth) { return Rung { nesting: at, depth } }
  }

  none
}

// The part at that rung. If the line is in no article, its outermost clause stands in for one.
pub fn Place.part_at(self, rung: Rung) -> Part? {
  for nesting in @nestings[rung.nesting..] {
    if nesting.parts.get(rung.depth) is some(part) { return part }
  }

  none
}

// Returns a place for each line. A blank one is in no clause.
pub fn read(text: Str) -> List<Place> {
  var places = List.filled(text.count("\n") + 1, Place {})
  var by_article = Nesting {}, numbers = Numbers {}
  for clause in clauses.read(text) {
    if clause.begins_article() { by_article = article_begun_by(clause) }
    (by_number, label) = numbers.enter(clause)
    places[clause.line] = Place { nestings: [by_article, by_number], label }
  }

  places
}

// Any article's heading ends the one above, but only a Roman one takes in the lines below it. The
// others have theirs by number, as Article 4 has 4.1.
fn article_begun_by(heading: Clause) -> Nesting {
  number = heading.number.section
  var nesting = Nesting { under: [heading.line] }
  if numbering.is_long_roman(number) { nesting.parts.push(Part { number, start: heading.line }) }
  nesting
}

// For each number so far, the latest line that began it, and the latest that wrote its last piece.
type Numbers { starts: Map<Text, Size> = Map(), written_at: Map<Text, Size> = Map() }

// Takes the next line. Returns the clauses that its number gives, and what it writes of that.
fn Numbers.enter(edit self, clause: Clause) -> (Nesting, Text) {
  var nesting = Nesting {}, number = "", label = ""
  for outer in clause.number.outer_sections() {
    nesting.parts.push(Part { number: outer, start: @starts.get(outer) })
  }

  for depth, piece in clause.number.pieces() {
    if piece.is_empty() { continue }  // There's no numbered clause above it.

    number.add(piece)
    if clause.begins(depth) { @starts[number] = clause.line }
    nesting.parts.push(Part { number, start: @starts.get(number) })
    if clause.writes(depth) {
      @written_at[number] = clause.line
      label.add(piece)
    } else {
      nesting.under.push(@written_at.get(number) else panic("a line above began the path"))
    }
  }

  (nesting, label)
}
