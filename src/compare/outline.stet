// Says which clauses each line of a text is in. They go by the numbers that a listener hears.
import ./clauses
import ./numbering

// One clause, with all that's under it. `start` is the line that begins it, which tells it from
// another of that number. There may be none, as when 2.1 has no "2." above it.
pub data Part { number: Text, start: Size? }

pub data Place {
  parts: List<Part> = [],  // The clauses that the line is in, from the outermost.

  // A line such as "(i) Cash" has only its own `label`. The rest of its number is written in the
  // lines that it's `under`.
  label: Text = "",
  under: List<Size> = [],

  // An `article` with a Roman number takes in the line whatever it's called, as IV does 4.1. It
  // goes on to the next article, however that's numbered. The latest one began at `article_start`.
  article: Part? = none,
  article_start: Size? = none,
}

pub fn Place.is_in(self, number: Str) -> Bool {
  @parts.any(it => it.number == number) or @article?.number == number
}

// Its parts, with any article that isn't one of them.
pub fn Place.all_parts(self) -> List<Part> {
  var all = copy @parts
  if @article is some(part) { all.push_unique(part) }
  all
}

// The clauses that begin on this place's `line`. There are two in "2. Fees. (a) Rent".
pub fn Place.begun(self, line: Size) -> List<Part> { @parts.filter(it => it.start == line) }

// Returns a place for each line. A blank one is in no clause.
pub fn read(text: Str) -> List<Place> {
  var places = List.filled(text.count("\n") + 1, Place {})
  var starts = Map<Text, Size>(), written_at = Map<Text, Size>()
  var article: Part? = none, article_start: Size? = none
  for clause in clauses.read(text) {
    if clause.begins_article() {
      is_roman = numbering.is_long_roman(clause.number.section)
      article = if is_roman {
        Part { number: clause.number.section, start: clause.line }
      } else {
        none
      }

      article_start = clause.line
    }

    edit place = places[clause.line]
    place.article = article
    place.article_start = article_start
    for number in clause.number.outer_sections() {
      place.parts.push(Part { number, start: starts.get(number) })
    }

    var number = ""
    for depth, piece in clause.number.pieces() {
      if piece.is_empty() { continue }  // There's no numbered clause above it.

      number.add(piece)
      if clause.begins(depth) { starts[number] = clause.line }
      place.parts.push(Part { number, start: starts.get(number) })
      if clause.writes(depth) {
        written_at[number] = clause.line
        place.label.add(piece)
      } else {
        place.under.push(written_at.get(number) else panic("a line above began the path"))
      }
    }
  }

  places
}
