// Reads a contract as clauses, and names them. Each line that isn't blank is one, and labels.stet
// decides what label it has.
import ./labels { Above, Label }
import ./numbering { ClauseNumber }
import ./topics
import ./words { Word }

pub data Clause {
  line: Size,  // Counted from 0, with the blank lines.
  text: Str,
  words: List<Word>,
  label_size: Size,  // How many of the words are its number, such as "3.1", "(a)" or "3(a)".
  wording_start: Size,
  name: Text,  // What a listener hears it called.
  role: Role,

  // The number of the innermost clause that it's in. That's 2 for a paragraph of clause 2, and 2(a)
  // for "2. Fees. (a) Rent", though that line is called clause 2.
  number: ClauseNumber,

  // Which of the words are the numbers of a list such as "Sections 2 and 5".
  listed_references: Set<Int>,
}

// How much of its number a line writes. `depth` is how many bracketed labels are in its name.
pub type Role =
  | paragraph              // None of it.
  | item(depth: Size)      // From its own label on, as "(a)" does.
  | numbered(depth: Size)  // All of it, as "3." and "3(a)" do.

// The number in its name, such as 3(a). A paragraph has none.
pub fn Clause.own_number(self) -> ClauseNumber? {
  match @role {
    :paragraph => none
    :item(depth) | :numbered(depth) => @number.down_to(depth)
  }
}

// Whether the line begins the clause that its number has at this depth.
pub fn Clause.begins(self, depth: Size) -> Bool {
  @role is :item(own) | :numbered(own) and depth >= own
}

// Whether it writes that part of its number, and doesn't take it from a line above.
pub fn Clause.writes(self, depth: Size) -> Bool { @role is :numbered(_) or @begins(depth) }

pub fn Clause.label(self) -> [Word] { @words[..@label_size] }

pub fn Clause.body(self) -> [Word] { @words[@label_size..] }

// The body without any more labels that begin it, as in "3.2 (a) Rent".
pub fn Clause.wording(self) -> [Word] {
  if @wording_start < @words.size { @words[@wording_start..] } else { @body() }
}

// It can be quoted whole with its label or without.
pub fn Clause.whole_phrases(self) -> List<Text> { [words.phrase(@words), words.phrase(@body())] }

// Where its shortest whole quotation begins: after its label, unless that's all that it has.
pub fn Clause.least_start(self) -> Size {
  if @body().is_empty() { 0 } else { @label_size }
}

pub fn Clause.least_phrase(self) -> Text { words.phrase(@words[@least_start()..]) }

// Whether its label is a number and the labels that touch it, as in "3(a)".
pub fn Clause.has_whole_path(self) -> Bool { @label_size > 3 }

// Whether it's the heading of an article, and not of a part such as "Article 3.1" or "Article
// 3(b)".
pub fn Clause.begins_article(self) -> Bool {
  @label() is [heading, number, ..]
    and labels.is_article(heading.text)
    and not number.text.has('.')
    and not @has_whole_path()
}

pub fn read(text: Str) -> List<Clause> {
  var found = List<Clause>(), reader = Reader {}
  for line, line_text in text.split('\n').list() {
    line_words = words.split(line_text)
    if line_words.is_empty() { continue }

    label = labels.find(line_words, reader.above)
    reader.enter(line_words, label)
    (name, role) = (reader.name(label), reader.role(label))
    wording_start = if label is some(it) { reader.enter_shared(line_words, it.size) } else { 0 }
    number = reader.above.number
    found.push(Clause {
      line,
      text: line_text,
      words: line_words,
      label_size: if label is some(it) and not it.may_be_quantity { it.size } else { 0 },
      wording_start,
      name,
      role,
      number: if label is none { number.down_to(0) } else { number },
      listed_references: topics.listed_references(line_words),
    })
  }

  found
}

// Keeps count from line to line. `paragraph` is how far the latest is into its numbered clause.
type Reader { above: Above = Above {}, paragraph: Int = 0 }

fn Reader.enter(edit self, line: [Word], label: Label?) {
  from label

  @paragraph += 1
  match (label else return).form {
    :item(item) => @above.number.enter(item)
    :section(section) => @begin_section(line, section)
    :whole_path(section, path) => {
      if section != @above.number.section { @begin_section(line, section) }
      @above.number.enter_whole(path)
    }
  }
}

fn Reader.begin_section(edit self, line: [Word], section: Str) {
  from section

  if @above.number.section.is_empty() {
    @above.has_half_brackets = labels.allows_half_brackets(line)
  }

  @above.number = ClauseNumber { section }
  @above.count.enter(section)
  @paragraph = 1
}

// The name of the line that was just entered.
fn Reader.name(self, label: Label?) -> Text {
  number = @above.number
  if label is not none { return "clause {number.text()}" }
  if number.section.is_empty() { return "paragraph {@paragraph}" }
  "paragraph {@paragraph} of clause {number.section}"
}

fn Reader.role(self, label: Label?) -> Role {
  depth = @above.number.levels.size
  match (label else return :paragraph).form {
    :item(_) => :item(depth)
    :section(_) | :whole_path(_, _) => :numbered(depth)
  }
}

// Enters the sub-clauses that begin on their parent's line, as in "2. (a)" or "2. Payment. (a)".
// The parent's label stops at `start`. Returns where the labels directly after it stop.
fn Reader.enter_shared(edit self, line: [Word], start: Size) -> Size {
  from line

  end = @open_lists(line, start)
  if labels.end_of_title(line, end) is some(next) { _ = @open_lists(line, next) }
  end
}

fn Reader.open_lists(edit self, line: [Word], start: Size) -> Size {
  from line

  var end = start
  while labels.item_at(line[end..], @above) is some(item) and @above.number.open_list(item.label) {
    end += item.size
  }

  end
}

test "clauses are named as the contract numbers them" {
  text = "LEASE\n\n1. Rent\nIt is due.\n(a) in cash\n2.1 Term\nSection 3: Notices\nARTICLE IV"
  expect read(text).map(clause => clause.name) == [
    "paragraph 1",
    "clause 1",
    "paragraph 2 of clause 1",
    "clause 1(a)",
    "clause 2.1",
    "clause 3",
    "clause IV",
  ]
}
