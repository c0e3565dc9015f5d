// Reads a contract as clauses. Each line that isn't blank is one.
import unicode
import ./counting { Count }
import ./topics
import ./words { Word }

// A label is repeated in the names of the clauses under it, so a long word is never taken for one.
const max_label_bytes = 20

// Nor is a long row of labels. This is one of each kind.
const max_cited_labels = 5

pub data Clause {
  line: Size,  // Counted from 0, with the blank lines.
  text: Str,
  words: List<Word>,
  label_size: Size,  // How many of the words are its number, such as "3.1", "(a)" or "3(a)".
  wording_start: Size,
  name: Text,     // What a listener hears it called.
  is_item: Bool,  // Whether it's a sub-clause that doesn't repeat its clause's number, as "(a)" is.

  // The number of the innermost clause that it's in. That's "2" for a paragraph of clause 2, and
  // "2(a)" for "2. Fees. (a) Rent", though that line is called clause 2.
  innermost: Text,

  // The labels in its path that are letters past (z), which "ii" can be as well as a numeral.
  doubled_letters: List<Text>,

  // Which of the words are the numbers of a list such as "Sections 2 and 5".
  listed_references: Set<Int>,
}

// The number in its name, such as "3(a)". A paragraph has none.
pub fn Clause.number(self) -> Str? { @name.strip_prefix("clause ") }

pub fn Clause.label(self) -> [Word] { @words[..@label_size] }

pub fn Clause.body(self) -> [Word] { @words[@label_size..] }

// The body without any more labels that begin it, as in "3.2 (a) Rent".
pub fn Clause.wording(self) -> [Word] {
  if @wording_start < @words.size { @words[@wording_start..] } else { @body() }
}

// Whether its label is a number and the labels that touch it, as in "3(a)".
pub fn Clause.has_whole_path(self) -> Bool { @label_size > 3 }

// Whether it's the heading of an article, and not of a part such as "Article 3.1" or "Article
// 3(b)".
pub fn Clause.begins_article(self) -> Bool {
  @label() is [heading, number, ..]
    and is_article(heading.text)
    and not number.text.has('.')
    and not @has_whole_path()
}

pub fn read(text: Str) -> List<Clause> {
  var found = List<Clause>()
  var section = "", paragraph = 0  // The last numbered clause, and how far into it this one is.
  var path = SubClausePath {}, count = Count()
  for line, line_text in text.split('\n').list() {
    line_words = words.split(line_text)
    if line_words.is_empty() { continue }

    citation =
      citation_at(line_words, 0, section, path) else repeated_heading(line_words, section, path)
    label_size = citation?.end else max(
      label_size_of(line_words, count, path),
      max(awaited_size(line_words, count, path), fitting_size(line_words, count)),
    )
    may_be_quantity = label_size > 0 and is_out_of_place(line_words, count, path)
    item = path.item_at(line_words)
    if section.is_empty() and label_size > 0 and item is none {
      path.has_half_brackets = first_two(line_words).1 != ")"
    }

    paragraph += 1
    var name = if section.is_empty() {
      "paragraph {paragraph}"
    } else {
      "paragraph {paragraph} of clause {section}"
    }

    var wording_start: Size = 0, is_paragraph = false, is_item = false
    if citation is some(cited) {
      if cited.number != section {
        section = copy cited.number
        paragraph = 1
        path.levels.clear()
      }

      path.enter_whole(cited.labels)
      name = "clause {section}{path.text()}"
      wording_start = path.enter_shared(line_words, cited.end)
    } else if item is some(it) and (label_size > 0 or path.expects_number(it.label)) {
      // "(2) days" is compared as wording, but it's a sub-clause all the same.
      path.enter(it.label)
      is_item = true
      name = "clause {section}{path.text()}"
      wording_start = path.enter_shared(line_words, it.size)
    } else if label_size > 0 {
      section = copy line_words[if is_heading(line_words[0].text) { 1 } else { 0 }].text
      paragraph = 1
      path.levels.clear()
      name = "clause {section}"
      wording_start = path.enter_shared(line_words, label_size)
    } else {
      is_paragraph = true
    }

    if paragraph == 1 { count.enter(section) }
    found.push(Clause {
      line,
      text: line_text,
      words: line_words,
      label_size: if may_be_quantity { 0 } else { label_size },
      wording_start,
      name,
      is_item,
      innermost: if is_paragraph { section } else { "{section}{path.text()}" },
      doubled_letters: path.doubled_letters(),
      listed_references: topics.listed_references(line_words),
    })
  }

  found
}

// "2.5 Acres" and "(500) shares" begin just as clauses do. Unless the number fits those above it,
// it's compared as wording, so that a renumbering can't cover a new quantity.
fn is_out_of_place(line: [Word], count: Count, path: SubClausePath) -> Bool {
  if path.item_at(line) is some(it) { return is_numeral(it.label) and not path.fits(it.label) }

  (number, next) = first_two(line)
  if not is_clause_number(number, count) { return false }

  // Unlike in "1.2 € 500", the sign in "1.2 € per unit" may be the number's own.
  (words.is_currency(next) and not opens_wording(line, 2))
    or (next is not "." | ")" | "(" and not count.fits(number))
}

fn first_two(line: [Word]) -> (Str, Str) { (line[0].text, line.get(1)?.text else "") }

fn bracketed_start(line: [Word]) -> Str? {
  if line.size >= 3 and line[0].text == "(" and line[2].text == ")" { line[1].text } else { none }
}

// A number and the labels that touch it, as in "3(a)" or "3.2(b)(i)". They stop at the word `end`.
data Citation { number: Str, labels: List<Str>, end: Size }

fn citation_at(line: [Word], at: Size, section: Str, path: SubClausePath) -> Citation? {
  from line

  number = (try line.get(at)).text
  if not is_numeral(number) or (number.size > 2 and not number.has('.')) { return none }

  var labels = List<Str>(), end: Size = at + 1
  while labels.size < max_cited_labels
      and bracketed_start(line[end..]) is some(label)
      and line[end - 1].end() == line[end].start {
    has_more = bracketed_start(line[end + 3..]) is not none
    is_label = is_letters(label)
      or (is_numeral(label) and not is_quantity(line, end + 1))
      or (number == section and path.expects_cited_letter(labels, label, has_more))
    if not is_label { break }
    labels.push(label)
    end += 3
  }

  if labels.is_empty() { none } else { Citation { number, labels, end } }
}

// Tells the 30 in "(30) days" from the 2 in "(2) $500" or "(2) Hours of Work".
fn is_quantity(line: [Word], at: Size) -> Bool {
  topics.has_measure(line, at) and not words.is_capitalized(line.get(at + 2)?.text else "")
}

// As in "Section 3(b) Seller pays", within clause 3.
fn repeated_heading(line: [Word], section: Str, path: SubClausePath) -> Citation? {
  from line

  if not is_heading(line[0].text) { return none }
  cited = try citation_at(line, 1, section, path)
  if cited.number == section and begins_clause(line[cited.end..]) { cited } else { none }
}

type LabelKind = small_letter | small_roman | capital_letter | capital_roman | number
data Level { kind: LabelKind, label: Text }

fn Level.is_letter(self) -> Bool { @kind is :small_letter | :capital_letter }

// Whether the word is the doubled letter that comes next, as "aa" does after (z) and "bb" after
// (aa).
fn Level.goes_on_to(self, word: Str) -> Bool {
  if not @is_letter() or word.size != 2 or word[0] != word[1] { return false }

  letter = @label[0]
  if letter is 'z' | 'Z' {
    @label.size == 1 and word[0] == letter - ('z' - 'a')
  } else {
    @label.size == 2 and word[0] == letter + 1
  }
}

// The kind of list that the label is the first of.
table list_begun_by(label: Str) -> LabelKind? {
  "a"  => :small_letter
  "i"  => :small_roman
  "A"  => :capital_letter
  "I"  => :capital_roman
  "1"  => :number
  else => none
}

fn starts_list(line: [Word]) -> Bool {
  bracketed_start(line) is some(label) and list_begun_by(label) is not none
}

// The bracketed labels from a numbered clause down to a sub-clause, as in "(a)(i)". With
// `has_half_brackets`, "2)" is one. That's so below the first numbered clause, unless it's like
// "1)".
type SubClausePath { levels: List<Level> = [], has_half_brackets: Bool = false }

// What may be a sub-clause's label, and how many words that takes with its brackets.
data Item { label: Str, size: Size }

fn SubClausePath.item_at(self, line: [Word]) -> Item? {
  from line

  if bracketed_start(line) is some(label) { return Item { label, size: 3 } }
  if not @has_half_brackets or line.get(1)?.text != ")" { return none }

  label = line[0].text
  if is_numeral(label) and not label.has('.') { Item { label, size: 2 } } else { none }
}

fn SubClausePath.text(self) -> Text { @levels.map(level => "({level.label})").join("") }

fn SubClausePath.doubled_letters(self) -> List<Text> {
  @levels
    .filter(level => level.is_letter() and level.label.size == 2)
    .map(level => copy level.label)
}

fn SubClausePath.enter(edit self, label: Str) {
  kind = @kind_of(label)
  if @levels.find_last_where(level => level.kind == kind) is some(at) { @levels.truncate(at) }
  @levels.push(Level { kind, label })
}

// Takes a path that's written out. There an (i) is a letter only if it takes the place of (h).
fn SubClausePath.enter_whole(edit self, labels: [Str]) {
  for depth, label in labels {
    if @levels.get(depth) is some(level) and level.label == label { continue }
    var replaced = SubClausePath { levels: @levels.split_off(depth) }
    replaced.levels.truncate(1)
    @levels.push(Level { kind: replaced.kind_of(label), label })
  }

  @levels.truncate(labels.size)
}

// Enters the sub-clauses that begin on their parent's line, as in "2. (a)" or "2. Payment. (a)".
// The parent's label stops at `start`. Returns where the labels directly after it stop.
fn SubClausePath.enter_shared(edit self, line: [Word], start: Size) -> Size {
  end = @open_lists(line, start)
  if line[end..].find_where(word => word.text == ".") is some(stop) {
    // In "(see cl. 1)", the bracket is only the end of another.
    (heading, next) = (line[end..end + stop], end + stop + 1)
    is_in_brackets = heading.count(it => it.text == "(") > heading.count(it => it.text == ")")
    if not is_in_brackets or starts_list(line[next..]) { _ = @open_lists(line, next) }
  }

  end
}

fn SubClausePath.open_lists(edit self, line: [Word], start: Size) -> Size {
  var end = start
  while @item_at(line[end..]) is some(item)
      and list_begun_by(item.label) is some(kind)
      and not @levels.any(it => it.kind == kind) {
    @levels.push(Level { kind, label: item.label })
    end += item.size
  }

  end
}

fn SubClausePath.kind_of(self, label: Str) -> LabelKind {
  if is_numeral(label) { return :number }

  follows_its_letter = @expects_letter(label)
    or (label.size == 1
      and @levels.any(level => level.label.size == 1 and level.label[0] + 1 == label[0]))
  is_capital = words.is_capitalized(label)
  if is_roman(label) and not follows_its_letter {
    if is_capital { :capital_roman } else { :small_roman }
  } else {
    if is_capital { :capital_letter } else { :small_letter }
  }
}

// Whether the word is a doubled letter that would continue the list in the path.
fn SubClausePath.expects_letter(self, word: Str) -> Bool {
  @levels.any(level => level.goes_on_to(word))
}

// The same, after the labels `above` in a path that's written out. That can also repeat the letter
// if it `has_more` labels, as "3(aa)(i)" does under (aa).
fn SubClausePath.expects_cited_letter(self, above: [Str], word: Str, has_more: Bool) -> Bool {
  level = @levels.get(above.size) else return false
  (level.goes_on_to(word) or (has_more and level.is_letter() and level.label == word))
    and @levels[..above.size].map(it => it.label[..]) == above
}

// Whether the word is a number that would begin a list, or continue the one in the path.
fn SubClausePath.expects_number(self, word: Str) -> Bool {
  is_numeral(word)
    and word.to_int() is some(number)
    and (number == 1 or @levels.any(level => level.label.to_int() == number - 1))
}

// The same, allowing for a drafter's slips.
fn SubClausePath.fits(self, word: Str) -> Bool {
  number = word.to_int() else return false
  above = @levels.filter_map(level => level.label.to_int()) + [0]
  above.any(previous => counting.is_near([previous], [number]))
}

// A change to a label is reported as renumbering, so a line that may begin with an amount, as in
// "1.5 Million Shares" or "(30) days", has none.
fn label_size_of(line: [Word], count: Count, path: SubClausePath) -> Size {
  if path.item_at(line) is some(it) {
    is_label = is_letters(it.label)
      or (is_numeral(it.label) and it.size < line.size and not measures(line, it.size))
    return if is_label { it.size } else { 0 }
  }

  texts = line.first_items(4).map(word => word.text)
  match texts[..] {
    [heading, number] if is_numbered_heading(heading, number, count) => 2
    [heading, number, next, ..] if is_numbered_heading(heading, number, count) => {
      has_separator = next is "." | ":" or (words.is_dash(next) and not is_range(number, line[2..]))
      if has_separator { 3 } else if begins_clause(line[2..]) { 2 } else { 0 }
    }
    [number, "." | ")", _, ..] if is_clause_number(number, count) => 2
    [number, next, ..] if is_clause_number(number, count) and number.has('.') => {
      begins_wording = (words.is_capitalized(next) or next is "\"" | "“") and not measures(line, 1)
      if begins_wording or starts_list(line[1..]) { 1 } else { 0 }
    }
    else => 0
  }
}

// Whether a heading's number, and the words from a dash on, are like "2-5" or "II - IV apply". In
// "2 - 30 Day Notice", the second number begins a title.
fn is_range(start: Str, from_dash: [Word]) -> Bool {
  end = from_dash.get(1)?.text else return false
  are_alike = if start[0].is_digit() {
    end[0].is_digit()
  } else {
    (is_long_roman(start) and is_long_roman(end))
      or (start.size == 1 and is_letters(end) and start < end)
  }

  following = from_dash[2..].first_where(word => not words.is_mark(word.text))?.text else ""
  are_alike and (words.touches_previous(from_dash, 1) or not words.is_capitalized(following))
}

// The next number in a list is a label even in "3.2 Annual Fee", "3.2.1 if late" or "(2) $500". So
// is the next doubled letter.
fn awaited_size(line: [Word], count: Count, path: SubClausePath) -> Size {
  if path.item_at(line) is some(it) {
    if path.expects_letter(it.label) { return it.size }

    is_label = path.expects_number(it.label)
      and not is_quantity(line, it.size - 2)
      and not topics.is_denomination(line, it.size)
    return if is_label { it.size } else { 0 }
  }

  (number, next) = first_two(line)
  dots = number.count(".")
  is_label = is_clause_number(number, count)
    and (dots > 1 or (dots == 1 and words.is_capitalized(next)))
    and count.is_next(number)
    and not topics.is_denomination(line, 1)
  if is_label { 1 } else { 0 }
}

// A number that fits needs no capital after it in "2.2 $500" or "Section 4 [Reserved]".
fn fitting_size(line: [Word], count: Count) -> Size {
  size: Size = if is_heading(line[0].text) { 2 } else { 1 }
  [number, next, ..] = line[size - 1..] else return 0

  // "Section 2.2(a) applies" and "Section 2.2's terms" only cite a clause.
  is_cited = words.touches_previous(line, size) and next.text is "(" | "'" | "’" | "\u{2bc}"
  is_label = is_clause_number(number.text, count)
    and (size == 2 or number.text.has('.'))
    and opens_wording(line, size)
    and not is_cited
    and count.fits(number.text)
  if is_label { size } else { 0 }
}

// Whether the word at `at` is a currency sign, a figure, an opening bracket or a quotation mark.
fn opens_wording(line: [Word], at: Size) -> Bool {
  word = words.plain(line.get(at)?.text else return false)
  words.is_currency(word)
    or topics.begins_figure(word)
    or word[..] is "\"" | "'" | "`"
    or word.char_list().any(
      c => unicode.category(c) is :open_punctuation | :initial_punctuation | :final_punctuation
    )
}

// Tells "Section 2 (a) Buyer pays" from "Section 2(a) applies", by the words after the number.
fn begins_clause(after_number: [Word]) -> Bool {
  var rest = after_number
  while starts_list(rest) { rest = rest[3..] }
  rest.is_empty() or words.is_capitalized(rest[0].text)
}

fn measures(line: [Word], at: Int) -> Bool { topics.topic_at(line, at) is some(:amount | :date) }

fn is_heading(word: Str) -> Bool { word.lower_ascii() is "section" | "clause" | "article" }

fn is_article(word: Str) -> Bool { word.equals_no_case_ascii("article") }

fn is_numbered_heading(word: Str, number: Str, count: Count) -> Bool {
  (is_heading(word) and (is_clause_number(number, count) or is_letters(number)))
    or (is_article(word) and is_long_roman(number))
}

// Such as "3" or "12.4.1".
fn is_numeral(word: Str) -> Bool {
  word.size <= max_label_bytes
    and word.split('.').all(part => 1 <= part.size <= 3 and part.bytes.all(c => c.is_digit()))
}

// A longer number is often a year or an amount, so it has to go on from the one above.
fn is_clause_number(word: Str, count: Count) -> Bool {
  is_numeral(word)
    or (word.size <= max_label_bytes
      and word.split('.').all(part => is_numeral(part) or is_long_numeral(part))
      and count.goes_on_to(word))
}

fn is_long_numeral(part: Str) -> Bool {
  part.get(0) is some('1'..='9') and part.to_int() is not none
}

// A single letter, or a Roman numeral.
fn is_letters(word: Str) -> Bool { (word.size == 1 and word[0].is_letter()) or is_roman(word) }

fn is_roman(word: Str) -> Bool {
  word.size <= max_label_bytes and word.lower_ascii().bytes.all(c => c is 'i' | 'v' | 'x')
}

// An article's Roman number can go on from XL to XCIX. In brackets, "l" and "c" are only letters.
pub fn is_long_roman(word: Str) -> Bool {
  lower = word.lower_ascii()
  ["", "xl", "l", "xc"].any(tens => lower.strip_prefix(tens) is some(rest) and is_roman(rest))
}

test "clauses are named as the contract numbers them" {
  text = "LEASE\n\n1. Rent\nIt is due.\n(a) in cash\n2.1 Term\nSection 3: Notices\nARTICLE IV"
  expect read(text).map(clause => clause.name) == [
    "paragraph 1",
    "clause 1",
    "paragraph 2 of clause 1",
    "clause 1(a)",
    "clause 2.1",
    "clause 3",
    "clause IV",
  ]
}

test "an amount or a reference at the start of a line isn't a label" {
  line = each(
    "1.5 Million Shares",
    "(30) days later",
    "30 Main Street",
    "500.",
    "Section 3 applies.",
    "(not) due",
    "1.1.1.1.1.1.1.1.1.1.1 Rent",
    "401(k) Plan",
    "3 (a) Rent",
    "30(30) days later",
    "5(5)% a year",
  )
  expect read(line)[0].label_size == 0
}

test "nor is one that happens to be the next number" {
  line = each(
    "1.1 Million Shares",
    "1.1 Percent",
    "1.1 tons",
    "1.1",
    "(1) year later",
    "(1) Dollar",
    "(1)%",
  )
  expect read("1. Terms\n{line}")[1].label_size == 0
}
