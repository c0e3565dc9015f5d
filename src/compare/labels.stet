// Decides whether a line begins with a label, such as "3.1", "(a)" or "Section 3", or with wording.
// A change to a label is heard as a renumbering, so an amount mustn't pass for one.
import unicode
import ./counting { Count }
import ./numbering { ClauseNumber, is_letters, is_long_roman, is_numeral, max_label_bytes }
import ./topics
import ./words { Word }

// A longer row of labels would be repeated in each name under it. This is one of each kind.
const max_cited_labels = 5

// `size` is how many of the line's words it takes. One that `may_be_quantity` names its line all
// the same, but is compared as wording, so that a renumbering can't cover a new quantity.
pub data Label { form: Form, size: Size, may_be_quantity: Bool = false }

pub type Form =
  | section(Str)                                 // "3.1", "3." or "Section 3"
  | item(Str)                                    // "(a)" or "2)"
  | whole_path(section: Str, labels: List<Str>)  // "3(a)(i)"

// What the lines above one say about how to read it.
pub data Above {
  number: ClauseNumber = ClauseNumber {},  // That of the latest clause or sub-clause.
  count: Count = Count(),

  // Whether "2)" is an item, as "(2)" is. The text's first numbered clause decides.
  has_half_brackets: Bool = false,
}

// The line's first words pick one of four forms, and only that form's rules then apply.
pub fn find(line: [Word], above: Above) -> Label? {
  from line

  if whole_path_at(line, 0, above) is some(label) { return label }
  if item_at(line, above) is some(item) { return item_label(line, item, above) }
  if is_heading(line[0].text) { heading_label(line, above) } else { number_label(line, above) }
}

// Form 1 is a number and the labels that touch it, as in "3(a)" or "3.2(b)(i)".
fn whole_path_at(line: [Word], at: Size, above: Above) -> Label? {
  from line

  section = (try line.get(at)).text
  if not is_numeral(section) or (section.size > 2 and not section.has('.')) { return none }

  var labels = List<Str>(), end: Size = at + 1
  while labels.size < max_cited_labels
      and bracketed(line[end..]) is some(item)
      and words.touches_previous(line, end) {
    has_more = bracketed(line[end + item.size..]) is not none
    is_label = is_letters(item.label)
      or (is_numeral(item.label) and not is_quantity(line, end + item.at))
      or (section == above.number.section
        and above.number.expects_cited_letter(labels, item.label, has_more))
    if not is_label { break }
    labels.push(item.label)
    end += item.size
  }

  if labels.is_empty() { none } else { Label { form: :whole_path(section, labels), size: end } }
}

// Form 2 is an item of a list, as in "(a)", "(2)" or "2)". The first rule that applies decides.
fn item_label(line: [Word], item: Item, above: Above) -> Label? {
  from item

  label = Label { form: :item(item.label), size: item.size }
  if is_letters(item.label) or above.number.expects_letter(item.label) { return label }
  if not is_numeral(item.label) { return none }

  // "(2) Rent" is sure if it fits its list, but "(500) shares" isn't.
  if item.size < line.size and not measures(line, item.size) {
    return Label { ..label, may_be_quantity: not above.number.fits_item(item.label) }
  }

  // Alone, or before an amount or a date, it has to be next. "(2) $500" is then sure, but "(2)
  // days" isn't.
  if not above.number.expects_item(item.label) { return none }
  Label {
    ..label,
    may_be_quantity: is_quantity(line, item.at) or topics.is_denomination(line, item.size),
  }
}

// Form 3 is "Section", "Clause" or "Article" and a number. The first rule that applies decides.
fn heading_label(line: [Word], above: Above) -> Label? {
  from line

  [heading, number, ..] = line else return none
  (form, after_number) = (Form.section(number.text), line[2..])

  // "Section 3(b) Seller pays", within clause 3.
  if number.text == above.number.section
      and whole_path_at(line, 1, above) is some(label)
      and begins_clause(line[label.size..]) {
    return label
  }

  // "Section 3: rent" and "Article II - Rent", and then "Section 3 Rent".
  if is_heading_number(heading.text, number.text, above.count) {
    if has_separator(number.text, after_number) { return Label { form, size: 3 } }
    if begins_clause(after_number) { return Label { form, size: 2 } }
  }

  // "Section 4 [Reserved]"
  if fits_before_opening(line, 1, above.count) { Label { form, size: 2 } } else { none }
}

// Form 4 is a number alone, as in "3." or "3.1".
fn number_label(line: [Word], above: Above) -> Label? {
  from line

  (number, next, count) = (line[0].text, line.get(1)?.text else "", above.count)
  if not is_clause_number(number, count) { return none }

  // "3. rent" or "3) rent"
  if next is "." | ")" and line.size > 2 { return Label { form: :section(number), size: 2 } }
  if not number.has('.') { return none }

  // A dotted number needs one of four things. In order, they're what "2.2 Rent", "2.2 (a)", "2.2
  // Annual Fee" and "2.2 $500" have.
  begins_title = (words.is_capitalized(next) or next is "\"" | "“") and not measures(line, 1)
  is_label = begins_title
    or starts_list(line[1..])
    or is_awaited(line, number, next, count)
    or fits_before_opening(line, 0, count)
  if not is_label { return none }

  // "7.5 Acres" may not fit the numbering. And unlike in "1.2 € 500", the sign in "1.2 € per unit"
  // may be the number's own.
  may_be_quantity = (next is not "." | ")" | "(" and not count.fits(number))
    or (words.is_currency(next) and not opens_wording(line, 2))
  Label { form: :section(number), size: 1, may_be_quantity }
}

// What may be an item's label. It's the word `at`, and takes `size` words with its brackets.
pub data Item { label: Str, at: Size, size: Size }

pub fn item_at(line: [Word], above: Above) -> Item? {
  from line

  bracketed(line) else if above.has_half_brackets { half_bracketed(line) } else { none }
}

fn bracketed(line: [Word]) -> Item? {
  [opening, label, closing, ..] = line else return none
  if opening.text != "(" or closing.text != ")" { return none }
  Item { label: label.text, at: 1, size: 3 }
}

fn half_bracketed(line: [Word]) -> Item? {
  [label, closing, ..] = line else return none
  if closing.text != ")" or not is_numeral(label.text) or label.text.has('.') { return none }
  Item { label: label.text, at: 0, size: 2 }
}

// Whether "2)" is an item in a text whose first numbered clause is this line. It isn't if that
// clause is itself like "1)".
pub fn allows_half_brackets(first_numbered: [Word]) -> Bool { first_numbered.get(1)?.text != ")" }

// Where a sub-clause could begin after a title that begins at `start`, as in "2. Payment. (a)".
pub fn end_of_title(line: [Word], start: Size) -> Size? {
  stop = start + (try line[start..].find_where(word => word.text == "."))
  (title, end) = (line[start..stop], stop + 1)

  // In "(see cl. 1)", the bracket is only the end of another.
  is_in_brackets = title.count(it => it.text == "(") > title.count(it => it.text == ")")
  if not is_in_brackets or starts_list(line[end..]) { end } else { none }
}

fn starts_list(line: [Word]) -> Bool {
  bracketed(line) is some(item) and numbering.list_begun_by(item.label) is not none
}

// Tells "Section 2 (a) Buyer pays" from "Section 2(a) applies", by the words after the number.
fn begins_clause(after_number: [Word]) -> Bool {
  var rest = after_number
  while bracketed(rest) is some(item) and starts_list(rest) { rest = rest[item.size..] }
  rest.is_empty() or words.is_capitalized(rest[0].text)
}

fn has_separator(number: Str, after_number: [Word]) -> Bool {
  next = after_number.first()?.text else return false
  next is "." | ":" or (words.is_dash(next) and not is_range(number, after_number))
}

// Whether a heading's number, and the words from a dash on, are like "2-5" or "II - IV apply". In
// "2 - 30 Day Notice", the second number begins a title.
fn is_range(start: Str, from_dash: [Word]) -> Bool {
  end = from_dash.get(1)?.text else return false
  are_alike = if start[0].is_digit() {
    end[0].is_digit()
  } else {
    (is_long_roman(start) and is_long_roman(end))
      or (start.size == 1 and is_letters(end) and start < end)
  }

  following = from_dash[2..].first_where(word => not words.is_mark(word.text))?.text else ""
  are_alike and (words.touches_previous(from_dash, 1) or not words.is_capitalized(following))
}

// The very next number is a label even in "3.2 Annual Fee" or "3.2.1 if late", but not in "3.2
// Million".
fn is_awaited(line: [Word], number: Str, next: Str, count: Count) -> Bool {
  (number.count(".") > 1 or words.is_capitalized(next))
    and count.is_next(number)
    and not topics.is_denomination(line, 1)
}

// Whether the word `at` is a number that fits, before something that it couldn't be counting.
fn fits_before_opening(line: [Word], at: Size, count: Count) -> Bool {
  [number, next, ..] = line[at..] else return false

  // "Section 2.2(a) applies" and "Section 2.2's terms" only cite a clause.
  is_cited = words.touches_previous(line, at + 1) and next.text is "(" | "'" | "’" | "\u{2bc}"
  is_clause_number(number.text, count)
    and opens_wording(line, at + 1)
    and not is_cited
    and count.fits(number.text)
}

// Whether the word at `at` is a currency sign, a figure, an opening bracket or a quotation mark.
fn opens_wording(line: [Word], at: Size) -> Bool {
  word = words.plain(line.get(at)?.text else return false)
  words.is_currency(word)
    or topics.begins_figure(word)
    or word[..] is "\"" | "'" | "`"
    or word.char_list().any(
      c => unicode.category(c) is :open_punctuation | :initial_punctuation | :final_punctuation
    )
}

// Tells the 30 in "(30) days" from the 2 in "(2) $500" or "(2) Hours of Work".
fn is_quantity(line: [Word], at: Size) -> Bool {
  after_bracket = line.get(at + 2)?.text else ""
  topics.has_measure(line, at) and not words.is_capitalized(after_bracket)
}

fn measures(line: [Word], at: Int) -> Bool { topics.topic_at(line, at) is some(:amount | :date) }

fn is_heading(word: Str) -> Bool { word.lower_ascii() is "section" | "clause" | "article" }

pub fn is_article(word: Str) -> Bool { word.equals_no_case_ascii("article") }

fn is_heading_number(heading: Str, number: Str, count: Count) -> Bool {
  is_clause_number(number, count)
    or is_letters(number)
    or (is_article(heading) and is_long_roman(number))
}

// A longer number is often a year or an amount, so it has to go on from the one above.
fn is_clause_number(word: Str, count: Count) -> Bool {
  is_numeral(word)
    or (word.size <= max_label_bytes
      and word.split('.').all(part => is_numeral(part) or is_long_numeral(part))
      and count.goes_on_to(word))
}

fn is_long_numeral(part: Str) -> Bool {
  part.get(0) is some('1'..='9') and part.to_int() is not none
}
