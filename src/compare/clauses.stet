// Reads a contract as clauses. Each line that isn't blank is one.
import ./topics
import ./words { Word }

// A label is repeated in the names of the clauses under it, so a long word is never taken for one.
const max_label_bytes = 20

pub data Clause {
  line: Size,  // Counted from 0, with the blank lines.
  text: Str,
  words: List<Word>,
  label_size: Size,  // How many of the words are its number, such as "3.1" or "(a)".
  name: Text,        // What a listener hears it called.
}

pub fn Clause.label(self) -> [Word] { @words[..@label_size] }

pub fn Clause.body(self) -> [Word] { @words[@label_size..] }

pub fn read(text: Str) -> List<Clause> {
  var found = List<Clause>()
  var section = "", paragraph = 0  // The last numbered clause, and how far into it this one is.
  for line, line_text in text.split('\n').list() {
    line_words = words.split(line_text)
    if line_words.is_empty() { continue }

    label_size = label_size_of(line_words)
    paragraph += 1
    var name = if section.is_empty() {
      "paragraph {paragraph}"
    } else {
      "paragraph {paragraph} of clause {section}"
    }

    if label_size > 0 and line_words[0].text == "(" {
      name = "clause {section}({line_words[1].text})"
    } else if label_size > 0 {
      section = copy line_words[if is_heading(line_words[0].text) { 1 } else { 0 }].text
      paragraph = 1
      name = "clause {section}"
    }

    found.push(Clause { line, text: line_text, words: line_words, label_size, name })
  }

  found
}

// A change to a label is reported as renumbering, so a line that may begin with an amount, as in
// "1.5 Million Shares" or "(30) days", has none.
fn label_size_of(line: [Word]) -> Size {
  texts = line.first_items(4).map(word => word.text)
  match texts[..] {
    ["(", item, ")", _] if is_letters(item) => 3
    ["(", item, ")", _] if is_numeral(item) and not measures(line, 3) => 3
    [heading, number] if is_heading(heading) and (is_numeral(number) or is_letters(number)) => 2
    [heading, number, next, ..]
        if is_heading(heading) and (is_numeral(number) or is_letters(number)) => {
      if next is "." | ":" { 3 } else if words.is_capitalized(next) { 2 } else { 0 }
    }
    [number, "." | ")", _, ..] if is_numeral(number) => 2
    [number, next, ..] if is_numeral(number) and number.has('.') => {
      if (words.is_capitalized(next) or next is "\"" | "“") and not measures(line, 1) {
        1
      } else {
        0
      }
    }
    else => 0
  }
}

fn measures(line: [Word], at: Int) -> Bool { topics.topic_at(line, at) is some(:amount | :date) }

fn is_heading(word: Str) -> Bool { word.lower_ascii() is "section" | "clause" | "article" }

// Such as "3" or "12.4.1".
fn is_numeral(word: Str) -> Bool {
  word.size <= max_label_bytes
    and word.split('.').all(part => 1 <= part.size <= 3 and part.bytes.all(c => c.is_digit()))
}

// A single letter, or a Roman numeral.
fn is_letters(word: Str) -> Bool {
  (word.size == 1 and word[0].is_letter())
    or (word.size <= max_label_bytes and word.lower_ascii().bytes.all(c => c is 'i' | 'v' | 'x'))
}

test "clauses are named as the contract numbers them" {
  text = "LEASE\n\n1. Rent\nIt is due.\n(a) in cash\n2.1 Term\nSection 3: Notices\nARTICLE IV"
  expect read(text).map(clause => clause.name) == [
    "paragraph 1",
    "clause 1",
    "paragraph 2 of clause 1",
    "clause 1(a)",
    "clause 2.1",
    "clause 3",
    "clause IV",
  ]
}

test "an amount or a reference at the start of a line isn't a label" {
  line = each(
    "1.5 Million Shares",
    "(30) days later",
    "30 Main Street",
    "500.",
    "Section 3 applies.",
    "(not) due",
    "1.1.1.1.1.1.1.1.1.1.1 Rent",
  )
  expect read(line)[0].label_size == 0
}
