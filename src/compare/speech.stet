// Puts wording into a form for listening. A screen reader skips most punctuation and says nothing
// of capitals, so where those are the change, they're named.
import unicode
import ./clauses { Clause }
import ./hunks { Span }
import ./words { Word }

const context_words = 3
const max_named_places = 4

// A change of up to this many words and marks has its punctuation named.
const max_short_change = 4

// The words as they're written, on one line, and with any invisible character pointed out.
pub fn quote(passage: [Word]) -> Text {
  var text = "“"
  for at, word in passage {
    if at > 0 and passage[at - 1].end() < word.start { text.push(' ') }
    for c in word.text.chars {
      if is_invisible(c) { text.add("(invisible character)") } else { text.push_char(c) }
    }
  }

  text + "”"
}

pub fn is_invisible(c: Char) -> Bool { unicode.is_default_ignorable(c) or c.is_unsafe_to_print() }

// Like `quote`, except that punctuation on its own is named.
pub fn wording(passage: [Word]) -> Text {
  if is_only_marks(passage) {
    list(passage.map(word => mark_name(word.text)))
  } else {
    quote(passage)
  }
}

fn is_only_marks(passage: [Word]) -> Bool { passage.all(word => words.is_mark(word.text)) }

// Quotes the span with a few words on each side.
pub fn in_context(clause: Clause, span: Span) -> Text {
  var start = span.start, end = span.end
  for _ in 0..context_words {
    if start > 0 { start = joined_start(clause, start - 1) }
    if end < clause.words.size { end = joined_end(clause, end + 1) }
  }

  quote(clause.words[start..end])
}

// Quotes enough of a clause to recognize it by.
pub fn opening(clause: Clause) -> Text {
  quote(
    if clause.body().is_empty() {
      clause.label()
    } else {
      clause.body().first_items(2 * context_words)
    }
  )
}

// These keep a quotation from being cut inside "$900" or "2027-01-08".
const max_joined_words = 6

fn joined_start(clause: Clause, at: Int) -> Int {
  var start = at
  while start > at - max_joined_words and words.touches_previous(clause.words, start) { start -= 1 }
  start
}

fn joined_end(clause: Clause, at: Int) -> Int {
  var end = at
  while end < at + max_joined_words and words.touches_previous(clause.words, end) { end += 1 }
  end
}

// Returns a sentence for each difference that the two quotations wouldn't let a listener hear.
pub fn unheard_differences(before: [Word], after: [Word]) -> List<Text> {
  var notes = List<Text>()
  (old_letters, new_letters) = (letters(before), letters(after))
  sounds_same = sound(old_letters) == sound(new_letters)
  if sounds_same and old_letters.size != new_letters.size {
    notes.push("It is now {new_letters.size.with_noun("word", "words")}.")
  } else if sounds_same and words.phrase(old_letters) != words.phrase(new_letters) {
    notes.push("It is now {how_written(words.phrase(new_letters))}.")
  }

  if words.phrase(old_letters).is_ascii() and foreign_script(new_letters) is some(script) {
    notes.push("The new wording has {script} letters.")
  }

  if sounds_same or max(before.size, after.size) <= max_short_change {
    for (verb, passage, other) in [("drops", before, after), ("adds", after, before)] {
      names = marks_missing_from(other, passage).map(mark => mark_name(mark))
      if not is_only_marks(passage) and not names.is_empty() {
        notes.push("That {verb} {list(names)}.")
      }
    }
  }

  for (age, passage) in [("old", old_letters), ("new", new_letters)] {
    signed = passage.map(word => words.plain(word.text))
    if signed.any(word => word.starts_with("-")) {
      notes.push("The {age} wording has a minus sign.")
    }

    if signed.any(word => word.trim_prefix("-").starts_with(".")) {
      notes.push("The {age} wording has a leading decimal point.")
    }
  }

  notes
}

fn letters(passage: [Word]) -> List<Word> { passage.filter(word => not words.is_mark(word.text)) }

fn sound(passage: [Word]) -> Text { passage.map(word => words.plain(word.text)).join("") }

fn how_written(text: Str) -> Str {
  if text == unicode.lower(text) { return "in lower case" }
  if text == unicode.upper(text) { return "all in capitals" }
  if words.is_capitalized(text) { "capitalized" } else { "in mixed case" }
}

// Some Cyrillic and Greek letters look just like Latin ones.
fn foreign_script(passage: [Word]) -> Text? {
  for word in passage {
    for c in word.text.chars {
      if unicode.is_letter(c) and unicode.script(c) is not :latin | :common {
        return capitalized(unicode.script(c).name)
      }
    }
  }

  none
}

fn marks_missing_from(other: [Word], passage: [Word]) -> List<Str> {
  var spare = Map<Str, Int>(), missing = List<Str>()
  for word in other { spare.increment(word.text) }
  for word in passage {
    edit count = spare.get_or_insert(word.text, 0)
    if count > 0 { count -= 1 } else if words.is_mark(word.text) { missing.push(word.text) }
  }

  missing
}

fn mark_name(mark: Str) -> Text {
  match mark {
    "," => "a comma"
    "." => "a period"
    ";" => "a semicolon"
    ":" => "a colon"
    "?" => "a question mark"
    "!" => "an exclamation mark"
    "-" => "a hyphen"
    "–" | "—" => "a dash"
    "−" => "a minus sign"
    "/" => "a slash"
    "(" => "an opening parenthesis"
    ")" => "a closing parenthesis"
    "[" => "an opening bracket"
    "]" => "a closing bracket"
    "\"" => "a straight quotation mark"
    "“" | "‘" => "an opening quotation mark"
    "”" => "a closing quotation mark"
    "'" => "a straight apostrophe"
    "’" => "a curly apostrophe"
    "\u{2bc}" => "an apostrophe"
    "$" => "a dollar sign"
    "€" => "a euro sign"
    "£" => "a pound sign"
    "%" => "a percent sign"
    "&" => "an ampersand"
    "*" => "an asterisk"
    "_" => "an underscore"
    "<" => "a less-than sign"
    ">" => "a greater-than sign"
    else => "the symbol {mark}"
  }
}

// Joins the items as "a, b and c".
pub fn list(items: [Text]) -> Text {
  if items.size < 2 { return items.join("") }
  "{items[..items.size - 1].join(", ")} and {items[items.size - 1]}"
}

// Names the first few of some clauses, and counts the rest.
pub fn places(names: [Text]) -> Text {
  distinct = Set.of(names).keys()
  if distinct.size <= max_named_places + 1 { return list(distinct) }
  "{distinct[..max_named_places].join(", ")} and {distinct.size - max_named_places} other clauses"
}

pub fn capitalized(text: Str) -> Text {
  first = text.first_chars(1)
  first.upper_ascii() + text[first.size..]
}

// Adds a period, unless a quotation has just ended with one.
pub fn ended(sentence: Str) -> Text {
  if sentence.ends_with(".”") { sentence } else { "{sentence}." }
}
