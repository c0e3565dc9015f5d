// Splits text into the words that are compared. A punctuation mark or a symbol is a word too, so
// that all of a text but its spacing is in some word.
import unicode

// Unicode calls this a letter, but it looks and sounds like any other apostrophe.
const letter_apostrophe = '\u{2bc}'

// `start` is a byte offset in the text that was split.
pub data Word { text: Str, start: Size }

pub fn Word.end(self) -> Int { @start + @text.size }

// A minus sign or a decimal point is part of the word after it in "-2", "$.50" and "-$5".
pub fn split(text: Str) -> List<Word> {
  all = pieces(text)
  var found = List<Word>(), at = 0
  while at < all.size {
    last = at + signs_at(all, at)
    found.push(Word { text: text[all[at].start..all[last].end()], start: all[at].start })
    at = last + 1
  }

  found
}

// How many such marks begin here. There are none in "5-10" or "No.5".
fn signs_at(all: [Word], at: Int) -> Int {
  mark = all[at].text
  if mark is not "-" | "−" | "–" | "‒" | "\u{2010}" | "\u{2011}" | "." { return 0 }
  if touches_previous(all, at) and all[at - 1].text != "(" and not is_currency(all[at - 1].text) {
    return 0
  }

  count = if mark != "." and touching_text(all, at + 1) == "." { 2 } else { 1 }
  signed = touching_text(all, at + count)
  is_number = signed.get(0) is some('0'..='9') or (mark != "." and is_currency(signed))
  if is_number { count } else { 0 }
}

pub fn touches_previous(all: [Word], at: Int) -> Bool {
  0 < at < all.size and all[at - 1].end() == all[at].start
}

fn touching_text(all: [Word], at: Int) -> Str {
  if touches_previous(all, at) { all[at].text } else { "" }
}

// The words with every mark apart. A stored type depends on this, so changing it takes a migration.
pub fn pieces(text: Str) -> List<Word> {
  var found = List<Word>(), at = 0
  while at < text.size {
    first = char_at(text, at)
    var end = at + first.utf8_size()
    if is_word_part(first) {
      while end < text.size and continues_word(text, end) { end += char_at(text, end).utf8_size() }
    }

    if not is_space(first) { found.push(Word { text: text[at..end], start: at }) }
    at = end
  }

  found
}

pub fn is_currency(word: Str) -> Bool {
  word.char_list().any(c => unicode.category(c) is :currency_symbol)
}

fn char_at(text: Str, at: Int) -> Char {
  (text.decode_char(at) else panic("a character starts here")).0
}

fn is_space(c: Char) -> Bool {
  c is ' ' | '\t'..='\r'
    or (Int(c) > 127
      and unicode.category(c) is :space_separator | :line_separator | :paragraph_separator)
}

// Scripts of wide characters are written without spaces, so each of those stands alone.
fn is_word_part(c: Char) -> Bool {
  if Int(c) < 128 { return c is 'a'..='z' | 'A'..='Z' | '0'..='9' }
  if c == letter_apostrophe { return false }
  if unicode.is_default_ignorable(c) or unicode.category(c) is :nonspacing_mark | :spacing_mark {
    return true
  }

  (unicode.is_letter(c) or unicode.is_digit(c)) and unicode.char_width(c) < 2
}

// "10,000.50" and "can't" are each one word, but "Seller's" has the word "Seller" in it.
fn continues_word(text: Str, at: Int) -> Bool {
  match char_at(text, at) {
    '.' | ',' => text[at - 1].is_digit() and text.get(at + 1) is some('0'..='9')
    '\'' | '’' | '\u{2bc}' => {
      text[at - 1] is 'n' | 'N' and text.get(at + char_at(text, at).utf8_size()) is some('t' | 'T')
    }
    c => is_word_part(c)
  }
}

// Whether the word is a punctuation mark or a symbol.
pub fn is_mark(word: Str) -> Bool {
  word.decode_char(0) is some((c, size))
    and size == word.size
    and (unicode.is_punctuation_or_symbol(c) or c == letter_apostrophe)
}

// Whether it's a mark that doesn't stand for a word, as "$" and "%" do.
pub fn is_punctuation(word: Str) -> Bool {
  is_mark(word)
    and not is_currency(word)
    and plain(word)[..] is not "%" | "‰" | "&" | "§" | "°" | "+" | "±" | "=" | "<" | ">" | "≤" | "≥"
}

// Whether the word is a hyphen or a dash, or a minus sign in place of one.
pub fn is_dash(word: Str) -> Bool {
  word == "−" or (is_mark(word) and unicode.category(char_at(word, 0)) is :dash_punctuation)
}

pub fn is_capitalized(word: Str) -> Bool {
  not word.is_empty() and unicode.is_upper(char_at(word, 0))
}

// The words with one space between each two, so that equal phrases differ at most in spacing.
pub fn phrase(words: [Word]) -> Text { words.map(word => word.text).join(" ") }

// A change's old phrase and its new one. Changes that have the same two are repeats of each other.
pub fn phrases(before: [Word], after: [Word]) -> (Text, Text) { (phrase(before), phrase(after)) }

// How many words the two begin with in common.
pub fn shared_start(a: [Word], b: [Word]) -> Size {
  claim result <= min(a.size, b.size) and every at in 0..result { a[at].text == b[at].text }
  claim result == min(a.size, b.size) or a[result].text != b[result].text

  var count: Size = 0
  while count < min(a.size, b.size) and a[count].text == b[count].text { count += 1 }
  count
}

pub spec fn has_at(whole: [Word], at: Int, part: [Word]) -> Bool {
  0 <= at
    and at + part.size <= whole.size
    and every i, word in part { whole[at + i].text == word.text }
}

pub fn starts_with(whole: [Word], start: [Word]) -> Bool {
  claim result == has_at(whole, 0, start)

  shared_start(whole, start) == start.size
}

pub fn are_same(a: [Word], b: [Word]) -> Bool { a.size == b.size and starts_with(a, b) }

// The word without what a listener can't hear: its case, invisible characters and ligatures.
pub fn plain(word: Str) -> Text {
  if word.is_ascii() { return word.lower_ascii() }

  var visible = ""
  for c in unicode.nfkc(word).chars {
    if not unicode.is_default_ignorable(c) { visible.push_char(plain_char(c)) }
  }

  unicode.lower(visible)
}

table plain_char(c: Char) -> Char {
  '’' or '‘' or 'ʼ'               => '\''
  '\u{2010}' or '‒' or '–' or '−' => '-'
  else                            => c
}

// The plain word in one typography, so that any dash is found as any other, and "1,500.00" as
// "1500".
pub fn key(word: Str) -> Text {
  text = plain(word)
  if text[..] is "-" | "—" { return "-" }
  if text[..] is "“" | "”" { return "\"" }

  unsigned = text.trim_prefix("-")
  (whole, fraction) = unsigned.cut('.')
  is_number = not is_mark(word)
    and whole.bytes.all(c => c is '0'..='9' | ',')
    and (fraction else "").bytes.all(c => c.is_digit())
  if not is_number { return unsigned }

  digits = whole.replace(",", "")
  "{digits}.{fraction else ""}".trim_chars("0")
}

expect phrase(split("Seller's fee (US$10,000.50) can’t\u{a0}rise."))
  == "Seller ' s fee ( US $ 10,000.50 ) can’t rise ."

expect phrase(split("-2 $.50 (-.5) -$.5 5-10 5%-6% No.5 - 2"))
  == "-2 $ .50 ( -.5 ) -$ .5 5 - 10 5 % - 6 % No . 5 - 2"

expect phrase(split("Sellerʼs agent canʼt")) == "Seller ʼ s agent canʼt"
expect phrase(split("卖方 café")) == "卖 方 café"
expect plain("Ｎo\u{200b}T") == "not"

test "nothing but spacing lies between the words" (text: Text) {
  var at = 0
  for word in split(text) {
    expect text[at..word.start].char_list().all(c => is_space(c))
    expect text[word.start..word.end()] == word.text
    at = word.end()
  }

  expect text[at..].char_list().all(c => is_space(c))
}
