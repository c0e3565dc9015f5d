// Finds words that look and sound like others, but that a search for those wouldn't find.
import unicode
import ./clauses
import ./speech
import ./words { Word }

// The omicron, and the capitals that look like A, B, E, Z, H, I, K, M, N, O, P, T, Y, X, C, F, J
// and M again.
const greek_look_alikes = "οΑΒΕΖΗΙΚΜΝΟΡΤΥΧϹϜͿϺ"

pub type Trick = mixed_letters | invisible_character

// `clause` is a name, and `word` is quoted as it is in an account.
pub data Disguise { clause: Text, word: Text, trick: Trick }

pub fn first_in(text: Str) -> Disguise? {
  var end = 0
  for line in text.split('\n') {
    end += line.size
    if line.bytes.any(byte => byte is not ' '..='~' | '\t' | '\r') {
      for word in unicode.split_where(line, c => not is_in_word(c)) {
        trick = trick_in(word) else continue
        named = clauses.read(text[..end])
        return Disguise {
          clause: named[named.size - 1].name,
          word: speech.quote([Word { text: word, start: 0 }]),
          trick,
        }
      }
    }

    end += 1
  }

  none
}

// A word goes on for as long as it seems to, even where the comparison would split it.
// Scripts of wide characters are written without spaces, so those end it.
fn is_in_word(c: Char) -> Bool {
  ((unicode.is_letter(c) or unicode.is_digit(c)) and unicode.char_width(c) < 2)
    or glyph_of(c) is not :other
}

fn trick_in(word: Str) -> Trick? {
  var has_latin = false, has_look_alike = false
  var follows_latin = false, is_parted = false  // Of the last letter, and what has come since.
  for c in word.chars {
    glyph = glyph_of(c)
    match glyph {
      :soft_hyphen | :accent => continue
      :invisible => {
        is_parted = true
        continue
      }
      :latin if follows_latin and is_parted => return :invisible_character
      :latin => has_latin = true
      :look_alike => has_look_alike = true
      :other => {}
    }

    follows_latin = glyph is :latin
    is_parted = false
  }

  if has_latin and has_look_alike { :mixed_letters } else { none }
}

type Glyph = latin | look_alike | invisible | soft_hyphen | accent | other

fn glyph_of(c: Char) -> Glyph {
  if c is 'a'..='z' | 'A'..='Z' { return :latin }
  if c is ' '..='~' | '\t'..='\r' | '\u{2028}' | '\u{2029}' { return :other }
  if c == '\u{ad}' { return :soft_hyphen }

  // Unicode doesn't list the blank Braille pattern or the marks for annotations as invisible.
  if speech.is_invisible(c) or c is '\u{2800}' | '\u{fff9}'..='\u{fffb}' { return :invisible }
  if unicode.category(c) is :nonspacing_mark { return :accent }
  if not unicode.is_letter(c) { return :other }

  match unicode.script(c) {
    :latin => :latin
    :cyrillic => :look_alike
    :greek | :common => {
      // So that "ό" is an omicron, and the mathematical "𝐒" is Latin.
      base = unicode.nfkd("{c}").char_list()[0]
      if unicode.script(base) is :latin { return :latin }
      is_twin = greek_look_alikes.contains("{c}") or greek_look_alikes.contains("{base}")
      if is_twin { :look_alike } else { :other }
    }
    else => :other
  }
}

test "the first disguised word is named, with its clause" {
  text = "1. Seller ships.\n\n(a) IT-услуги of \u{39f}hio and Net\u{200b}Price\n2. S\u{435}ller"
  expect first_in(text)
    == Disguise { clause: "clause 1(a)", word: "“\u{39f}hio”", trick: :mixed_letters }
}

test "just the Greek letters that look Latin disguise a word" {
  alphabet = "ΑΒΓΔΕΖΗΘΙΚΛΜΝΞΟΠΡΣΤΥΦΧΨΩαβγδεζηθικλμνξοπρστυφχψω".char_list()
  disguising = alphabet.filter(c => first_in("TNF{c}") is not none)
  expect disguising == "ΑΒΕΖΗΙΚΜΝΟΡΤΥΧο".char_list()
}

test "spacing, and an invisible character that isn't between Latin letters, disguise nothing" {
  expect first_in(each("Net\tPrice é\r", "\u{feff}Terms", "می\u{200c}شود", "Café\u{200b} Price"))
    is none
}
