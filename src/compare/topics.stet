// Recognizes the changes that a listener has to hear first. The vocabulary is English.
import json { Json }
import unicode
import ./words { Word }

pub type Topic = amount | date | negation
pub Topic is Json

fn word_set(list: Str) -> Set<Text> { Set.of(list.words().map(word => copy word)) }

const counting_words = word_set("""
  zero one two three four five six seven eight nine ten eleven twelve thirteen fourteen fifteen
  sixteen seventeen eighteen nineteen twenty thirty forty fifty sixty seventy eighty ninety
  """)

const number_words = counting_words.union(word_set("""
  hundred thousand million billion trillion half quarter first second third fourth fifth sixth seventh
  eighth ninth tenth eleventh twelfth thirteenth fourteenth fifteenth sixteenth seventeenth eighteenth
  nineteenth twentieth thirtieth fortieth fiftieth sixtieth seventieth eightieth ninetieth hundredth
  thousandth double triple once twice dozen dozens hundreds thousands millions billions
  halves thirds quarters fourths fifths sixths sevenths eighths ninths tenths hundredths
  """))

// These number words never stand for a section.
const scale_words = word_set("hundred thousand million billion trillion")
const multiple_words = word_set("half quarter double triple once twice")

const unit_words = word_set("""
  % percent dollar dollars cent cents euro euros pound pounds pence yen usd eur gbp jpy chf cad aud cny
  sterling franc francs peso pesos rupee rupees yuan renminbi krona kronor krone kroner
  inr mxn hkd sgd nzd brl krw sek nok dkk zar
  """)

// Units of weight, length, area and volume. Many are ordinary words too, so they count only after a
// number or "per". "In" is too ordinary even there.
const physical_units = with_plurals("""
  microgram milligram gram gramme kilogram kilogramme kilo tonne ton ounce pound hundredweight carat
  millimeter centimeter meter kilometer millimetre centimetre metre kilometre yard mile acre hectare
  milliliter centiliter liter hectoliter kiloliter millilitre centilitre litre hectolitre kilolitre
  pint quart gallon barrel bushel lb kg yd gal bbl
  """)
  .union(word_set("""
    inch inches foot feet μg mcg mg g t mt oz cwt mm cm m km ft mi sqft sqm ac ha ml cl l hl cc pt qt bu
    """))

const unit_modifiers =
  word_set("square sq cubic cu metric fluid fl short long troy imperial nautical linear")

fn with_plurals(list: Str) -> Set<Text> {
  word_set(list).union(Set.of(list.words().map(word => "{word}s")))
}

const calendar_words = word_set("""
  january february march april june july august september october november december
  jan feb mar apr jun jul aug sep sept oct nov dec
  monday tuesday wednesday thursday friday saturday sunday noon midnight
  minute minutes hour hours day days week weeks month months year years anniversary
  seconds fortnight fortnights
  """)

// These are about time too, but aren't units of it.
const timing_words = word_set("""
  hourly daily weekly monthly quarterly annual annually yearly immediately perpetual perpetuity
  annum diem biweekly fortnightly bimonthly semimonthly semiannual semiannually biennial biennially
  """)

// These can stand between a number and its unit of time, as in "ten business days".
const period_words =
  word_set("business calendar working banking trading consecutive additional clear full ( ) -")

// So can these, or before its currency or percent, as in "5 per cent" or "500 US dollars".
const qualifier_words = word_set("/ per us u s united states canadian australian")

const negation_words = word_set("""
  no not non never none nor neither nothing nobody cannot without unless except nowhere
  exclude excludes excluded excluding
  """)

// Each is given with what the opposite word has in its place.
const negating_prefixes: List<(Text, Text)> = [
  ("un", ""),
  ("non", ""),
  ("in", ""),
  ("im", ""),
  ("il", ""),
  ("ir", ""),
  ("dis", ""),
  ("ex", "in"),
]

const reference_words = word_set("section clause article paragraph schedule exhibit §")
const reference_list_words = word_set("sections clauses articles paragraphs schedules exhibits")
const list_ending_words = word_set("and or to through")

// How far after a number its unit is looked for.
const max_words_to_unit = 8

// The topics of a change from `before` to `after`. It `has_opposite` if one of its words is among
// its clause's `opposites`.
pub fn of_change(before: Passage, after: Passage, has_opposite: Bool) -> List<Topic> {
  var found = Set<Topic>()
  for passage in [before, after] {
    for at in passage.start..passage.end {
      if passage.listed_references.has(at) { continue }
      if is_in_physical_unit(passage, at) { found.add(:amount) }
      if (topic_at(passage.clause, at) else borrowed_topic(passage.clause, at)) is some(topic) {
        found.add(topic)
      }
    }
  }

  if has_opposite { found.add(:negation) }
  Topic.all.filter(topic => found.has(topic))
}

// Some of a clause's words. The others are there because they say what a number measures.
pub data Passage {
  clause: [Word],
  listed_references: read Set<Int>,
  start: Int,
  end: Int,
  label_size: Int = 0,
}

// Returns the plain words that have an opposite among the others, as "unlimited" has in "limited",
// and "inclusive" in "exclusive".
pub fn opposites(before: [Word], after: [Word]) -> Set<Text> {
  (old_words, new_words) = (plain_words(before), plain_words(after))
  negated(old_words, new_words).union(negated(new_words, old_words))
}

fn plain_words(passage: [Word]) -> Set<Text> { Set.of(passage.map(word => words.plain(word.text))) }

// Each of `prefixed` that negates one of `others`, along with that one.
fn negated(prefixed: Set<Text>, others: Set<Text>) -> Set<Text> {
  var found = Set<Text>()
  for word in prefixed {
    for (prefix, opposite) in negating_prefixes {
      root = word.strip_prefix(prefix) else continue
      other = opposite + root
      if root.size > 2 and others.has(other) { found.extend([word, other]) }
    }
  }

  found
}

pub fn topic_at(clause: [Word], at: Int) -> Topic? {
  word = plain_at(clause, at)
  if negation_words.has(word) or word.ends_with("n't") { return :negation }
  if is_date_word(clause, at) { return :date }
  if is_unit(word) { return :amount }
  if period_words.has(word) and not words.is_mark(word) and is_date_word(clause, at + 1) {
    return :date
  }

  if not is_number(word) or is_lone_reference(clause, at) { return none }
  if is_in_date(clause, at) { :date } else { :amount }
}

// The topic that a word has only from its neighbors, as the marks do in "1/2", "<5%" or "($500)".
fn borrowed_topic(clause: [Word], at: Int) -> Topic? {
  if says_which_currency(clause, at) { return :amount }
  if says_which_time(clause, at) { return :date }

  // "can‘t"
  if plain_at(clause, at) == "t" and plain_at(clause, at - 1) == "'" { return :negation }

  following = plain_at(clause, at + 1)
  qualifies = match plain_at(clause, at)[..] {
    "/" | ":" | "-" => is_number(plain_at(clause, at - 1)) and is_number(following)
    "<" | ">" | "≤" | "≥" | "=" | "+" | "±" => is_number(following) or is_unit(following)
    "(" => words.is_currency(following)
    else => false
  }

  if qualifies { topic_at(clause, at + 1) } else { none }
}

// As the last words are in "500 tons", "five (5) sq. ft.", "$40 per ton" or "$40/metric ton".
fn is_in_physical_unit(passage: Passage, at: Int) -> Bool {
  clause = passage.clause
  var first = at, last = at
  while last < at + max_words_to_unit and modifies_unit(clause, last) { last += 1 }
  unit = plain_at(clause, last)
  if not physical_units.has(unit) { return false }

  while first > at - max_words_to_unit and modifies_unit(clause, first - 1) { first -= 1 }
  lead = if plain_at(clause, first - 1)[..] is "-" | "/" | ")" { first - 2 } else { first - 1 }
  if not is_number(plain_at(clause, lead)) { return plain_at(clause, lead) == "per" }

  // "3.2 Yard Rules" and "Exhibit 2 Meter Readings" have titles, but "2.5 Acres" may only look it.
  is_title = (lead < passage.label_size or is_lone_reference(clause, lead))
    and words.is_capitalized(clause[first].text)
    and not (unit.ends_with("s") or unit == "feet")
  not is_title
}

fn modifies_unit(clause: [Word], at: Int) -> Bool {
  word = plain_at(clause, at)
  unit_modifiers.has(if word[..] is "-" | "." { plain_at(clause, at - 1) } else { word })
}

// As in "HK$500" or "500 Hong Kong dollars".
fn says_which_currency(clause: [Word], at: Int) -> Bool {
  if words.is_mark(clause[at].text) { return false }
  if words.touches_previous(clause, at + 1) and words.is_currency(clause[at + 1].text) {
    return true
  }

  for next in at..min(at + max_words_to_unit, clause.size) {
    word = clause[next].text
    if next > at and plain_at(clause, next)[..] is "dollar" | "dollars" | "pesos" | "pounds" {
      return true
    }

    if not words.is_capitalized(word) and word != "." { break }
  }

  false
}

// As in "9 a.m.", "9 PM" or "semi-annually".
fn says_which_time(clause: [Word], at: Int) -> Bool {
  match plain_at(clause, at)[..] {
    "am" | "pm" => is_number(plain_at(clause, at - 1))
    "a" | "p" => plain_at(clause, at + 1) == "." and plain_at(clause, at + 2) == "m"
    "semi" | "bi" => is_date_word(clause, at + 2)
    else => false
  }
}

// Whether the number at `at` cites something after a singular, as in "Schedule 30 applies".
fn is_lone_reference(clause: [Word], at: Int) -> Bool {
  reference_words.has(plain_at(clause, at - 1))
    and (could_be_reference(clause, at) or (at == 1 and is_clause_heading(clause)))
}

// In "§ 5 Hours of Work" or "Section 5 - Hours of Work", the title is no measure of the number.
// "Schedule" and "Exhibit" can be verbs, as in "Schedule 30 Business Days ahead".
fn is_clause_heading(clause: [Word]) -> Bool {
  title = clause.get(if plain_at(clause, 2)[..] is "-" | "(" { 3 } else { 2 }) else return false
  plain_at(clause, 0)[..] is not "schedule" | "exhibit" and words.is_capitalized(title.text)
}

// The positions of the numbers in each list such as "Sections 2, 5 and 7". They're found once for a
// clause, since looking back from each number of a long list would take too long.
pub fn listed_references(clause: [Word]) -> Set<Int> {
  var found = Set<Int>()
  for start, word in clause {
    if not reference_list_words.has(words.plain(word.text)) { continue }

    var at: Int = start + 1, is_last = false
    while could_be_reference(clause, at) {
      found.add(at)
      if is_last { break }

      has_comma = plain_at(clause, at + 1) == ","
      at += if has_comma { 2 } else { 1 }
      is_last = list_ending_words.has(plain_at(clause, at))
      if is_last { at += 1 } else if not has_comma { break }
    }
  }

  found
}

// Whether there's a number at `at` that has a currency, a percent or a unit of time.
pub fn has_measure(clause: [Word], at: Int) -> Bool {
  is_number(plain_at(clause, at))
    and (is_unit(plain_at(clause, at - 1)) or not could_be_reference(clause, at))
}

// Whether the word at `at` gives the number before it a currency, a percent or a scale.
pub fn is_denomination(clause: [Word], at: Int) -> Bool {
  word = plain_at(clause, at)
  (is_unit(word) and not begins_other_number(clause, at)) or scale_words.has(word)
}

// Whether the number at `at` says how much, as in "$30", "thirty days" or "30 units", and not
// which, as in "lot 30" or "the third year".
pub fn is_figure(clause: [Word], at: Int) -> Bool {
  word = plain_at(clause, at)
  if not (word.trim_chars(signs).get(0) is some('0'..='9') or number_words.has(word)) {
    return false
  }

  if word[..] is "first" | "second" | "third" or word.ends_with("th") { return false }

  following = plain_at(clause, at + 1)
  word.has(',') or (following.size > 3 and following.ends_with("s")) or has_measure(clause, at)
}

// Whether the plain word begins a number of its own, as "30", ".5" and "thirty" do. "Million"
// doesn't.
pub fn begins_figure(word: Str) -> Bool {
  word.trim_prefix(".").get(0) is some('0'..='9') or counting_words.has(word)
}

// As each word does before the digits in "forty-five dollars ($45)".
pub fn can_lead_figure(word: Str) -> Bool {
  plain = words.plain(word)
  plain[..] is "(" | "-" or number_words.has(plain) or is_unit(plain)
}

// Whether there's a number at `at` that has no currency, percent or unit of time of its own.
fn could_be_reference(clause: [Word], at: Int) -> Bool {
  number = plain_at(clause, at)
  if not is_number(number) or scale_words.has(number) or multiple_words.has(number) { return false }

  attached = number.trim_chars(figures)  // As in "USD500" or "30days".
  if is_unit(attached) or calendar_words.has(attached) or is_in_numeric_date(clause, at) {
    return false
  }

  for next in at + 1..=at + max_words_to_unit {
    // One in words goes on, as "twenty-five" and "twenty ($20)" do.
    if not number_words.has(number) and begins_other_number(clause, next) { break }

    word = plain_at(clause, next)
    if is_unit(word) or scale_words.has(word) or is_calendar_word(clause, next) { return false }

    is_qualifier =
      qualifier_words.has(word) or (word == "." and plain_at(clause, next - 1)[..] is "u" | "s")
    if not is_number(word) and not period_words.has(word) and not is_qualifier { break }
  }

  true
}

const figures = ascii_set("0123456789.,-")
const signs = ascii_set("-.")

// After a number in figures, "$500" and "30" begin another, but "-10", "(five)" and "1/2" don't.
fn begins_other_number(clause: [Word], at: Int) -> Bool {
  (word, following) = (plain_at(clause, at), plain_at(clause, at + 1))
  if is_unit(word) {
    return is_number(following) and clause[at].end() == clause[at + 1].start
  }

  is_number(word)
    and not scale_words.has(word)
    and plain_at(clause, at - 1)[..] is not "-" | "/"
    and following[..] is not ")" | "/"
}

// Returns "" for a position outside the clause.
fn plain_at(clause: [Word], at: Int) -> Text { words.plain(clause.get(at)?.text else "") }

fn is_number(word: Str) -> Bool {
  number_words.has(word)
    or word.char_list().any(c => unicode.is_digit(c) or unicode.category(c) is :other_number)
}

fn is_unit(word: Str) -> Bool { unit_words.has(word) or words.is_currency(word) }

fn is_date_word(clause: [Word], at: Int) -> Bool {
  is_calendar_word(clause, at) or timing_words.has(plain_at(clause, at))
}

// The month of May is told from the verb by its capital.
fn is_calendar_word(clause: [Word], at: Int) -> Bool {
  calendar_words.has(plain_at(clause, at)) or clause.get(at)?.text == "May"
}

// Whether the number at `at` is part of a date, or of a length of time.
fn is_in_date(clause: [Word], at: Int) -> Bool {
  word = plain_at(clause, at)
  if is_unit(plain_at(clause, at - 1)) or is_unit(plain_at(clause, at + 1)) { return false }
  if word.size == 4 and word.to_int() is some(1900..=2199) { return true }
  if is_date_word(clause, at - 1) or is_in_numeric_date(clause, at) { return true }

  // A unit of time follows, as in "forty-five (45) business days".
  for next in at + 1..=at + max_words_to_unit {
    if is_date_word(clause, next) { return true }
    following = plain_at(clause, next)
    if not period_words.has(following) and not is_number(following) { break }
  }

  false
}

// Whether it's one of the three numbers in 2027-01-08 or 1/8/27.
fn is_in_numeric_date(clause: [Word], at: Int) -> Bool {
  [at - 4, at - 2, at].any(start => {
    separator = plain_at(clause, start + 1)
    separator is "-" | "/"
      and plain_at(clause, start + 3) == separator
      and [0, 2, 4].all(offset => plain_at(clause, start + offset).to_int() is not none)
  })
}
