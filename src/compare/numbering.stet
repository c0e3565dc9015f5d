// A clause's number, such as "3.1(a)(ii)", and how a new label changes it.
import ./counting
import ./words

// A label is repeated in the names of the clauses under it, so a long word is never taken for one.
pub const max_label_bytes = 20

// The `section` is the "3.1", and is empty above a text's first numbered clause. The `levels` are
// the bracketed labels, from the outermost.
pub data ClauseNumber { section: Str = "", levels: List<Level> = [] }

pub data Level { kind: LabelKind, label: Str }
pub type LabelKind = small_letter | small_roman | capital_letter | capital_roman | number

pub fn ClauseNumber.text(self) -> Text { @pieces().join("") }

// For 3.1(a), these are "3.1" and "(a)". Each one's position is its depth.
pub fn ClauseNumber.pieces(self) -> List<Text> {
  var found: List<Text> = [@section]
  for level in @levels { found.push("({level.label})") }
  found
}

// The number with just its first `depth` bracketed labels.
pub fn ClauseNumber.down_to(self, depth: Size) -> ClauseNumber {
  ClauseNumber { section: @section, levels: @levels[..depth] }
}

// The clauses that its section is in. For 3.1.2, those are "3" and "3.1".
pub fn ClauseNumber.outer_sections(self) -> List<Str> {
  var found = List<Str>()
  for end, c in @section.bytes {
    if c == '.' { found.push(@section[..end]) }
  }

  found
}

// How far along its list one of the number's parts is, such as the "3" in 3.1 or the "c" in (c).
// (aa) is one more than (z), though "ii" has no position where it's a numeral.
pub fn ClauseNumber.position(self, part: Str) -> Int? {
  is_doubled = part.size == 2 and @levels.any(level => level.is_letter() and level.label == part)
  if is_doubled { return Int(part[0]) + 26 }
  if part.size == 1 and part[0].is_letter() { Int(part[0]) } else { part.to_int() }
}

// Whether a listener who counts on from `previous` would get to this, as from 3.2 to 3.3 or from
// 3(b) to 3(c).
pub fn ClauseNumber.counts_on_from(self, previous: ClauseNumber) -> Bool {
  @parent() == previous.parent()
    and (previous.last_positions(), @last_positions()) is (some(counted), some(next))
    and counting.counts_on(counted, next)
}

// The clause whose list its last label is in.
fn ClauseNumber.parent(self) -> Text? {
  if @levels.is_empty() { none } else { @down_to(@levels.size - 1).text() }
}

// The positions in its last label, or in its section if it has no labels.
fn ClauseNumber.last_positions(self) -> List<Int>? {
  var found = List<Int>()
  for part in (@levels.last()?.label else @section).split('.') { found.push(try @position(part)) }
  found
}

// A kind of label that isn't in the number goes a level deeper. One that is replaces that level,
// and ends those below it.
pub fn ClauseNumber.enter(edit self, label: Str) {
  from label

  kind = kind_of(label, @levels)
  if @levels.find_last_where(level => level.kind == kind) is some(at) { @levels.truncate(at) }
  @levels.push(Level { kind, label })
}

// Takes a path that's written out. There an (i) is a letter only if it takes the place of (h).
pub fn ClauseNumber.enter_whole(edit self, labels: [Str]) {
  from labels

  for depth, label in labels {
    if @levels.get(depth)?.label == label { continue }
    replaced = @levels.split_off(depth)
    @levels.push(Level { kind: kind_of(label, replaced.first_items(1)), label })
  }

  @levels.truncate(labels.size)
}

// Goes a level deeper if the label is the first of a kind of list that isn't open yet. Returns
// whether it was.
pub fn ClauseNumber.open_list(edit self, label: Str) -> Bool {
  from label

  kind = list_begun_by(label) else return false
  if @levels.any(level => level.kind == kind) { return false }

  @levels.push(Level { kind, label })
  true
}

// The kind of list that the label is the first of.
pub table list_begun_by(label: Str) -> LabelKind? {
  "a"  => :small_letter
  "i"  => :small_roman
  "A"  => :capital_letter
  "I"  => :capital_roman
  "1"  => :number
  else => none
}

// A label such as (i) is a letter just when it follows the one before it among the `open` levels.
fn kind_of(label: Str, open: [Level]) -> LabelKind {
  if is_numeral(label) { return :number }

  follows_its_letter = open.any(level => {
    level.goes_on_to(label)
      or (label.size == 1 and level.label.size == 1 and level.label[0] + 1 == label[0])
  })

  is_capital = words.is_capitalized(label)
  if is_roman(label) and not follows_its_letter {
    if is_capital { :capital_roman } else { :small_roman }
  } else {
    if is_capital { :capital_letter } else { :small_letter }
  }
}

fn Level.is_letter(self) -> Bool { @kind is :small_letter | :capital_letter }

// Whether the word is the doubled letter that comes next, as "aa" does after (z) and "bb" after
// (aa).
fn Level.goes_on_to(self, word: Str) -> Bool {
  if not @is_letter() or word.size != 2 or word[0] != word[1] { return false }

  letter = @label[0]
  if letter is 'z' | 'Z' {
    @label.size == 1 and word[0] == letter - ('z' - 'a')
  } else {
    @label.size == 2 and word[0] == letter + 1
  }
}

// Whether the word is a doubled letter that would continue one of its lists.
pub fn ClauseNumber.expects_letter(self, word: Str) -> Bool {
  @levels.any(level => level.goes_on_to(word))
}

// The same, after the labels `above` in a path that's written out. That can also repeat the letter
// if it `has_more` labels, as "3(aa)(i)" does under (aa).
pub fn ClauseNumber.expects_cited_letter(self, above: [Str], word: Str, has_more: Bool) -> Bool {
  level = @levels.get(above.size) else return false
  (level.goes_on_to(word) or (has_more and level.is_letter() and level.label == word))
    and @levels[..above.size].map(it => it.label) == above
}

// Whether the word is a number that would begin a list, or continue one of its own.
pub fn ClauseNumber.expects_item(self, word: Str) -> Bool {
  is_numeral(word)
    and word.to_int() is some(number)
    and (number == 1 or @levels.any(level => level.label.to_int() == number - 1))
}

// The same, allowing for a drafter's slips.
pub fn ClauseNumber.fits_item(self, word: Str) -> Bool {
  number = word.to_int() else return false
  above = @levels.filter_map(level => level.label.to_int()) + [0]
  above.any(previous => counting.is_near([previous], [number]))
}

// Such as "3" or "12.4.1".
pub fn is_numeral(word: Str) -> Bool {
  word.size <= max_label_bytes
    and word.split('.').all(part => 1 <= part.size <= 3 and part.bytes.all(c => c.is_digit()))
}

// A single letter, or a Roman numeral.
pub fn is_letters(word: Str) -> Bool { (word.size == 1 and word[0].is_letter()) or is_roman(word) }

fn is_roman(word: Str) -> Bool {
  word.size <= max_label_bytes and word.lower_ascii().bytes.all(c => c is 'i' | 'v' | 'x')
}

// An article's Roman number can go on from XL to XCIX. In brackets, "l" and "c" are only letters.
pub fn is_long_roman(word: Str) -> Bool {
  lower = word.lower_ascii()
  ["", "xl", "l", "xc"].any(tens => lower.strip_prefix(tens) is some(rest) and is_roman(rest))
}
