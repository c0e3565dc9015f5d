import ./clauses
import ./samples
import ./words

// The first sentence of each change that touches the clause. A slash stands for a line break.
fn heard(earlier: Str, released: Str, number: Str) -> List<Text> {
  (before, after) = (earlier.replace(" / ", "\n"), released.replace(" / ", "\n"))
  listed = account.of_changes(before, after, []).changes
  touches = touching(before, after, listed, number) else return ["There's no such clause."]
  var sentences = List<Text>()
  for at, change in listed {
    if touches[at] { sentences.push(change.sentences[0]) }
  }

  sentences
}

test "a clause has to have a line in one of the versions, under just that number" {
  (earlier, released) = ("SALE / (a) Rent / 3.10 Tax / (b) Fees", "SALE / 30. Ohio law applies.")
  expect heard(earlier, released, each("(a)", "3", "3.10(b)", "30")) != ["There's no such clause."]
  expect heard(earlier, released, each("", "3.1", "3.", "3.10(", "3.10(B)", "(b)", "clause 3", "1"))
    == ["There's no such clause."]
}

test "a rewording belongs to the clause that its line is now in" {
  earlier = "1. Seller ships the goods by rail. / 2. Buyer pays for them in cash."
  released =
    "1. Ohio law applies. / 2. Seller ships the goods by road. / 3. Buyer pays for them in gold."
  run = "2 clauses are renumbered in step, from clause 1, now clause 2, to clause 2, now clause 3."
  expect heard(earlier, released, "1") == ["Clause 1 is new.", run]
  expect heard(earlier, released, "2") == ["In clause 2, “rail” becomes “road”.", run]
  expect heard(earlier, released, "3") == ["In clause 3, “cash” becomes “gold”.", run]
}

test "a line that moves is heard where it was and where it is, but brings nothing with it" {
  earlier =
    "1. Fees / (a) Rent is due monthly. / (b) Tax is extra. / 2. Law / Ohio law applies. / 3. End"
  released = "1. Fees / 2. Law / Ohio law applies. / 3. End / (a) Rent is due weekly."
  moved = "The former clause 1(a) has moved, and now follows clause 3."
  expect heard(earlier, released, "1") == ["The former clause 1(b) is removed.", moved]
  expect heard(earlier, released, "2") == []
  expect heard(earlier, released, "3") == ["In clause 3(a), “monthly” becomes “weekly”.", moved]
}

test "a removal is heard under the clause's old number and its new one" {
  earlier =
    "1. Fees / (a) Rent is due. / (i) It is in cash. / (b) Tax is extra. / (i) Buyer files it."
  released = "1. Fees / (a) Late sums bear interest. / (b) Rent is due. / (c) Tax is extra. / (i) Buyer files it."
  removal = "The former clause 1(a)(i) is removed."
  expect heard(earlier, released, each("1(a)", "1(b)")).has(removal)
  expect not heard(earlier, released, "1(c)").has(removal)
}

test "of two clauses with one number, only the one that took the new number counts for it" {
  earlier = "2. Fees / (a) Rent is due. / 2. Law / (a) Ohio law applies."
  expect heard(earlier, "2. Fees / 3. Law", "3")
    == ["The former clause 2(a) is removed.", "The former clause 2 is now numbered “3.”"]
}

test "a clause with no first line in both versions takes a number by most of its lines" {
  (old_heading, new_heading) =
    each(("", ""), ("ARTICLE II / ", "ARTICLE III / "), ("2. Fees / ", ""), ("", "3. Fees / "))
  earlier = "1.1 Title passes. / {old_heading}2.1 Late sums bear interest. / 2.2 Rent is due. / 2.3 Tax is extra."
  released = "1.1 Title passes. / {new_heading}3.1 Rent is due. / 3.2 Tax is extra."
  removal = "The former clause 2.1 is removed."
  expect heard(earlier, released, "3").has(removal)
  expect not heard(earlier, released, each("1", "3.1", "3.2")).has(removal)
}

test "a clause that only takes in some of another's lines hasn't taken its place" {
  (earlier, released) = each(
    (
      "1.1 Title passes. / 2.1 Rent is due. / 2.2 Tax is extra.",
      "1.1 Title passes. / 1.2 Rent is due.",
    ),
    (
      "2.1 Title passes. / 2.3 Rent is due. / 2.2 Tax is extra.",
      "2.1 Title passes. / 1.1 Rent is due.",
    ),
    (
      "1. Fees / 2.1 Title passes. / 2.3 Rent is due. / 2.2 Tax is extra.",
      "1. Fees / 1.1 Title passes. / 1.2 Rent is due.",
    ),
    (
      "2. Fees / 2.1 Title passes. / 2.3 Rent is due. / 2.2 Tax is extra.",
      "2. Fees / 1.1 Title passes. / 1.2 Rent is due.",
    ),
  )
  expect heard(earlier, released, "2").has("The former clause 2.2 is removed.")
  expect not heard(earlier, released, "1").has("The former clause 2.2 is removed.")
}

test "a sub-clause that shares its parent's line is heard" {
  earlier = "2. Fees. (a) Rent is $900. / (b) Tax is extra."
  released = earlier.replace("900", "950")
  expect heard(earlier, released, each("2", "2(a)")) == ["In clause 2, “900” becomes “950”."]
  expect heard(earlier, released, "2(b)") == []
}

test "a change of spacing touches no clause" {
  expect heard("1. Rent is due. /  / (a) Cash", "1. Rent  is due. / (a) Cash / ", "1") == []
}

test "a sub-clause is renumbered with its parent, but not reworded with it" {
  earlier = "1. Title passes. / 2. Fees are as follows. / (a) Rent is due."
  released = "1. Title passes. / 3. Costs are as follows. / (a) Rent is due."
  expect heard(earlier, released, each("2(a)", "3(a)"))
    == ["The former clause 2 is now numbered “3.”"]
  expect heard(earlier, released, "1") == []
}

test "a clause that gains or loses lines to a heading is changed by it" {
  (apart, joined) =
    ("1. Fees / 2. Waivers / (a) Rent is due. / 3. Law", "1. Fees / (a) Rent is due. / 3. Law")
  number = each("1", "1(a)", "2(a)")
  expect heard(apart, joined, number) == ["The former clause 2 is removed."]
  expect heard(joined, apart, number) == ["Clause 2 is new."]
  expect heard(apart, apart.replace("2. ", ""), number)
    == ["The former clause 2 has lost its number."]
  expect heard(apart.replace("2. ", ""), apart, number)
    == ["The former paragraph 2 of clause 1 is now numbered “2.”"]
  expect heard(apart, joined, "3") == []
}

test "an article that gains or loses clauses to a heading is changed by it, but they aren't" {
  (heading, number) = each(("ARTICLE V", "V"), ("Article 6 - Waivers", "6"))
  apart = "ARTICLE IV / 4.1 Rent is due. / {heading} / 5.1 Tax is extra. / ARTICLE X / 10.1 Law"
  joined = apart.replace("{heading} / ", "")
  expect heard(apart, joined, "IV") == ["The former clause {number} is removed."]
  expect heard(joined, apart, "IV") == ["Clause {number} is new."]
  for other in ["4", "5", "5.1", "X"] {
    expect heard(apart, joined, other) == [] and heard(joined, apart, other) == []
  }
}

test "a renumbered article is heard with what it lost, even if its heading was replaced" {
  rest = "3.1 Rent is due. / 3.2 Tax is extra. / 3.3 Keys go back."
  earlier = "ARTICLE III: Fees and other sums / {rest} / 3.4 No pets are allowed."
  heading =
    each("ARTICLE IV: Fees and other sums", "Preamble / ARTICLE IV: What the tenant has to pay")
  expect heard(earlier, "{heading} / {rest}", "IV").has("The former clause 3.4 is removed.")
  expect heard(earlier, "{heading} / {rest}", "3.1") == []
}

test "a line that moves under a new clause doesn't bring that clause's news" {
  earlier = "1. Fees / (a) Rent is due. / 2. Law / 3. Notices"
  expect heard(earlier, "1. Fees / 2. Law / 3. Notices / 4. Dues / (a) Rent is due.", "1")
    == ["The former clause 1(a) has moved, and now follows clause 4."]
}

test "a new number that's heard as a rewording is heard under the old one too" {
  expect heard("1. Fees / 7.5 Acres are let.", "1. Fees / 8.5 Acres are let.", "7")
    == ["In clause 8.5, “7.5” becomes “8.5”."]
  expect heard("2. Fees. (a) Rent is due.", "2. Fees. Rent is due.", "2(a)")
    == ["In clause 2, “(a)” is removed."]
}

fn wording_of(text: Str, number: Str) -> List<Text> {
  places = outline.read(text)
  clauses.read(text).filter(it => places[it.line].is_in(number)).map(it => words.phrase(it.words))
}

fn labels_of(text: Str) -> List<(Text, Text)> {
  places = outline.read(text)
  clauses.read(text).map(it => (words.phrase(it.words), copy places[it.line].label))
}

// "2.1 Annual Fee" is a clause only if 2.1 comes next, so an untouched line can lose its number.
fn reads_a_line_two_ways(earlier: Str, released: Str) -> Bool {
  after = labels_of(released)
  labels_of(earlier).any(one => after.any(other => one.0 == other.0 and one.1 != other.1))
}

// The text with articles in place of some of its clauses.
fn in_articles(text: Str) -> Text {
  "\n{text}"
    .replace("\n1. ", "\nArticle I: ")
    .replace("\n3. ", "\nArticle III: ")
    .replace("\n(b) ", "\nArticle 2: ")
}

test "a clause with no changes has the same words in both versions" (seed: u64) {
  (earlier, released) = samples.pair(seed)
  expect_unchanged_if_unheard(earlier, released)
  expect_unchanged_if_unheard(in_articles(earlier), in_articles(released))
}

fn expect_unchanged_if_unheard(earlier: Str, released: Str) {
  listed = account.of_changes(earlier, released, []).changes
  for number in ["1", "2", "3", "(a)", "1(a)", "2(a)", "2(b)", "2.1", "2.1(a)", "I", "III"] {
    touches = touching(earlier, released, listed, number) else continue
    expect touches.has(true)
      or wording_of(earlier, number) == wording_of(released, number)
      or reads_a_line_two_ways(earlier, released)
  }
}

// A line of a drawn contract, whose numbering is kept in order. One that's `extra` is only in the
// longer version, and so are the lines under it.
type Level = clause | sub_clause | paragraph
type Fate = same | reworded | extra
type Plan = List<(Level, Fate)> where it.size <= 8

// Each planned line's number, or none if it's left out, and the text.
fn written(plan: [(Level, Fate)], is_longer: Bool) -> (List<Text?>, Text) {
  var paths = List<Text?>(), lines: List<Text> = ["1. Terms"]
  var section = 1, letter = 0, is_under_extra = false
  for at, (level, fate) in plan {
    if level is :clause { is_under_extra = fate is :extra }
    if not is_longer and (fate is :extra or is_under_extra) {
      paths.push(none)
      continue
    }

    (section, letter) = match level {
      :clause => (section + 1, 0)
      :sub_clause => (section, letter + 1)
      :paragraph => (section, letter)
    }

    bracketed = "({"-abcdefgh"[letter..letter + 1]})"
    paths.push(if level is :sub_clause { "{section}{bracketed}" } else { "{section}" })
    label = if level is :clause {
      "{section}."
    } else if level is :sub_clause {
      bracketed
    } else {
      ""
    }

    last = if fate is :reworded and is_longer { "long" } else { "short" }
    lines.push("{label} A{at} b{at} c{at} d{at} {last}{at}")
  }

  (paths, lines.join("\n"))
}

// This knows each line by its place in the plan, and not by the comparison or the outline.
test "a change is picked just when it's about a line of the clause" (plan: Plan, grows: Bool) {
  ((old_paths, earlier), (new_paths, released)) = (written(plan, not grows), written(plan, grows))
  listed = account.of_changes(earlier, released, []).changes
  for number in Set.of((old_paths + new_paths).filter_map(it => it)) {
    var had: List<Text> = [number]
    for at, (level, _) in plan {
      if level is not :paragraph and new_paths[at] == number and old_paths[at] is some(path) {
        had.push(path)
      }
    }

    touches = touching(earlier, released, listed, number) else panic("the clause has a line")
    for i, change in listed {
      expect touches[i] == change.edits.any(made => {
        at = planned_line(made, earlier)
        is_in = new_paths[at]?.starts_with(number) else false
        was_in = old_paths[at] is some(path) and had.any(it => path.starts_with(it))
        match change.kind {
          :reworded | :added => is_in
          :removed => was_in
          else => is_in
            or was_in
            or (plan[at].0 is :clause
              and is_renumbered_with(at, number, plan, old_paths, new_paths))
        }
      })
    }
  }
}

fn planned_line(made: Edit, earlier: Str) -> Int {
  text = match made {
    :add(it) => it.text[..]
    :remove(it) => it.text[..]
    :rewrite(it) => earlier.lines()[it.line]
    :move(_) => panic("no line was planned to move")
  }

  text.cut('A').1?.cut(' ').0.to_int() else panic("the line has its place in the plan")
}

// Whether the number is, or was, that of a sub-clause which is under the `parent` in both versions.
fn is_renumbered_with(
  parent: Int,
  number: Str,
  plan: [(Level, Fate)],
  old_paths: [Text?],
  new_paths: [Text?],
) -> Bool {
  for at in parent + 1..plan.size {
    if plan[at].0 is :clause { break }
    if (old_paths[at], new_paths[at]) is (some(was), some(now))
        and (was == number or now == number) {
      return true
    }
  }

  false
}

// A drafter's way of writing an article's heading. # is its number.
table Heading | text: Str {
  alone       | "ARTICLE #"
  titled      | "Article # Terms"
  colon       | "Article #: terms"
  hyphen      | "Article # - terms"
  tight       | "Article #-Terms"
  short_dash  | "Article # –Terms"
  long_dash   | "ARTICLE #—TERMS"
}

// What a drafter writes under one. # is the article's number in figures, and @ counts its sections.
table Entry | text: Str {
  prose     | ""
  lettered  | "(a)"
  numbered  | "1)"
  dotted    | "#.@"
  section   | "Section #.@"
  dashed    | "Section #.@ –"
}

type Entries = List<Entry> where it.size <= 4
data Article { heading: Heading, is_roman: Bool, entries: Entries }
type Articles = List<Article> where 1 <= it.size <= 4

// The lines, each with the numbers that its drafter would ask for it by.
fn drafted(articles: [Article], is_late: Bool) -> List<(Text, List<Text>)> {
  var lines = List<(Text, List<Text>)>()
  for at, article in articles {
    figure = "{at + if is_late { 38 } else { 1 }}"
    roman = (if is_late { "XXXVIII XXXIX XL XLI" } else { "I II III IV" }).words().list()[at]
    own: Text = if article.is_roman { roman } else { figure }
    var numbers: List<Text> = [own], sections = 0
    lines.push((article.heading.text.replace("#", own), numbers))
    for entry in article.entries {
      if entry.text.has('@') {
        sections += 1
        numbers = [own, figure, "{figure}.{sections}"]
      }

      label = entry.text.replace("#", figure).replace("@", "{sections}")
      lines.push(("{label} Goods of lot{lines.size} are red.", numbers))
    }
  }

  lines
}

test "a change to a line is heard under just the article and the section that it was written in" (
  articles: Articles,
  is_late: Bool,
) {
  lines = drafted(articles, is_late)
  earlier = lines.map(it => copy it.0).join(" / ")
  for at, (line, own) in lines {
    if not line.ends_with("red.") { continue }
    released = earlier.replace("lot{at} are red", "lot{at} are blue")
    for number in Set.of(lines.flat_map(it => it.1)) {
      expect (number, heard(earlier, released, number).map(it => it.ends_with("“blue”.")))
        == (number, List.filled(Int(own.has(number)), true))
    }
  }
}
