// Which changes to the start of a line are renumberings, and how a run of them is heard.
import ./account { all_edits, of_changes }
import ./clauses
import ./helpers { Far, Near, UnderHundred, adding, headlines, heard, replacing }
import ./declarations { Declaration }

fn labeled(labels: [Text]) -> Text {
  List.filled_by(labels.size, at => "{labels[at]} Goods of lot{at}").join("\n")
}

test "a list goes on from (z) to (aa), and can be relettered there" {
  earlier = """
    1. Definitions.
    (y) Yard means the lot.
    (z) Zone means the area.
    (aa) Cap means the limit.
    (bb) Floor means $1.
    """
  released = """
    1. Definitions.
    (y) Wharf means the dock.
    (z) Yard means the lot.
    (aa) Zone means the area.
    (bb) Cap means the limit.
    (cc) Floor means $2.
    """
  declared = [adding("(y) Wharf means the dock."), replacing("$1", "$2"), :renumber]
  expect headlines(earlier, released, declared) == [
    "3 changes, none undeclared.",
    "Change 1. Amount. In clause 1(cc), “1” becomes “2”.",
    "Change 2. Clause 1(y) is new. It reads “(y) Wharf means the dock.”",
    "Change 3. 4 clauses are renumbered in step, from clause 1(y), now clause 1(z), to clause 1(bb), now clause 1(cc).",
    "End of changes.",
  ]
}

// The letter at this position in a list that runs from (a) to (zz).
fn letter_at(at: Int, is_capital: Bool) -> Text {
  letter = "abcdefghijklmnopqrstuvwxyz"[at % 26..at % 26 + 1].repeat(at / 26 + 1)
  if is_capital { letter.upper_ascii() } else { letter }
}

type LetterPosition = Int where 0 <= it < 50

test "a new item anywhere in a long list reletters the rest, as one declared change" (
  new_at: LetterPosition,
  is_capital: Bool,
) {
  for start in ["", "3", "Section 3"] {
    var items = List.filled_by(51, at => "Goods{at} of lot{at}"), texts = List<Text>()
    for _ in 0..2 {
      lines = List.filled_by(items.size, at => "{start}({letter_at(at, is_capital)}) {items[at]}")
      texts.push("3. Terms\n{lines.join("\n")}")
      items.insert(new_at, "No pets.")
    }

    cited = [new_at, new_at + 1, 50, 51].map(at => "clause 3({letter_at(at, is_capital)})")
    script = of_changes(texts[0], texts[1], [adding("No pets."), :renumber]).script()
    expect script[0] == "2 changes, none undeclared."
    expect script[2]
      == "Change 2. {51 - new_at} clauses are renumbered in step, from {cited[0]}, now {cited[1]}, to {cited[2]}, now {cited[3]}."
  }
}

test "a change to a repeated number is a renumbering, and no amount" {
  terms = "3(a) Buyer pays by wire.\n3(b) Seller ships by rail."
  expect of_changes(terms, terms.replace("3", "4"), [:renumber]).script() == [
    "1 change, none undeclared.",
    "Change 1. 2 clauses are renumbered in step, from clause 3(a), now clause 4(a), to clause 3(b), now clause 4(b).",
    "End of changes.",
  ]
}

type Label = a | b | i | iv | z
type Labels = List<Label> where 1 <= it.size <= 3
data Cite { number: UnderHundred, part: UnderHundred?, labels: Labels, item: UnderHundred? }

fn Cite.text(self) -> Text {
  labels = @labels.map(label => "({label.name})").join("") + (@item.map(n => "({n})") else "")
  "{@number}{@part.map(n => ".{n}") else ""}{labels}"
}

test "any change to a number and the labels that touch it is a renumbering, and nothing else" (
  before: Cite,
  after: Cite,
) {
  for wording in ["", " Buyer pays.", " if late", " $500 now", " 30 days later", " Days of Work"] {
    (earlier, released) = (before.text() + wording, after.text() + wording)
    if earlier == released { continue }
    found = of_changes(earlier, released, [:renumber]).changes
    expect found.map(it => (it.kind, it.is_undeclared, it.topics)) == [(:renumbered, false, [])]
    expect found[0].sentences[0]
      == "The former clause {before.text()} is now numbered “{after.text()}”."
  }
}

test "a quantity that begins its line doesn't pass for a renumbering" {
  (terms, before, after) = each(
    ("1. Land\n2.5 Acres are sold.", "2.5", "7.5"),
    ("1. Buyer gets:\n(500) shares of stock.", "500", "100"),
    ("1. The price is:\n1.2 € per unit.", "1.2", "1.3"),
  )
  expect of_changes(terms, terms.replace(before, after), [:renumber])
    .script()[1]
    .starts_with("Change 1. Undeclared. Amount.")
}

test "a number that doesn't fit the numbering is an amount, whatever it counts or becomes" (
  clause: Near,
  item: Near,
  far: Far,
  other: UnderHundred,
) {
  above = "{clause}. Terms\n{clause}.{item} Goods\n(1) Land\n"
  for form in [
    "#.5 Acres",
    "#.5 “Units”",
    "#.1 Metric Tons",
    "{clause}.# Times the rent",
    "(#) common shares",
    "#) common shares",
  ] {
    if far == other { continue }
    (odd, plain) = (above + form.replace("#", "{far}"), above + form.replace("#", "{other}"))
    for (earlier, released) in [(odd, plain), (plain, odd), (above, odd)] {
      first = of_changes(earlier, released, [:renumber]).changes[0]
      expect first.is_undeclared and first.topics == [:amount]
    }
  }
}

test "numbers that skip a little, repeat or start again are still renumbered" {
  (before, after) = each(
    ("3.1 3.4 3.4 6.1", "4.1 4.2 4.3 5.1"),
    ("8. 1.1 1.2", "8. 2.1 2.2"),
    ("1.01 1.02 2.01", "2.01 2.02 3.01"),
    ("1.0 2.0 2.1", "2.0 3.0 3.1"),
    ("5.1 2.5 5.2", "6.1 2.5 6.2"),
    ("(2) (5) (5)", "(1) (2) (3)"),
  )
  (earlier, released) =
    (labeled(before.words().map(it => copy it)), labeled(after.words().map(it => copy it)))
  found = of_changes(earlier, released, [:renumber]).changes
  expect found.all(it => it.kind is :renumbered and not it.is_undeclared)
}

test "a number that fits in only one version is no change" {
  found =
    of_changes("1. Land\n1.4 Rent is $5.", "1. Land\n1.1 No pets.\n1.4 Rent is $6.", []).changes
  expect found.map(it => it.kind) == [:reworded, :added]
}

test "a declared renumbering covers the (2) before an amount" {
  declared = [Declaration.renumber, adding("A deposit;")]
  released = "(1) A deposit;\n(2) $500 now;\n(3) $600 later."
  expect of_changes("(1) $500 now;\n(2) $600 later.", released, declared).script()[0]
    == "2 changes, none undeclared."
}

// A parent, and the label and name of a line under it. # counts the lines, and so does @, in
// letters.
table Outline    | parent: Str | label: Str     | cited: Str {
  dotted         | "3. Terms"  | "3.#"          | "3.#"
  deep           | "3.1 Terms" | "3.1.#"        | "3.1.#"
  bracketed      | "3. Terms"  | "(#)"          | "3(#)"
  half_bracketed | "3. Terms"  | "#)"           | "3(#)"
  lettered       | "3. Terms"  | "(@)"          | "3(@)"
  headed         | "3. Terms"  | "Section 3(@)" | "3(@)"
}

fn counted(form: Str, at: Int) -> Text {
  form.replace("#", "{at + 1}").replace("@", "abcdefgh"[at..at + 1])
}

table Start | text: Str {
  plain     | " Goods"
  annual    | " Annual Fee"
  third     | " Third Party Rights"
  business  | " Business Days"
  hours     | " Hours of Work"
  one_time  | " One-Time Fee"
  priced    | " $500 now"
  lower     | " monthly reports"
  alone     | "\nGoods"
}

type Starts = List<Start> where 1 <= it.size <= 6

test "a number that's next in its list names its line and is renumbered, whatever follows it" (
  outline: Outline,
  starts: Starts,
) {
  var earlier = copy outline.parent
  var released = "{outline.parent}\n{counted(outline.label, 0)} No pets."
  for at, start in starts {
    // Without a capital, "3.2" may be a quantity, and "Section 3(b)" a citation.
    needs_capital = (outline is :dotted | :headed and start is :lower | :alone)
      or (outline is :headed and start is :priced)
    wording = "{if needs_capital { Start.plain.text } else { start.text }} of lot{at}"
    earlier.add("\n{counted(outline.label, at)}{wording}")
    released.add("\n{counted(outline.label, at + 1)}{wording}")
    expect clauses.read(earlier).any(it => it.name == "clause {counted(outline.cited, at)}")
  }

  found = of_changes(earlier, released, [:renumber, adding("No pets.")]).changes
  expect found.all(it => not it.is_undeclared)
  expect all_edits(found.filter(it => it.kind is :renumbered)).size == starts.size
}

test "a space that comes or goes before a label is only spacing" {
  (touching, spaced) =
    each(("3.2(a)", "3.2 (a)"), ("3.2(b)", "3.2 (b)"), ("3(a)", "3 (a)"), ("3(a)(i)", "3(a) (i)"))
  for (before, after) in [(touching, spaced), (spaced, touching)] {
    found = of_changes("{before} Buyer pays.", "{after} Buyer pays.", []).changes
    expect found.map(it => it.kind) == [:respaced]
  }
}

test "a new label after a number can be declared by quoting just the label" {
  declared = each(replacing("(b)", "(c)"), replacing("3(b)", "3(c)"))
  expect of_changes("3(b) Buyer pays.", "3(c) Buyer pays.", [declared]).script()[0]
    == "1 change, none undeclared."
}

test "a new number and a new label aren't the same step" {
  expect heard("3(a) Rent\n3(b) Pets", "4(a) Rent\n3(c) Pets") == [
    "The former clause 3(a) is now numbered “4(a)”.",
    "The former clause 3(b) is now numbered “3(c)”.",
  ]
}

test "a renumbering that can't be counted out from its run's ends is named" {
  expect heard("1. Rent\n(a) in cash\n2. No pets", "2. Rent\n(b) in cash\n3. No pets") == [
    "3 clauses are renumbered in step, from clause 1, now clause 2, to clause 2, now clause 3. Among them, clause 1(a) is now clause 2(b).",
  ]

  expect heard("Section 3: Rent", "Article 3: Rent")
    == ["The former clause 3 is now numbered “Article 3:”. It was numbered “Section 3:”."]
}

test "clauses and sub-clauses that count on are heard as one sentence" {
  (before, after) =
    each(("3. 3.1 3.2 4. 4.1 5.1", "4. 4.1 4.2 5. 5.1 6.1"), ("(a) (b) (c)", "(b) (c) (d)"))
  found = of_changes(
    labeled(before.words().map(it => copy it)),
    labeled(after.words().map(it => copy it)),
    [],
  ).changes
  expect found.size == 1 and found[0].sentences.size == 1
}

type Shift = Int where 0 <= it <= 2
type Shifts = List<Shift> where it.size <= 30

test "every new number is spoken, unless its run counts straight through it" (shifts: Shifts) {
  (before, after) = (
    List.filled_by(shifts.size, at => "{at + 1}."),
    List.filled_by(shifts.size, at => "{at + 1 + shifts[at]}."),
  )

  var renumbered = List<Int>()
  for change in of_changes(labeled(before), labeled(after), []).changes {
    numbers =
      change.edits.filter_map(made => if made is :rewrite(it) { some(it.line + 1) } else { none })
    spoken = change.sentences.join(" ").replace(" is now", ", now")
    for n in numbers {
      is_counted_through = numbers.has(n - 1) and numbers.has(n + 1)
      expect spoken.contains(
        "clause {n}, now {if numbers.size > 1 { "clause " } else { "numbered “" }}{n + shifts[n - 1]}"
      ) != is_counted_through
    }

    renumbered.append(numbers)
  }

  expect renumbered == List.filled_by(shifts.size, at => at + 1).filter(n => shifts[n - 1] > 0)
}

test "a number that ends in 0 is named, since a listener wouldn't count through it" {
  earlier = "1.0 Goods\n1.1 Seller ships.\n2.0 Price\n2.1 Buyer pays."
  released = "2.0 Goods\n2.1 Seller ships.\n3.0 Price\n3.1 Buyer pays."
  expect of_changes(earlier, released, [:renumber]).script() == [
    "1 change, none undeclared.",
    "Change 1. 4 clauses are renumbered in step, from clause 1.0, now clause 2.0, to clause 2.1, now clause 3.1. Among them, clause 1.1 is now clause 2.1 and clause 2.0 is now clause 3.0.",
    "End of changes.",
  ]

  expect of_changes(earlier.replace(".0", "."), released.replace(".0", "."), [:renumber]).script()
    == [
      "1 change, none undeclared.",
      "Change 1. 4 clauses are renumbered in step, from clause 1, now clause 2, to clause 2.1, now clause 3.1.",
      "End of changes.",
    ]
}
