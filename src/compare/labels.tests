import ./clauses { read }

test "an amount or a reference at the start of a line isn't a label" {
  line = each(
    "1.5 Million Shares",
    "(30) days later",
    "30 Main Street",
    "500.",
    "Section 3 applies.",
    "(not) due",
    "1.1.1.1.1.1.1.1.1.1.1 Rent",
    "401(k) Plan",
    "3 (a) Rent",
    "30(30) days later",
    "5(5)% a year",
  )
  expect read(line)[0].label_size == 0
}

test "nor is one that happens to be the next number" {
  line = each(
    "1.1 Million Shares",
    "1.1 Percent",
    "1.1 tons",
    "1.1",
    "(1) year later",
    "(1) Dollar",
    "(1)%",
  )
  expect read("1. Terms\n{line}")[1].label_size == 0
}

test "a dash after a heading's number is read as a colon is" {
  for heading in ["Article 2", "Section 2.1", "CLAUSE IV", "Article I"] {
    for title in [
      "Rent", "rent is due", "(a) Rent", "A fair price", "Hours of Work", "“Goods”", "",
    ] {
      with_colon = read("1. Terms\n{heading}: {title}\n(i) Cash")
      for dash in ["-", " - ", " -", "- ", "–", " – ", "—", " — ", " − ", "\u{2011}", " ― "] {
        with_dash = read("1. Terms\n{heading}{dash}{title}\n(i) Cash")
        expect with_dash.map(it => (copy it.name, it.label_size))
          == with_colon.map(it => (copy it.name, it.label_size))
      }
    }
  }
}

fn name_below_terms(line: Str) -> Text { read("1. Terms\n{line}")[1].name }

test "a range is no heading" {
  line = each(
    "Section 2-5",
    "Section 2-5 Rent",
    "Section 2 - 5",
    "Section 2 -5 apply",
    "Section 2 – 5 of the Act apply.",
    "Section 2.1–2.5 apply",
    "Section 2-201 of the Code applies.",
    "Article II-IV",
    "Article II — IV apply",
    "Section A-C",
  )
  expect name_below_terms(line) == "paragraph 2 of clause 1"
}

test "a number stays wording if it doesn't fit, counts what follows, or only cites a clause" {
  line = each(
    "1.4 $500 is due",
    "5.1 [Reserved]",
    "Section 5 “Goods” means",
    "1.1 million",
    "1.1 tons",
    "1.1%",
    "1.1' of pipe",
    "2 $500 is due",
    "2027. Buyer pays",
    "1.0001 Acres",
    "99999999999999999999. Buyer pays",
    "Section 1.1(a) applies",
    "Section 1.1’s terms apply",
    "Section II (Price) applies",
  )
  expect name_below_terms(line) == "paragraph 2 of clause 1"
}

test "a number from 1000 up has to go on from the one above" {
  expect read("2027. Recitals\n999. Rent\n1003. Tax\n1002. Law").map(it => it.name)
    == ["paragraph 1", "clause 999", "paragraph 2 of clause 999", "clause 1002"]
}

test "a title after a dash can begin with a number" {
  expect name_below_terms("Article 2 - {each("30 Day Notice", "30-Day Notice", "5% Discount")}")
    == "clause 2"
}

// How a clause's wording can begin. None of these says what a number before it counts.
const openings: List<Text> = [
  "Goods",
  "$500 is due",
  "€ 5 is due",
  "£[sum] is due",
  "30 days after",
  "1,000 tons",
  "5% is due",
  "thirty days after",
  "[Reserved]",
  "(Omitted)",
  "(b) Rent",
  "\{Blank\}",
  "‘Goods’ means",
  "'Goods' means",
  "“Goods” means",
  "\"Goods\" means",
  "«Goods» means",
  "„Goods“ means",
  "”Goods” means",
]

// How far a drafter counts on: 0 repeats the number, and 3 skips two.
type Stride = Int where 0 <= it <= 3
data Numbered { stride: Stride, is_new_parent: Bool, has_heading: Bool, opening: u8 }
type Numbering = List<Numbered> where it.size <= 12

test "a number that fits is its clause's, before anything that it couldn't be counting" (
  numbering: Numbering,
  is_late: Bool,
) {
  var parent = if is_late { 998 } else { 1 }, child = 0
  var text = "{parent}. Terms"
  var labels: List<Text> = ["{parent} ."]
  var numbers: List<Text> = ["{parent}"]
  for it in numbering {
    if it.is_new_parent { (parent, child) = (parent + it.stride, 0) } else { child += it.stride }
    number = if it.is_new_parent { "{parent}" } else { "{parent}.{child}" }
    label = if it.has_heading {
      "Section {number}"
    } else if it.is_new_parent {
      "{number} ."
    } else {
      number
    }

    text.add("\n{label.replace(" .", ".")} {openings[it.opening % openings.size]}")
    labels.push(label)
    numbers.push(number)
  }

  expect read(text).map(it => words.phrase(it.label())) == labels
  expect read(text).map(it => it.name) == numbers.map(number => "clause {number}")
}
