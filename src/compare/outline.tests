// For each line, the numbers of the clauses that it's in. A slash stands for a line break.
fn numbers(text: Str) -> List<Text> {
  read(text.replace(" / ", "\n")).map(place => place.parts().map(it => copy it.number).join(" "))
}

test "a clause takes in its sub-clauses and paragraphs" {
  expect numbers("SALE / 3. Terms / (a) Rent / (i) Cash /  / It is due. / 3.1 Tax / 30. Law")
    == ["", "3", "3 3(a)", "3 3(a) 3(a)(i)", "", "3", "3 3.1", "30"]
  expect numbers("(a) Rent / Article IV / 4.10(b) Tax") == ["(a)", "IV", "IV 4 4.10 4.10(b)"]
}

test "an article with a Roman number goes on to the next article, and no other heading ends it" {
  expect numbers("Article IV / Section V / 7. Tax / Article 7(a) Duty / Article 5 / 6.1 Law")
    == ["IV", "IV V", "IV 7", "IV 7 7(a)", "5", "6 6.1"]
  expect numbers("Article xc / Article 1.1 Tax / Article B / 2. Law")
    == ["xc", "xc 1 1.1", "B", "2"]
}

test "a line that a sub-clause shares with its parent is in both" {
  expect numbers("2. Fees. (a) Rent / (i) Cash / (b)(i) Tax")
    == ["2 2(a)", "2 2(a) 2(a)(i)", "2 2(b) 2(b)(i)"]
}

test "clauses of one number are told apart by the lines that begin them" {
  places = read("2.1 Rent\n2. Fees\n2(a) Tax\nIt is due.\n2. Law\n(a) Ohio")
  expect places.map(it => it.parts()[0].start else -1) == [-1, 1, 1, 1, 4, 4]
}

test "a line takes what it doesn't write of its number from the lines above" {
  places = read("2. Fees\n2.1 Rent\n(a)(i) Cash\n(ii) Gold\nIt is due.\n2.1(b) Tax\n(c) Dues")
  expect places.map(it => "{it.label} under {it.nestings.flat_map(nesting => nesting.under)}") == [
    "2 under []",
    "2.1 under []",
    "(a)(i) under [1]",
    "(ii) under [1, 2]",
    " under [1]",
    "2.1(b) under []",
    "(c) under [5]",
  ]
}

// A line begins with an item's number, which stands at the #, or with something else.
table Opening   | text: Str {
  item          | "#"
  letter        | "(a)"
  clause        | "2."
  after_number  | "2. #"
  after_heading | "2. Fees. #"
  after_letter  | "(b) #"
  above_letter  | "# (a)"
}

table Sequel | text: Str {
  wording    | " a deposit"
  price      | " $500 now"
  quantity   | " days later"
  title      | " Hours of Work"
  nothing    | ""
}

type ItemNumber = Int where 1 <= it <= 6
type Items = List<(Opening, ItemNumber, Sequel)> where it.size <= 12

fn listing(first_clause: Str, items: Items, label: Str) -> Text {
  lines = items.map(
    ((opening, number, sequel)) => opening.text.replace("#", label.replace("#", "{number}"))
      + sequel.text
  )
  "SALE\n{first_clause} Terms\n{lines.join("\n")}"
}

test "below a numbered clause, 2) is read just as (2) is" (items: Items) {
  for first_clause in ["1.", "1.1", "1(a)", "Section 1", "ARTICLE I"] {
    (closed, bracketed) = (listing(first_clause, items, "#)"), listing(first_clause, items, "(#)"))
    expect read(closed) == read(bracketed)
    expect clauses.read(closed).map(it => (copy it.name, it.label().is_empty()))
      == clauses.read(bracketed).map(it => (copy it.name, it.label().is_empty()))
  }
}
