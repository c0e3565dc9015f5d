// The topics when the first `before` in the clause becomes `after`.
fn topics_of(clause: Str, before: Str, after: Str) -> List<Topic> {
  revised = clause.replace_first(before, after)
  start = words.split(clause.cut_text(before).0).size
  (old_words, new_words) = (words.split(clause), words.split(revised))
  (old_listed, new_listed) = (listed_references(old_words), listed_references(new_words))
  of_change(
    Passage {
      clause: old_words,
      listed_references: old_listed,
      start,
      end: start + words.split(before).size,
    },
    Passage {
      clause: new_words,
      listed_references: new_listed,
      start,
      end: start + words.split(after).size,
    },
    not opposites(words.split(before), words.split(after)).is_empty(),
  )
}

test "amounts are recognized in figures, words and units" {
  expect topics_of("a fee of $2,000 monthly", "2,000", "2,500") == [:amount]
  expect topics_of("a fee of $2000", "2000", "2027") == [:amount]
  expect topics_of("a fee of $2,000", "$", "€") == [:amount]
  expect topics_of("up to five million", "million", "billion") == [:amount]
  expect topics_of("a share of ½", "½", "¼") == [:amount]
}

test "dates and lengths of time are recognized" {
  expect topics_of("by March 3, 2027", "March", "May") == [:date]
  expect topics_of("by March 3, 2027", "3", "4") == [:date]
  expect topics_of("by 2027-01-08", each("2027", "01", "08"), "12") == [:date]
  expect topics_of("within forty-five (45) business days", each("forty", "45"), "ten") == [:date]
  expect topics_of("within ten business days", "business", "calendar") == [:date]
}

test "negations are recognized, even with an invisible character inside" {
  expect topics_of("is fully liable", "fully", each("not", "NOT", "n\u{200b}ot")) == [:negation]
  expect topics_of("Buyer can assign", "can", each("can’t", "cannot")) == [:negation]
  expect topics_of("liability is limited", "limited", "unlimited") == [:negation]
  expect topics_of("an irrevocable license", "irrevocable", "revocable") == [:negation]
}

test "an ordinal, a currency's country and the time of day have their topics" {
  expect topics_of("on the fourteenth day", "fourteenth", "sixteenth") == [:date]
  expect topics_of("pay 500 US dollars", "US", "Canadian") == [:amount]
  expect topics_of("by 9 a.m. sharp", "a", "p") == [:date]
  expect topics_of("the price includes tax", "includes", "excludes") == [:negation]
}

test "other wording has no topic" {
  expect topics_of("Buyer shall pay", "shall", "may") == []
  expect topics_of("under Section 4", "4", "5") == []
}

test "a number with a measure of its own is no reference, even where a list could go on" {
  amount = each(
    "5 million shares",
    "5 per cent",
    "5 (five) percent",
    "5-10%",
    "5 1/2 percent",
    "5 U.S. dollars",
    "5 € 30 days later",
  )
  expect topics_of("Sections 2, {amount}", "5", "6") == [:amount]
  expect topics_of("Sections 2 and {each("twenty-five percent", "twenty ($20)")}", "twenty", "ten")
    == [:amount]
  expect topics_of("Sections 2 and USD500", "USD500", "USD600") == [:amount]
  expect topics_of("send the Schedules twice", "twice", "once") == [:amount]
}

test "a date or a length of time is no reference" {
  date = each("15 days", "15-day", "15 (fifteen) calendar days", "15 May", "15/1/2027")
  expect topics_of("{each("Sections", "Schedules", "Sections 2 and")} {date}", "15", "16")
    == [:date]
}

test "a range is no reference, whichever dash it has" {
  dash = each("-", "\u{2010}", "\u{2011}", "‒", "–", "−")
  expect topics_of("Send the {each("Schedule", "Schedules")} 30{dash}60 days early", "30", "10")
    == [:date]
  expect topics_of("Under this Section 5{dash}10% is kept", "5", "6") == [:amount]
}

test "a reference doesn't take its measure from what follows it" {
  sequel = each("$500", "30 days", "ten days", "(30 days)", "immediately", "twice", ". Days")
  expect topics_of("Schedules 2 and 7 {sequel}", "7", "8") == []
  expect topics_of("Articles One and Two", "Two", "Six") == []
  expect topics_of("Sections 2001 and 2002", "2002", "2003") == []
}

type Cited = section | clause | article | paragraph | schedule | exhibit
type Figure = Int where 1 <= it < 1_900  // From there on, it could be a year.

table Measure | text: Str              | topic: Topic {
  sign        | "$#"                   | :amount
  sign_after  | "# €"                  | :amount
  code        | "# USD"                | :amount
  currency    | "# US dollars"         | :amount
  percent     | "#%"                   | :amount
  per_cent    | "# per cent"           | :amount
  scale       | "# million shares"     | :amount
  days        | "# days"               | :date
  hyphenated  | "#-month"              | :date
  defined     | "# Business Days"      | :date
  spelled     | "# (thirty) full days" | :date
  month       | "# March"              | :date
}

test "a number with a measure has its topic after a singular or a plural, and no other does" (
  cited: Cited,
  figure: Figure,
  measure: Measure,
) {
  (before, after) = ("{figure}", "{figure}.5")
  name = cited.name
  for word in [copy name, name.upper_ascii(), "{name}s", "§"] {
    measured = "Send the {word} {measure.text.replace("#", before)} early"
    expect topics_of(measured, before, after) == [measure.topic]
    expect topics_of("Send the {word} {before} early", before, after) == []
    expect topics_of("Under {word} {before}, {measure.text.replace("#", "7")}", before, after) == []
  }
}

test "the number in a clause's heading takes no measure from its title" {
  start = each("Paragraph 5", "§ 5", "Section 5 -")
  expect topics_of("{start} Hours of Work", "5", "6") == []
  expect topics_of("Article 5 (Hours of Work)", "5", "6") == []
}

test "a sentence that begins with a singular can still have a measure" {
  expect topics_of("Schedule 30 Business Days ahead", "30", "10") == [:date]
  expect topics_of("Section 5% is withheld", "5", "9") == [:amount]
}

test "a length of time that's written another way is heard as it is after any word" {
  length = each("30days", "30\u{2011}day", "30\u{2010}day", "30 clear days", "30 banking days")
  found = topics_of("Send the {each("Schedule", "Schedules")} {length} early", "30", "10")
  expect found != [] and found == topics_of("Send the goods {length} early", "30", "10")
}
