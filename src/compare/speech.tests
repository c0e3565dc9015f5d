fn notes(before: Str, after: Str) -> Text {
  unheard_differences(words.split(before), words.split(after)).join(" ")
}

test "punctuation on its own is named" {
  expect wording(words.split(";")) == "a semicolon"
  expect wording(words.split("fees,\t costs")) == "“fees, costs”"
}

test "a change that would sound like none is explained" {
  expect notes("services", "Services") == "It is now capitalized."
  expect notes("not able", "notable") == "It is now 1 word."
  expect notes("fees, costs", "fees; costs") == "That drops a comma. That adds a semicolon."
  expect notes("Seller", "S\u{435}ller") == "The new wording has Cyrillic letters."
  expect quote(words.split("Sel\u{200b}ler")) == "“Sel(invisible character)ler”"
  expect notes(".50", "50") == "The old wording has a leading decimal point."
  expect notes("2", each("-2", "−2", "-$2")) == "The new wording has a minus sign."
  expect notes("can", "canʼt") == ""
  expect notes("shall", "may") == ""
}

test "context isn't cut inside an amount or a date" {
  clause = clauses.read("He pays $900 to the owner or agent on 2027-01-08 in cash.")[0]
  expect in_context(clause, Span { start: 6, end: 7 }) == "“$900 to the owner or agent on”"
  expect in_context(clause, Span { start: 7, end: 8 }) == "“to the owner or agent on 2027-01-08”"
}
