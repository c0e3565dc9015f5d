// The topics when the first `before` in the clause becomes `after`.
fn topics_of(clause: Str, before: Str, after: Str) -> List<Topic> {
  revised = clause.replace_first(before, after)
  start = words.split(clause.cut_text(before).0).size
  (old_words, new_words) = (words.split(clause), words.split(revised))
  of_change(
    Passage { clause: old_words, start, end: start + words.split(before).size },
    Passage { clause: new_words, start, end: start + words.split(after).size },
  )
}

test "amounts are recognized in figures, words and units" {
  expect topics_of("a fee of $2,000 monthly", "2,000", "2,500") == [:amount]
  expect topics_of("a fee of $2000", "2000", "2027") == [:amount]
  expect topics_of("a fee of $2,000", "$", "€") == [:amount]
  expect topics_of("up to five million", "million", "billion") == [:amount]
  expect topics_of("a share of ½", "½", "¼") == [:amount]
}

test "dates and lengths of time are recognized" {
  expect topics_of("by March 3, 2027", "March", "May") == [:date]
  expect topics_of("by March 3, 2027", "3", "4") == [:date]
  expect topics_of("by 2027-01-08", each("2027", "01", "08"), "12") == [:date]
  expect topics_of("within forty-five (45) business days", each("forty", "45"), "ten") == [:date]
  expect topics_of("within ten business days", "business", "calendar") == [:date]
}

test "negations are recognized, even with an invisible character inside" {
  expect topics_of("is fully liable", "fully", each("not", "NOT", "n\u{200b}ot")) == [:negation]
  expect topics_of("Buyer can assign", "can", each("can’t", "cannot")) == [:negation]
  expect topics_of("liability is limited", "limited", "unlimited") == [:negation]
  expect topics_of("an irrevocable license", "irrevocable", "revocable") == [:negation]
}

test "other wording has no topic" {
  expect topics_of("Buyer shall pay", "shall", "may") == []
  expect topics_of("under Section 4", "4", "5") == []
}
