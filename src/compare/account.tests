// An account as a whole: its order, its sentences, and that its edits make the released text.
import ./helpers { adding, heard, lease, moving, removing, replacing, text_in }
import ./words

test "undeclared edits are heard first, then declared amounts, and then the rest" {
  released = lease
    .replace("900", "950")
    .replace("garden", "yard")
    .replace("is liable", "is not liable")
    .replace("are returned", "are kept")
  declared = [replacing("garden", "yard"), replacing("$900", "$950"), removing("tidy")]
  expect of_changes(lease, released, declared).script() == [
    "4 changes, 2 undeclared.",
    "Change 1. Undeclared. Negation. In clause 3, “not” is added. It now reads “3. Landlord is not liable for damage”.",
    "Change 2. Undeclared. In clause 4, “returned” becomes “kept”. It now reads “All keys are kept when the lease”.",
    "Change 3. Amount. In clause 1, “900” becomes “950”. It now reads “shall pay $950 to Landlord within”.",
    "Change 4. In clause 2, “garden” becomes “yard”. It now reads “shall keep the yard tidy.”",
    "Declared, but not found: “tidy” is removed.",
    "End of changes.",
  ]
}

test "a change of spacing is heard last, and is never undeclared" {
  released = lease.replace("shall pay", "shall  pay").replace("4.", "5.")
  found = of_changes(lease, released, [:renumber]).changes
  expect found.map(it => (it.kind, it.is_undeclared)) == [(:renumbered, false), (:respaced, false)]
}

test "amounts, dates and negations are heard before other wording" {
  released = lease
    .replace("tidy", "neat")
    .replace("is liable", "is not liable")
    .replace("10 days", "5 days")
    .replace("900", "950")
  expect heard(lease, released) == [
    "Amount. In clause 1, “900” becomes “950”. It now reads “shall pay $950 to Landlord within”.",
    "Date. In clause 1, “10” becomes “5”. It now reads “to Landlord within 5 days of each”.",
    "Negation. In clause 3, “not” is added. It now reads “3. Landlord is not liable for damage”.",
    "In clause 2, “tidy” becomes “neat”. It now reads “keep the garden neat.”",
  ]
}

test "a moved clause is one change, and an edit inside it is another" {
  [rent, garden, leaks, keys] = lease.lines()[..] else panic("the lease has four clauses")
  released = [
    garden.replace("2.", "1."),
    leaks.replace("3.", "2."),
    keys.replace("4.", "3."),
    rent.replace("1.", "4.").replace("900", "990"),
  ].join("\n")
  expect heard(lease, released) == [
    "Amount. In clause 4, “900” becomes “990”. It now reads “shall pay $990 to Landlord within”.",
    "The former clause 1 has moved, and now follows clause 3. It begins “Tenant shall pay $990 to”.",
    "3 clauses are renumbered in step, from clause 2, now clause 1, to clause 4, now clause 3.",
    "The former clause 1 is now numbered “4.”",
  ]
}

test "a move isn't covered by declaring that another line moved" {
  earlier = "Rent is due.\nNo pets.\nKeys are returned.\nOhio law applies."
  released = "Keys are returned.\nRent is due.\nNo pets.\nOhio law applies."
  expect of_changes(earlier, released, [moving("Ohio law")]).script() == [
    "1 change, 1 undeclared.",
    "Change 1. Undeclared. The former paragraph 3 has moved, and now comes first. It begins “Keys are returned.”",
    "Declared, but not found: “Ohio law” moves.",
    "End of changes.",
  ]
}

test "a change of spacing names up to five clauses, or else four and a count" {
  (count, ending) = each((5, "clause 5"), (6, "2 other clauses"))
  terms = List.filled_by(count, at => "{at + 1}. Lot {at + 1} is sold.").join("\n")
  expect of_changes(terms, terms.replace(" is", "  is"), []).script() == [
    "1 change, none undeclared.",
    "Change 1. The spacing has changed in clause 1, clause 2, clause 3, clause 4 and {ending}.",
    "End of changes.",
  ]
}

test "a new or a removed clause is read in full" {
  expect heard(lease, "{lease}\n\n5. A late fee of 5% applies.") == [
    "Amount. Clause 5 is new. It reads “5. A late fee of 5% applies.”",
    "The blank lines have changed.",
  ]

  expect heard(lease, lease.cut_last('\n').0)
    == ["The former clause 4 is removed. It read “4. All keys are returned when the lease ends.”"]
}

test "a first version, an unchanged one and a respaced one each have a short account" {
  expect heard("", lease) == ["The whole text is new to you. It has 4 paragraphs to read."]
  expect of_changes(lease, lease, []).script() == ["Nothing has changed."]
  expect heard(lease, lease.replace("the garden", "the  garden"))
    == ["The spacing has changed in clause 2."]
}

test "the changes between any two texts make the second" (earlier: Text, released: Text) {
  expect edits.apply(earlier, all_edits(of_changes(earlier, released, []).changes)) == released
}

type Piece = Int where 0 <= it < 23

// Texts made of these have clauses in common, which random ones don't.
fn text_of(picks: [Piece]) -> Text {
  pieces: List<Text> = [
    "\n",
    "\n1. ",
    "\n2. ",
    "\r\n(a) ",
    "\n(b) ",
    "\nSection 7: ",
    " ",
    ", ",
    "Seller ",
    "Vendor ",
    "seller ",
    "not ",
    "30 ",
    "days ",
    "\nBuyer pays the price on delivery ",
    "\nOhio law governs this sale ",
    "\nRisk passes at the dock ",
    "\n \n",
    "\n3",
    "\n3.2",
    "(a)",
    "(ii)",
    "$5 ",
  ]

  picks.map(pick => pieces[pick][..]).join("")
}

test "the changes between two related texts make the second" (
  before: List<Piece>,
  after: List<Piece>,
) {
  (earlier, released) = (text_of(before), text_of(after))
  expect edits.apply(earlier, all_edits(of_changes(earlier, released, []).changes)) == released
}

// The three steps in README.md, as a client would write them. Every account is checked by
// `edits.apply`, so this mustn't share its code.
fn applied_by_client(earlier: Str, all: [Edit]) -> Text {
  var kept = List<Text>(), arriving = List<(Size, Text)>()
  for line, original in earlier.split('\n').list() {
    var text = copy original
    rewrites =
      all.filter_map(made => if made is :rewrite(it) and it.line == line { some(it) } else { none })
    for it in reverse rewrites.sorted_by(it => (it.at, it.to_at)) {
      text = "{text[..it.at]}{it.after}{text[it.at + it.before.size..]}"
    }

    match all.first_where(
      made => (made is :remove(it) and it.line == line)
        or (made is :move(moved) and moved.line == line)
    ) {
      some(:move(it)) => arriving.push((it.to_line, text))
      some(_) => {}
      none => kept.push(text)
    }
  }

  for made in all {
    if made is :add(it) { arriving.push((it.to_line, it.text)) }
  }

  for (to_line, text) in arriving.sorted_by(it => it.0) { kept.insert(to_line, text) }
  kept.join("\n")
}

test "a client that follows README.md gets the released text" (
  before: List<Piece>,
  after: List<Piece>,
) {
  (earlier, released) = (text_of(before), text_of(after))
  expect applied_by_client(earlier, all_edits(of_changes(earlier, released, []).changes))
    == released
}

test "whatever is declared, the changes make the released text" (
  before: List<Piece>,
  after: List<Piece>,
  said: List<(Piece, Piece, Bool)>,
) {
  var declared = List<Declaration>()
  for (from_piece, to_piece, everywhere) in said {
    (old_words, new_words) = (copy text_of([from_piece]).trim(), copy text_of([to_piece]).trim())
    if old_words.is_empty() or new_words.is_empty() { continue }  // The server refuses a blank one.
    declared.push(replacing(old_words, new_words, everywhere))
    declared.push(if everywhere { adding(new_words) } else { removing(old_words) })
  }

  (earlier, released) = (text_of(before), text_of(after))
  expect edits.apply(earlier, all_edits(of_changes(earlier, released, declared).changes))
    == released
}

// The claim on undeclared edits lets these off, so a word that got among them would go unheard.
test "a change of spacing touches no word" (before: List<Piece>, after: List<Piece>) {
  earlier = "Terms {text_of(before)}"
  for released in ["Terms {text_of(after)}", earlier.replace(" ", "  ") + text_of(after)] {
    spacing = of_changes(earlier, released, []).changes.filter(change => change.kind is :respaced)
    expect all_edits(spacing).all(made => made is not :move(_) and text_in(made).is_blank())
  }
}

test "every word that comes or goes is spoken" (before: List<Piece>, after: List<Piece>) {
  for change in of_changes("Terms {text_of(before)}", "Terms {text_of(after)}", []).changes {
    spoken = change.sentences.join(" ")
    for each_edit in change.edits {
      text = text_in(each_edit)
      expect words.split(text).all(word => words.is_mark(word.text) or spoken.contains(word.text))
    }
  }
}
