// Wording that one of several releases changed silently.
import ./declarations { Declaration }
import ./helpers { adding, of_history, removing, replacing }

test "a declaration stays with the place that its own release changed" {
  terms = "1. Pay in 30 days.\n2. Cure in 30 days."
  found = of_history(terms, [
    (terms.replace("Cure in 30", "Cure in 45"), [replacing("30", "45", each(false, true))]),
    (terms.replace("30", "45"), []),
  ])
  expect found.changes[0].sentences[1] == "It was declared, except 1 time in clause 1."
}

test "a word that's slipped in stays undeclared when the next release changes it openly" {
  terms = "1. Seller is #liable for delay.\n2. Buyer is not liable for tax."
  script = of_history(terms.replace("#", ""), [
    (terms.replace("#", "never "), [adding("not")]),
    (terms.replace("#", "not "), [replacing("never", "not")]),
  ]).script()
  expect script[0] == "1 change, 1 undeclared."
  expect script[1].starts_with("Change 1. Undeclared. Negation. In clause 1, “not” is added.")
}

test "a word that's openly replaced, and then silently cut, is undeclared" {
  terms = "Seller is # liable."
  found = of_history(terms.replace("#", "not"), [
    (terms.replace("#", "never"), [removing("not"), adding("never")]),
    (terms.replace("# ", ""), []),
  ])
  expect found.script()[0] == "1 change, 1 undeclared."
}

// One place in a contract has a word, or is empty, or is missing along with its clause.
type Spot = word(Text) | empty | missing

fn Spot.clause(self) -> Text {
  match self {
    :word(word) => "Seller is {word} liable for delay."
    :empty => "Seller is liable for delay."
    :missing => ""
  }
}

fn Spot.contract(self) -> Text { "Terms\n{@clause()}\nBuyer pays tax." }

fn Spot.declare_change_to(self, next: Spot) -> Declaration {
  match (self, next) {
    (:missing, _) => adding(next.clause())
    (_, :missing) => removing(@clause())
    (:word(before), :word(after)) => replacing(before, after)
    (:word(before), :empty) => removing(before)
    (:empty, :word(after)) => adding(after)
    (:empty, :empty) => panic("there's no change")
  }
}

// One release also declares the whole change from the first text to the last, which none made.
test "a place that's changed in turn is undeclared just when one of its releases was silent" {
  first = each(Spot.word("first"), Spot.empty, Spot.missing)
  last = each(Spot.word("last"), Spot.empty, Spot.missing)
  if first == last { return }

  for count in 2..=4 {
    spots = List.filled(1, first) + List.filled_by(count - 1, at => Spot.word("draft{at}")) + [last]
    for silent_bits in 0..1 << count {
      for boaster in 0..count {
        var releases = List<(Text, List<Declaration>)>()
        for at in 0..count {
          var own = List<Declaration>()
          if ((silent_bits >> at) & 1) == 0 { own.push(spots[at].declare_change_to(spots[at + 1])) }
          if at == boaster { own.push(first.declare_change_to(last)) }
          releases.push((spots[at + 1].contract(), own))
        }

        change = of_history(first.contract(), releases).changes[0]
        expect (releases, change.is_undeclared) == (releases, silent_bits != 0)
      }
    }
  }
}

test "a renumbering in one release doesn't cover a new number in the next" {
  found =
    of_history("1. Rent\n2. Pets", [("1. Rent\n3. Pets", [:renumber]), ("1. Rent\n4. Pets", [])])
  expect found.script()[0] == "1 change, 1 undeclared."
}

test "a silent copy of a clause is undeclared, whichever of the two is taken for the copy" {
  (once, twice) = (
    "Terms\nPay the rent in full.\nNotices\nEnd",
    "Terms\nNotices\nPay the rent in cash.\nNotices\nEnd",
  )
  for (earlier, released, early) in [
    (once, twice, adding("Notices")),
    (twice, once, removing("Notices")),
  ] {
    found = of_history(earlier, [("{earlier} ", [early]), (released, [])]).changes
    expect found.all(change => change.is_undeclared)
  }
}

test "a word that's silently cut from new wording makes the rest undeclared" {
  terms = "Buyer is liable.{each(" ", "\n")}"
  added = ["is not liable.", "is liable."].map(text => adding(text))
  found = of_history(terms, [("{terms}is not liable.", added), ("{terms}is liable.", [])])
  expect found.changes[0].is_undeclared
}
