import json
import random
import ./account
import ./samples

// The first line of the script, once it's known that a release would take the written list, and
// that all of it is found.
fn summary(earlier: Str, draft: Str) -> Text {
  declared = declarations_for(earlier, draft)
  expect declared.size <= 500 and declared.sum(it => it.size()) <= 500_000
  expect declarations.first_misquoted(declared, earlier, draft) is none
  heard = account.of_changes(earlier, draft, declared)
  expect heard.remarks == []
  heard.script()[0]
}

// `line` once for each number from 1, which takes the place of #.
fn numbered(count: Int, line: Str) -> Text {
  List.filled_by(count, at => line.replace("#", "{at + 1}")).join("\n")
}

test "each kind of change is declared in its own words" {
  earlier = """
    1. Seller ships by rail.
    2. Seller agrees it is liable for any delay.
    3. Buyer pays $900.
    4. Title passes on delivery of the goods to the carrier.
    5. Ohio law applies.
    6. Notices go by mail.
    """
  draft = """
    1. Title passes on delivery of the goods to the carrier.
    2. Vendor ships by rail.
    3. Vendor agrees it is not liable for the delay.
    4. Time is of the essence.
    5. Buyer  pays $950.
    6. Notices go by mail.
    """
  expect declarations_for(earlier, draft).map(it => json.encode(it)) == [
    `{"type":"add","text":"4. Time is of the essence."}`,
    `{"type":"remove","text":"5. Ohio law applies."}`,
    `{"type":"replace","before":"Seller","after":"Vendor","everywhere":true}`,
    `{"type":"add","text":"not"}`,
    `{"type":"replace","before":"any","after":"the","everywhere":false}`,
    `{"type":"replace","before":"900","after":"950","everywhere":false}`,
    `{"type":"move","text":"1. Title passes on delivery of the"}`,
    `{"type":"renumber"}`,
  ]

  expect summary(earlier, draft).ends_with("none undeclared.")
}

test "a change of spacing needs no declaration" {
  expect declarations_for(
    "Rent is due.\nNo pets.",
    each("Rent  is due.\n\nNo pets.", "Rent is due.\nNo pets."),
  ) == []
}

test "a quotation doesn't turn a hyphen into a minus sign" {
  expect summary("Ship in 5 days.", "Ship in 5-10 days.") == "1 change, none undeclared."
}

test "a move is quoted until it's told from the clauses that begin alike" {
  start = "The party of the first part shall at all times"
  expect summary("{start} pay.\n{start} ship.", "{start} ship.\n{start} pay.")
    == "1 change, none undeclared."
}

test "a replacement takes one declaration, however often it's made" {
  earlier = numbered(900, "#. The Net Price of lot # is fixed.")
  expect summary(earlier, earlier.replace("Net Price", "Total Fee")) == "1 change, none undeclared."
}

test "a word that comes or goes in more places than a release can list is quoted with its neighbor" {
  (plain, negated) = each(
    ("Lot # is liable#.", "Lot # is not liable#."),
    ("Lot # liable for x#.", "Lot # not liable for x#."),
  )
  texts = [numbered(900, plain), numbered(900, negated)]
  first = each(0, 1)
  expect summary(texts[first], texts[1 - first]) == "1 change, none undeclared."
}

test "the changes in one clause share a declaration, when there's no room for each" {
  earlier = numbered(400, "Lot # has a# and then b# and then c#.")
    + "\n"
    + numbered(900, "Seller ships x#.")
  draft = numbered(400, "Lot # has d# and then e# and then f#.")
    + "\n"
    + numbered(900, "Vendor ships x#.")
  expect summary(earlier, draft) == "1,201 changes, none undeclared."
}

test "so do changes that are each made only twice" {
  texts = ["a# and then b# and then c#", "d# and then e# and then f#"].map(
    it => numbered(240, "Lot # has {it}.\nBin # holds {it}.")
  )
  expect summary(texts[0], texts[1]) == "720 changes, none undeclared."
}

test "in a clause that's too long to quote twice, only the nearest changes share one" {
  texts =
    ["old", "new"].map(it => numbered(600, "{it}# {"and so on ".repeat(50)}").replace("\n", ""))
  expect summary(texts[0], texts[1]) == "600 changes, none undeclared."
}

test "a removed clause and a new one share a declaration, when there's no room for each" {
  kept = numbered(20, "Rule # stands.")
  (earlier, draft) =
    ("{numbered(400, "a# b# c# d#")}\n{kept}", "{kept}\n{numbered(400, "w# x# y# z#")}")
  expect summary(earlier, draft) == "800 changes, none undeclared."
}

// Few words are used, so the declarations of one clause change how the others are compared.
test "a list that's been packed has room to be mended" {
  var rng = random.new(each(0, 1, 2)), earlier = "", draft = ""
  for at in 1..=each(200, 400) {
    earlier.add("\n{at}. a{at} b{at} c{at} d{at}")
    draft.add("\n{at}. a{at} b{at} c{at} d{at}")
    for _ in 0..40 {
      (word, fate) = (" t{rng.below(12)}", rng.below(25))
      if fate != 0 { earlier.add(word) }
      if fate != 1 {
        draft.add(if fate == 2 { " t{rng.below(40)}" } else { word })
      }
    }
  }

  expect summary(earlier, draft).ends_with("none undeclared.")
}

test "past a release's limits, what's repeated is covered first, and the rest is undeclared" {
  (earlier, draft) = (
    numbered(600, "Lot # is old# and due to Seller."),
    numbered(600, "Lot # is new# and due to Vendor."),
  )
  expect summary(earlier, draft) == "601 changes, 101 undeclared."
}

test "a clause that's too long to quote leaves room for the others" {
  (gone, come) = ("a".repeat(300_000), "b".repeat(290_000))
  expect summary("Rent is $5.\n{gone}", "Rent is $6.\n{come}") == "2 changes, 1 undeclared."
}

test "an edit to the first of two identical clauses is declared, though it's heard as a move" {
  expect summary("Buyer pays $5.\nBuyer pays $5.", "Buyer pays $5 now.\nBuyer pays $5.")
    == "2 changes, none undeclared."
}

test "a new clause isn't left out when another with a label takes its declaration" {
  expect summary("Terms", "Terms\nReserved\n1. Reserved") == "2 changes, none undeclared."
}

fn has_identical_clauses(text: Str) -> Bool {
  wordings = Document(text).clauses.map(it => words.phrase(it.wording()))
  Set.of(wordings).size < wordings.size
}

// README.md says that identical clauses can leave something undeclared.
test "any list can be released and is found, and with no identical clauses it covers all" (
  seed: u64,
) {
  (earlier, draft) = samples.pair(seed)
  said = summary(earlier, draft)
  if not has_identical_clauses(earlier) and not has_identical_clauses(draft) {
    expect said.ends_with("none undeclared.") or not said.ends_with("undeclared.")
  }
}

// A clause for each binary digit after the first.
fn copies(pattern: Int) -> Text {
  pattern.to_radix(2, 1)[1..].replace("0", "Rent is due.\n").replace("1", "No pets allowed here!\n")
}

test "up to five copies of two clauses can come, go and change places in any way" {
  for before in 2..64 {
    for after in 2..64 {
      expect before == after or summary(copies(before), copies(after)).ends_with("none undeclared.")
    }
  }
}
