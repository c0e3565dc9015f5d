import json
import ./account
import ./samples

// The first line of the script, once it's known that a release would take the written list, and
// that all of it is found.
fn summary(earlier: Str, draft: Str) -> Text {
  declared = declarations_for(earlier, draft)
  expect declared.size <= 500 and declared.sum(it => it.size()) <= 500_000
  expect declarations.first_misquoted(declared, earlier, draft) is none
  heard = account.of_changes(earlier, draft, declared)
  expect heard.remarks == []
  heard.script()[0]
}

// `line` once for each number from 1, which takes the place of #.
fn numbered(count: Int, line: Str) -> Text {
  List.filled_by(count, at => line.replace("#", "{at + 1}")).join("\n")
}

test "each kind of change is declared in its own words" {
  earlier = """
    1. Seller ships by rail.
    2. Seller agrees it is liable for any delay.
    3. Buyer pays $900.
    4. Title passes on delivery of the goods to the carrier.
    5. Ohio law applies.
    6. Notices go by mail.
    """
  draft = """
    1. Title passes on delivery of the goods to the carrier.
    2. Vendor ships by rail.
    3. Vendor agrees it is not liable for the delay.
    4. Time is of the essence.
    5. Buyer  pays $950.
    6. Notices go by mail.
    """
  expect declarations_for(earlier, draft).map(it => json.encode(it)) == [
    `{"type":"add","text":"4. Time is of the essence."}`,
    `{"type":"remove","text":"5. Ohio law applies."}`,
    `{"type":"move","text":"1. Title passes on delivery of the"}`,
    `{"type":"replace","before":"Seller","after":"Vendor","everywhere":true}`,
    `{"type":"add","text":"not"}`,
    `{"type":"replace","before":"any","after":"the","everywhere":false}`,
    `{"type":"replace","before":"900","after":"950","everywhere":false}`,
    `{"type":"renumber"}`,
  ]

  expect summary(earlier, draft).ends_with("none undeclared.")
}

test "a change of spacing needs no declaration" {
  expect declarations_for(
    "Rent is due.\nNo pets.",
    each("Rent  is due.\n\nNo pets.", "Rent is due.\nNo pets."),
  ) == []
}

test "a quotation doesn't turn a hyphen into a minus sign" {
  expect summary("Ship in 5 days.", "Ship in 5-10 days.") == "1 change, none undeclared."
}

test "a move is quoted until it's told from the clauses that begin alike" {
  start = "The party of the first part shall at all times"
  expect summary("{start} pay.\n{start} ship.", "{start} ship.\n{start} pay.")
    == "1 change, none undeclared."
}

test "a replacement takes one declaration, however often it's made" {
  earlier = numbered(900, "#. The Net Price of lot # is fixed.")
  expect summary(earlier, earlier.replace("Net Price", "Total Fee")) == "1 change, none undeclared."
}

test "past a release's limits, what's repeated is covered first, and the rest is undeclared" {
  (earlier, draft) = (
    numbered(600, "Lot # is old# and due to Seller."),
    numbered(600, "Lot # is new# and due to Vendor."),
  )
  expect summary(earlier, draft) == "601 changes, 101 undeclared."
}

test "a clause that's too long to quote leaves room for the others" {
  (gone, come) = ("a".repeat(300_000), "b".repeat(290_000))
  expect summary("Rent is $5.\n{gone}", "Rent is $6.\n{come}") == "2 changes, 1 undeclared."
}

test "an edit to the first of two identical clauses is declared, though it's heard as a move" {
  expect summary("Buyer pays $5.\nBuyer pays $5.", "Buyer pays $5 now.\nBuyer pays $5.")
    == "2 changes, none undeclared."
}

test "a new clause isn't left out when another with a label takes its declaration" {
  expect summary("Terms", "Terms\nReserved\n1. Reserved") == "2 changes, none undeclared."
}

fn has_identical_clauses(text: Str) -> Bool {
  wordings = Version(text).clauses.map(it => words.phrase(it.wording()))
  Set.of(wordings).size < wordings.size
}

// README.md says that identical clauses can leave something undeclared.
test "any list can be released and is found, and with no identical clauses it covers all" (
  seed: u64,
) {
  (earlier, draft) = samples.pair(seed)
  said = summary(earlier, draft)
  if not has_identical_clauses(earlier) and not has_identical_clauses(draft) {
    expect said.ends_with("none undeclared.") or not said.ends_with("undeclared.")
  }
}

// A clause for each binary digit after the first.
fn copies(pattern: Int) -> Text {
  pattern.to_radix(2, 1)[1..].replace("0", "Rent is due.\n").replace("1", "No pets allowed here!\n")
}

test "up to five copies of two clauses can come, go and change places in any way" {
  for before in 2..64 {
    for after in 2..64 {
      expect before == after or summary(copies(before), copies(after)).ends_with("none undeclared.")
    }
  }
}
