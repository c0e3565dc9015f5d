// Accounts of several releases: when they count as honest, and how much is checked.
import ./account { of_changes, of_releases }
import ./declarations { Declaration, Statement }
import ./helpers { Near, adding, lease, moving, of_history, removing, replacing, text_in }

const too_much_declared = "There was too much declared to check it all, so some changes called undeclared may have been declared."
const too_many_releases = "There were too many releases to check their declarations, so changes called undeclared may have been declared. Ask for fewer at a time."

test "declarations that are too much to check cover nothing, and the account says so" {
  (released, declared) = (lease.replace("900", "950"), replacing("900", "950"))
  out_of_effort =
    of_releases(lease, released, [Statement { declaration: declared }], max_word_comparisons: 0)
  crowded_out =
    of_changes(lease, released, List.filled(1, declared) + List.filled(2_000, Declaration.renumber))
  for account in [out_of_effort, crowded_out] {
    expect account.changes[0].is_undeclared and account.remarks == [too_much_declared]
  }
}

const payment = "1. Pay $5."
const shipping = "2. Ship in 5 days."
const later_shipping = "2. Ship in 9 days."

test "a clause that's added and then corrected is declared, if both releases said so" {
  found = of_history(payment, [
    ("{payment}\n{shipping}", [adding(shipping)]),
    ("{payment}\n{later_shipping}", [replacing("5 days", "9 days")]),
  ])
  expect found.script() == [
    "1 change, none undeclared.",
    "Change 1. Date. Clause 2 is new. It reads “2. Ship in 9 days.”",
    "End of changes.",
  ]
}

test "so is a clause that's edited and then removed, and an amount that's quoted in two ways" {
  removed = of_history("{payment}\n{shipping}", [
    ("{payment}\n{later_shipping}", [replacing("5 days", "9 days")]),
    (payment, [removing(later_shipping)]),
  ])
  requoted = of_history("1. Buyer pays $900.", [
    ("1. Buyer pays $950.", [replacing("pays $900", "pays $950")]),
    ("1. Buyer pays $990.", [replacing("$950", "$990")]),
  ])
  for found in [removed, requoted] {
    expect found.script()[0] == "1 change, none undeclared." and found.remarks == []
  }
}

test "a silent correction is undeclared, and so is a silent release after an empty one" {
  corrected = of_history(payment, [
    ("{payment}\n{shipping}", [adding(shipping)]),
    ("{payment}\n{later_shipping}", []),
  ])
  refilled = of_history(payment, [("", [removing(payment)]), ("1. Pay $9.", [])])
  for found in [corrected, refilled] { expect found.script()[0] == "1 change, 1 undeclared." }
  expect refilled.changes[0].sentences[0] == "In clause 1, “5” becomes “9”."
}

// What a release does to one of three clauses. It brings the clause in if it isn't there.
type Revision = repriced(quoted_words: Near) | extended | moved_down | dropped
data Turn { lot: Near, revision: Revision, has_stray_declaration: Bool }
type Turns = List<Turn> where 2 <= it.size <= 8

// Clauses that are revised again and again, each time with wording that they never had before.
type Drafter { lines: List<Text>, releases: List<(Text, List<Declaration>)> = [] }

const first_draft = "Terms\nLot1 goods1 cost1 fee1\nLot2 goods2 cost2 fee2\nTax\nLaw\nEnd"

fn Drafter.new() -> Drafter {
  Drafter { lines: first_draft.lines().map(line => copy line) }
}

fn Drafter.release(edit self, turn: Turn) {
  var declared: List<Declaration> = [@revise(turn.lot, turn.revision)]
  if turn.has_stray_declaration { declared.push(adding("Terms")) }
  @releases.push((@lines.join("\n"), declared))
}

// Returns a true declaration of the edit.
fn Drafter.revise(edit self, lot: Int, revision: Revision) -> Declaration {
  fresh = "sum{@releases.size}"
  at = @lines.find_where(line => line.starts_with("Lot{lot}")) else {
    @lines.insert(1, "Lot{lot} goods{lot} cost{lot} {fresh}")
    return adding(@lines[1])
  }

  line = copy @lines[at]
  match revision {
    :repriced(count) => {
      @lines[at] = "{line.cut_last(' ').0} {fresh}"
      replacing(last_words(line, count), last_words(@lines[at], count))
    }
    :moved_down if at + 1 < @lines.size => {
      _ = @lines.remove(at)
      @lines.push(line)
      moving("Lot{lot}")
    }
    :extended | :moved_down => {
      @lines[at] = "{line} {fresh}"
      adding(fresh)
    }
    :dropped => removing(@lines.remove(at))
  }
}

fn last_words(line: Str, count: Int) -> Text { line.words().list().last_items(count).join(" ") }

test "honest releases add up to nothing undeclared, and only a stray declaration isn't found" (
  turns: Turns,
) {
  var drafter = Drafter()
  for turn in turns { drafter.release(turn) }

  found = of_history(first_draft, drafter.releases)
  expect found.changes.all(change => not change.is_undeclared)
  strays = turns.count(turn => turn.has_stray_declaration)
  expect found.remarks == List<Text>.filled(strays, "Declared, but not found: “Terms” is added.")
}

test "new wording from one silent release is undeclared among honest ones" (
  turns: Turns,
  pick: u8,
) {
  var drafter = Drafter()
  for turn in turns { drafter.release(turn) }

  silent = pick % turns.size
  drafter.releases[silent].1.clear()
  for change in of_history(first_draft, drafter.releases).changes {
    if change.edits.any(made => text_in(made).contains("sum{silent}")) {
      expect change.is_undeclared
    }
  }
}

test "honest releases are declared, even if they have more declarations than one account checks" {
  texts = List.filled_by(6, turn => List.filled_by(500, n => "Lot{n} is sum{n}x{turn}.").join("\n"))
  found = of_history(
    texts[0],
    List.filled_by(
      5,
      turn => (
        copy texts[turn + 1],
        List.filled_by(500, n => replacing("sum{n}x{turn}", "sum{n}x{turn + 1}")),
      ),
    ),
  )
  expect found.script()[0] == "500 changes, none undeclared." and found.remarks == []
}

test "past 5 MB of declarations, honest releases are checked as any others, and the account says so" {
  (size, is_checked) = each((499_000, true), (501_000, false))
  declared = [adding(shipping), removing("x".repeat(size))]
  found = of_history(
    payment,
    List.filled_by(10, at => ("{payment}\n{shipping}{" ".repeat(at)}", copy declared[..])),
  )
  expect found.changes[0].is_undeclared != is_checked
  expect found.remarks.has(too_much_declared) != is_checked
}

test "releases that only change spacing are honest, even if their sum is read as more" {
  found =
    of_history("3 (b) Pay\n3(c) Pay", [("3 (b) Pay\n3 (c) Pay", []), ("3(b) Pay\n3 (c) Pay", [])])
  expect found.changes.all(change => not change.is_undeclared)
}

test "honest releases are declared for as long as they can be followed, and then the account says so" {
  (count, size, can_follow) =
    each((51, 20, true), (52, 20, false), (5, 500_000, true), (6, 500_000, false))
  texts = List.filled_by(count + 1, rent => "Rent is ${rent}.".pad_end(size))
  found = of_history(
    texts[0],
    List.filled_by(
      count,
      at => (copy texts[at + 1], List.filled(1, replacing("{at}", "{at + 1}"))),
    ),
  )
  expect found.changes[0].is_undeclared != can_follow
  expect found.remarks.has(too_many_releases) != can_follow
}
