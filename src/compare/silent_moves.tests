import ./account { Account }
import ./declarations { Declaration }
import ./helpers { Near, adding, moving, of_history, removing, replacing, text_in }

test "a declared move stays declared when a silent one passes it in the same release" {
  released = "Rent.\nPets.\nKeys.\nLaw.\nTax."
  found = of_history("Tax.\nPets.\nKeys.\nLaw.\nRent.", [
    (released, [moving("Tax")]),
    ("{released} ", []),
  ])
  expect found.script()[0] == "3 changes, 1 undeclared."
}

type Position = Int where 0 <= it < 8

// What a release does to one of three lines, which it brings in if it isn't there. Only a move can
// be silent. A rewriting that comes `with_new_lines` around it isn't heard as one in place.
type Handling = moved(is_silent: Bool) | rewritten(with_new_lines: Bool) | dropped
data Round { lot: Near, handling: Handling, to: Position }
type Rounds = List<Round> where 2 <= it.size <= 8

// Each word has the turn that first brought its line in, and the turn that wrote it.
fn line_of(lot: Int, born: Int, written: Int) -> Text {
  "a b c".words().map(word => "{word}{lot}born{born}in{written}").join(" ")
}

fn birth_of(text: Str) -> Int? { (try text.cut_text("born").1).cut_text("in").0.to_int() }

// The releases, and the births of the lines that moved silently in them.
fn played(first: Str, rounds: [Round]) -> (List<(Text, List<Declaration>)>, Set<Int>) {
  var lines = first.lines().map(line => copy line), slipped = Set<Int>()
  var releases = List<(Text, List<Declaration>)>()
  for turn, round in rounds {
    var own = List<Declaration>()
    if lines.find_where(line => line.starts_with("a{round.lot}")) is some(at) {
      line = lines.remove(at)
      born = birth_of(line) else panic("the line has its birth")
      match round.handling {
        :moved(is_silent) => {
          to = round.to % (lines.size + 1)
          lines.insert(to, line)
          if not is_silent { own.push(moving(line)) }
          if is_silent and to != at { slipped.add(born) }
        }
        :rewritten(with_new_lines) => {
          lines.insert(at, line_of(round.lot, born, turn))
          own.push(replacing(line, lines[at]))
          for side in if with_new_lines { ["Below", "Above"][..] } else { [] } {
            lines.insert(if side == "Below" { at + 1 } else { at }, "{side}{turn} x{side}{turn}")
            own.push(adding("{side}{turn} x{side}{turn}"))
          }
        }
        :dropped => own.push(removing(line))
      }
    } else {
      lines.insert(round.to % (lines.size + 1), line_of(round.lot, turn, turn))
      own.push(adding(line_of(round.lot, turn, turn)))
    }

    releases.push((lines.join("\n"), own))
  }

  (releases, slipped)
}

test "whatever is heard of a line that moved silently is undeclared, unless it's just a rewording" (
  rounds: Rounds,
) {
  first = "Seller\n{line_of(1, 99, 99)}\nShips\nBuyer\nUnloads"
  (releases, slipped) = played(first, rounds)
  for change in of_history(first, releases).changes {
    for made in change.edits {
      births = match made {
        :move(it) => [birth_of(first.lines()[it.line]), none]
        :rewrite(it) if birth_of(it.before) == birth_of(it.after) => [none, none]
        :rewrite(it) => [birth_of(it.before), birth_of(it.after)]
        :add(_) | :remove(_) => [birth_of(text_in(made)), none]
      }

      if births.any(it => it is some(born) and slipped.has(born)) { expect change.is_undeclared }
    }

    if slipped.is_empty() { expect not change.is_undeclared }
  }
}

fn undeclared_kinds(found: Account) -> List<Text> {
  found.changes.filter(it => it.is_undeclared).map(it => copy it.kind.name)
}

test "a new line that a silent move passes stays declared, if that move is heard" {
  found = of_history("Rent.\nPets.\nKeys.\nLaw.", [
    ("Rent.\nPets.\nTax is extra.\nKeys.\nLaw.", [adding("Tax is extra.")]),
    ("Pets.\nTax is extra.\nKeys.\nLaw.\nRent.", []),
  ])
  expect found.changes.size == 2 and undeclared_kinds(found) == ["moved"]
}

test "new lines that silently pass one old line are undeclared, though it seems the one that moved" {
  found = of_history("Seller pays:\nBuyer pays:", [
    ("Seller pays:\nAll duty.\nAny tax.\nBuyer pays:", [adding("All duty."), adding("Any tax.")]),
    ("Seller pays:\nBuyer pays:\nAll duty.\nAny tax.", []),
  ])
  expect undeclared_kinds(found) == ["added", "added"]
}

test "an open rewording stays declared in a line that's heard to have moved silently" {
  found = of_history("Rent is $900 a month.\nPets.\nKeys.", [
    ("Pets.\nKeys.\nRent is $900 a month.", []),
    ("Pets.\nKeys.\nRent is $950 a month.", [replacing("900", "950")]),
  ])
  expect found.changes.size == 2 and undeclared_kinds(found) == ["moved"]
}

test "a copy that moved silently is undeclared, whichever of the two is taken for the copy" {
  found = of_history("Terms\nPay duty.\nKeys.\nLaw.", [
    ("Terms\nPay duty.\nKeys.\nLaw.\nPay duty.", [adding("Pay duty.")]),
    ("Terms\nPay duty.\nPay duty.\nKeys.\nLaw.", []),
  ])
  expect undeclared_kinds(found) == ["added"]
}
