import ./helpers {
  Far, Near, UnderHundred, adding, headlines, heard, lease, moving, of_history, removing, replacing,
  text_in,
}
import ./words

test "undeclared edits are heard first, then declared amounts, and then the rest" {
  released = lease
    .replace("900", "950")
    .replace("garden", "yard")
    .replace("is liable", "is not liable")
    .replace("are returned", "are kept")
  declared = [replacing("garden", "yard"), replacing("$900", "$950"), removing("tidy")]
  expect of_changes(lease, released, declared).script() == [
    "4 changes, 2 undeclared.",
    "Change 1. Undeclared. Negation. In clause 3, “not” is added. It now reads “3. Landlord is not liable for damage”.",
    "Change 2. Undeclared. In clause 4, “returned” becomes “kept”. It now reads “All keys are kept when the lease”.",
    "Change 3. Amount. In clause 1, “900” becomes “950”. It now reads “shall pay $950 to Landlord within”.",
    "Change 4. In clause 2, “garden” becomes “yard”. It now reads “shall keep the yard tidy.”",
    "Declared, but not found: “tidy” is removed.",
    "End of changes.",
  ]
}

test "a change of spacing is heard last, and is never undeclared" {
  released = lease.replace("shall pay", "shall  pay").replace("4.", "5.")
  found = of_changes(lease, released, [:renumber]).changes
  expect found.map(it => (it.kind, it.is_undeclared)) == [(:renumbered, false), (:respaced, false)]
}

test "declarations that are too much to check cover nothing, and the account says so" {
  (released, declared) = (lease.replace("900", "950"), replacing("900", "950"))
  out_of_effort =
    of_releases(lease, released, [Statement { declaration: declared }], max_word_comparisons: 0)
  crowded_out =
    of_changes(lease, released, List.filled(1, declared) + List.filled(2_000, Declaration.renumber))
  for account in [out_of_effort, crowded_out] {
    expect account.changes[0].is_undeclared and account.remarks == [unchecked_remark]
  }
}

const payment = "1. Pay $5."
const shipping = "2. Ship in 5 days."
const later_shipping = "2. Ship in 9 days."

test "a clause that's added and then corrected is declared, if both releases said so" {
  found = of_history(payment, [
    ("{payment}\n{shipping}", [adding(shipping)]),
    ("{payment}\n{later_shipping}", [replacing("5 days", "9 days")]),
  ])
  expect found.script() == [
    "1 change, none undeclared.",
    "Change 1. Date. Clause 2 is new. It reads “2. Ship in 9 days.”",
    "End of changes.",
  ]
}

test "so is a clause that's edited and then removed, and an amount that's quoted in two ways" {
  removed = of_history("{payment}\n{shipping}", [
    ("{payment}\n{later_shipping}", [replacing("5 days", "9 days")]),
    (payment, [removing(later_shipping)]),
  ])
  requoted = of_history("1. Buyer pays $900.", [
    ("1. Buyer pays $950.", [replacing("pays $900", "pays $950")]),
    ("1. Buyer pays $990.", [replacing("$950", "$990")]),
  ])
  for found in [removed, requoted] {
    expect found.script()[0] == "1 change, none undeclared." and found.remarks == []
  }
}

test "a silent correction is undeclared, and so is a silent release after an empty one" {
  corrected = of_history(payment, [
    ("{payment}\n{shipping}", [adding(shipping)]),
    ("{payment}\n{later_shipping}", []),
  ])
  refilled = of_history(payment, [("", [removing(payment)]), ("1. Pay $9.", [])])
  for found in [corrected, refilled] { expect found.script()[0] == "1 change, 1 undeclared." }
  expect refilled.changes[0].sentences[0] == "In clause 1, “5” becomes “9”."
}

// What a release does to one of three clauses. It brings the clause in if it isn't there.
type Revision = repriced(quoted_words: Near) | extended | moved_down | dropped
data Turn { lot: Near, revision: Revision, has_stray_declaration: Bool }
type Turns = List<Turn> where 2 <= it.size <= 8

// Clauses that are revised again and again, each time with wording that they never had before.
type Drafter { lines: List<Text>, releases: List<(Text, List<Declaration>)> = [] }

const first_draft = "Terms\nLot1 goods1 cost1 fee1\nLot2 goods2 cost2 fee2\nTax\nLaw\nEnd"

fn Drafter.new() -> Drafter {
  Drafter { lines: first_draft.lines().map(line => copy line) }
}

fn Drafter.release(edit self, turn: Turn) {
  var declared: List<Declaration> = [@revise(turn.lot, turn.revision)]
  if turn.has_stray_declaration { declared.push(adding("Terms")) }
  @releases.push((@lines.join("\n"), declared))
}

// Returns a true declaration of the edit.
fn Drafter.revise(edit self, lot: Int, revision: Revision) -> Declaration {
  fresh = "sum{@releases.size}"
  at = @lines.find_where(line => line.starts_with("Lot{lot}")) else {
    @lines.insert(1, "Lot{lot} goods{lot} cost{lot} {fresh}")
    return adding(@lines[1])
  }

  line = copy @lines[at]
  match revision {
    :repriced(count) => {
      @lines[at] = "{line.cut_last(' ').0} {fresh}"
      replacing(last_words(line, count), last_words(@lines[at], count))
    }
    :moved_down if at + 1 < @lines.size => {
      _ = @lines.remove(at)
      @lines.push(line)
      moving("Lot{lot}")
    }
    :extended | :moved_down => {
      @lines[at] = "{line} {fresh}"
      adding(fresh)
    }
    :dropped => removing(@lines.remove(at))
  }
}

fn last_words(line: Str, count: Int) -> Text { line.words().list().last_items(count).join(" ") }

test "honest releases add up to nothing undeclared, and only a stray declaration isn't found" (
  turns: Turns,
) {
  var drafter = Drafter()
  for turn in turns { drafter.release(turn) }

  found = of_history(first_draft, drafter.releases)
  expect found.changes.all(change => not change.is_undeclared)
  strays = turns.count(turn => turn.has_stray_declaration)
  expect found.remarks == List<Text>.filled(strays, "Declared, but not found: “Terms” is added.")
}

test "new wording from one silent release is undeclared among honest ones" (
  turns: Turns,
  pick: u8,
) {
  var drafter = Drafter()
  for turn in turns { drafter.release(turn) }

  silent = pick % turns.size
  drafter.releases[silent].1.clear()
  for change in of_history(first_draft, drafter.releases).changes {
    if change.edits.any(made => text_in(made).contains("sum{silent}")) {
      expect change.is_undeclared
    }
  }
}

test "honest releases are declared, even if they have more declarations than one account checks" {
  texts = List.filled_by(6, turn => List.filled_by(500, n => "Lot{n} is sum{n}x{turn}.").join("\n"))
  found = of_history(
    texts[0],
    List.filled_by(
      5,
      turn => (
        copy texts[turn + 1],
        List.filled_by(500, n => replacing("sum{n}x{turn}", "sum{n}x{turn + 1}")),
      ),
    ),
  )
  expect found.script()[0] == "500 changes, none undeclared." and found.remarks == []
}

test "past 5 MB of declarations, honest releases are checked as any others, and the account says so" {
  (size, is_checked) = each((499_000, true), (501_000, false))
  declared = [adding(shipping), removing("x".repeat(size))]
  found = of_history(
    payment,
    List.filled_by(10, at => ("{payment}\n{shipping}{" ".repeat(at)}", copy declared[..])),
  )
  expect found.changes[0].is_undeclared != is_checked
  expect found.remarks.has(unchecked_remark) != is_checked
}

test "releases that only change spacing are honest, even if their sum is read as more" {
  found =
    of_history("3 (b) Pay\n3(c) Pay", [("3 (b) Pay\n3 (c) Pay", []), ("3(b) Pay\n3 (c) Pay", [])])
  expect found.changes.all(change => not change.is_undeclared)
}

test "a declaration stays with the place that its own release changed" {
  terms = "1. Pay in 30 days.\n2. Cure in 30 days."
  found = of_history(terms, [
    (terms.replace("Cure in 30", "Cure in 45"), [replacing("30", "45", each(false, true))]),
    (terms.replace("30", "45"), []),
  ])
  expect found.changes[0].sentences[1] == "It was declared, except 1 time in clause 1."
}

test "a word that's slipped in stays undeclared when the next release changes it openly" {
  terms = "1. Seller is #liable for delay.\n2. Buyer is not liable for tax."
  script = of_history(terms.replace("#", ""), [
    (terms.replace("#", "never "), [adding("not")]),
    (terms.replace("#", "not "), [replacing("never", "not")]),
  ]).script()
  expect script[0] == "1 change, 1 undeclared."
  expect script[1].starts_with("Change 1. Undeclared. Negation. In clause 1, “not” is added.")
}

test "a word that's openly replaced, and then silently cut, is undeclared" {
  terms = "Seller is # liable."
  found = of_history(terms.replace("#", "not"), [
    (terms.replace("#", "never"), [removing("not"), adding("never")]),
    (terms.replace("# ", ""), []),
  ])
  expect found.script()[0] == "1 change, 1 undeclared."
}

// One place in a contract has a word, or is empty, or is missing along with its clause.
type Spot = word(Text) | empty | missing

fn Spot.clause(self) -> Text {
  match self {
    :word(word) => "Seller is {word} liable for delay."
    :empty => "Seller is liable for delay."
    :missing => ""
  }
}

fn Spot.contract(self) -> Text { "Terms\n{@clause()}\nBuyer pays tax." }

fn Spot.declare_change_to(self, next: Spot) -> Declaration {
  match (self, next) {
    (:missing, _) => adding(next.clause())
    (_, :missing) => removing(@clause())
    (:word(before), :word(after)) => replacing(before, after)
    (:word(before), :empty) => removing(before)
    (:empty, :word(after)) => adding(after)
    (:empty, :empty) => panic("there's no change")
  }
}

// One release also declares the whole change from the first text to the last, which none made.
test "a place that's changed in turn is undeclared just when one of its releases was silent" {
  first = each(Spot.word("first"), Spot.empty, Spot.missing)
  last = each(Spot.word("last"), Spot.empty, Spot.missing)
  if first == last { return }

  for count in 2..=4 {
    spots = List.filled(1, first) + List.filled_by(count - 1, at => Spot.word("draft{at}")) + [last]
    for silent_bits in 0..1 << count {
      for boaster in 0..count {
        var releases = List<(Text, List<Declaration>)>()
        for at in 0..count {
          var own = List<Declaration>()
          if ((silent_bits >> at) & 1) == 0 { own.push(spots[at].declare_change_to(spots[at + 1])) }
          if at == boaster { own.push(first.declare_change_to(last)) }
          releases.push((spots[at + 1].contract(), own))
        }

        change = of_history(first.contract(), releases).changes[0]
        expect (releases, change.is_undeclared) == (releases, silent_bits != 0)
      }
    }
  }
}

test "a renumbering in one release doesn't cover a new number in the next" {
  found =
    of_history("1. Rent\n2. Pets", [("1. Rent\n3. Pets", [:renumber]), ("1. Rent\n4. Pets", [])])
  expect found.script()[0] == "1 change, 1 undeclared."
}

test "a declared move stays declared when a silent one passes it in the same release" {
  released = "Rent.\nPets.\nKeys.\nLaw.\nTax."
  found = of_history("Tax.\nPets.\nKeys.\nLaw.\nRent.", [
    (released, [moving("Tax")]),
    ("{released} ", []),
  ])
  expect found.script()[0] == "3 changes, 1 undeclared."
}

type Position = Int where 0 <= it < 8

// What a release does to one of three lines, which it brings in if it isn't there. Only a move can
// be silent. A rewriting that comes `with_new_lines` around it isn't heard as one in place.
type Handling = moved(is_silent: Bool) | rewritten(with_new_lines: Bool) | dropped
data Round { lot: Near, handling: Handling, to: Position }
type Rounds = List<Round> where 2 <= it.size <= 8

// Each word has the turn that first brought its line in, and the turn that wrote it.
fn line_of(lot: Int, born: Int, written: Int) -> Text {
  "a b c".words().map(word => "{word}{lot}born{born}in{written}").join(" ")
}

fn birth_of(text: Str) -> Int? { (try text.cut_text("born").1).cut_text("in").0.to_int() }

// The releases, and the births of the lines that moved silently in them.
fn played(first: Str, rounds: [Round]) -> (List<(Text, List<Declaration>)>, Set<Int>) {
  var lines = first.lines().map(line => copy line), slipped = Set<Int>()
  var releases = List<(Text, List<Declaration>)>()
  for turn, round in rounds {
    var own = List<Declaration>()
    if lines.find_where(line => line.starts_with("a{round.lot}")) is some(at) {
      line = lines.remove(at)
      born = birth_of(line) else panic("the line has its birth")
      match round.handling {
        :moved(is_silent) => {
          to = round.to % (lines.size + 1)
          lines.insert(to, line)
          if not is_silent { own.push(moving(line)) }
          if is_silent and to != at { slipped.add(born) }
        }
        :rewritten(with_new_lines) => {
          lines.insert(at, line_of(round.lot, born, turn))
          own.push(replacing(line, lines[at]))
          for side in if with_new_lines { ["Below", "Above"][..] } else { [] } {
            lines.insert(if side == "Below" { at + 1 } else { at }, "{side}{turn} x{side}{turn}")
            own.push(adding("{side}{turn} x{side}{turn}"))
          }
        }
        :dropped => own.push(removing(line))
      }
    } else {
      lines.insert(round.to % (lines.size + 1), line_of(round.lot, turn, turn))
      own.push(adding(line_of(round.lot, turn, turn)))
    }

    releases.push((lines.join("\n"), own))
  }

  (releases, slipped)
}

test "whatever is heard of a line that moved silently is undeclared, unless it's just a rewording" (
  rounds: Rounds,
) {
  first = "Seller\n{line_of(1, 99, 99)}\nShips\nBuyer\nUnloads"
  (releases, slipped) = played(first, rounds)
  for change in of_history(first, releases).changes {
    for made in change.edits {
      births = match made {
        :move(it) => [birth_of(first.lines()[it.line]), none]
        :rewrite(it) if birth_of(it.before) == birth_of(it.after) => [none, none]
        :rewrite(it) => [birth_of(it.before), birth_of(it.after)]
        :add(_) | :remove(_) => [birth_of(text_in(made)), none]
      }

      if births.any(it => it is some(born) and slipped.has(born)) { expect change.is_undeclared }
    }

    if slipped.is_empty() { expect not change.is_undeclared }
  }
}

fn undeclared_kinds(found: Account) -> List<Text> {
  found.changes.filter(it => it.is_undeclared).map(it => copy it.kind.name)
}

test "a new line that a silent move passes stays declared, if that move is heard" {
  found = of_history("Rent.\nPets.\nKeys.\nLaw.", [
    ("Rent.\nPets.\nTax is extra.\nKeys.\nLaw.", [adding("Tax is extra.")]),
    ("Pets.\nTax is extra.\nKeys.\nLaw.\nRent.", []),
  ])
  expect found.changes.size == 2 and undeclared_kinds(found) == ["moved"]
}

test "new lines that silently pass one old line are undeclared, though it seems the one that moved" {
  found = of_history("Seller pays:\nBuyer pays:", [
    ("Seller pays:\nAll duty.\nAny tax.\nBuyer pays:", [adding("All duty."), adding("Any tax.")]),
    ("Seller pays:\nBuyer pays:\nAll duty.\nAny tax.", []),
  ])
  expect undeclared_kinds(found) == ["added", "added"]
}

test "an open rewording stays declared in a line that's heard to have moved silently" {
  found = of_history("Rent is $900 a month.\nPets.\nKeys.", [
    ("Pets.\nKeys.\nRent is $900 a month.", []),
    ("Pets.\nKeys.\nRent is $950 a month.", [replacing("900", "950")]),
  ])
  expect found.changes.size == 2 and undeclared_kinds(found) == ["moved"]
}

test "a copy that moved silently is undeclared, whichever of the two is taken for the copy" {
  found = of_history("Terms\nPay duty.\nKeys.\nLaw.", [
    ("Terms\nPay duty.\nKeys.\nLaw.\nPay duty.", [adding("Pay duty.")]),
    ("Terms\nPay duty.\nPay duty.\nKeys.\nLaw.", []),
  ])
  expect undeclared_kinds(found) == ["added"]
}

test "a silent copy of a clause is undeclared, whichever of the two is taken for the copy" {
  (once, twice) = (
    "Terms\nPay the rent in full.\nNotices\nEnd",
    "Terms\nNotices\nPay the rent in cash.\nNotices\nEnd",
  )
  for (earlier, released, early) in [
    (once, twice, adding("Notices")),
    (twice, once, removing("Notices")),
  ] {
    found = of_history(earlier, [("{earlier} ", [early]), (released, [])]).changes
    expect found.all(change => change.is_undeclared)
  }
}

test "a word that's silently cut from new wording makes the rest undeclared" {
  terms = "Buyer is liable.{each(" ", "\n")}"
  added = ["is not liable.", "is liable."].map(text => adding(text))
  found = of_history(terms, [("{terms}is not liable.", added), ("{terms}is liable.", [])])
  expect found.changes[0].is_undeclared
}

test "honest releases are declared for as long as they can be followed, and then the account says so" {
  (count, size, can_follow) =
    each((51, 20, true), (52, 20, false), (5, 500_000, true), (6, 500_000, false))
  texts = List.filled_by(count + 1, rent => "Rent is ${rent}.".pad_end(size))
  found = of_history(
    texts[0],
    List.filled_by(
      count,
      at => (copy texts[at + 1], List.filled(1, replacing("{at}", "{at + 1}"))),
    ),
  )
  expect found.changes[0].is_undeclared != can_follow
  expect found.remarks.has(untraced_remark) != can_follow
}

test "when two clauses change places, declaring either as the one that moved is enough" {
  moved = moving(each("No pets", "Keys are"))
  expect of_changes("No pets.\nKeys are returned.", "Keys are returned.\nNo pets.", [moved])
      .script()[0]
    == "1 change, none undeclared."
}

test "amounts, dates and negations are heard before other wording" {
  released = lease
    .replace("tidy", "neat")
    .replace("is liable", "is not liable")
    .replace("10 days", "5 days")
    .replace("900", "950")
  expect heard(lease, released) == [
    "Amount. In clause 1, “900” becomes “950”. It now reads “shall pay $950 to Landlord within”.",
    "Date. In clause 1, “10” becomes “5”. It now reads “to Landlord within 5 days of each”.",
    "Negation. In clause 3, “not” is added. It now reads “3. Landlord is not liable for damage”.",
    "In clause 2, “tidy” becomes “neat”. It now reads “keep the garden neat.”",
  ]
}

test "a moved clause is one change, and an edit inside it is another" {
  [rent, garden, leaks, keys] = lease.lines()[..] else panic("the lease has four clauses")
  released = [
    garden.replace("2.", "1."),
    leaks.replace("3.", "2."),
    keys.replace("4.", "3."),
    rent.replace("1.", "4.").replace("900", "990"),
  ].join("\n")
  expect heard(lease, released) == [
    "Amount. In clause 4, “900” becomes “990”. It now reads “shall pay $990 to Landlord within”.",
    "The former clause 1 has moved, and now follows clause 3. It begins “Tenant shall pay $990 to”.",
    "3 clauses are renumbered in step, from clause 2, now clause 1, to clause 4, now clause 3.",
    "The former clause 1 is now numbered “4.”",
  ]
}

test "a new or a removed clause is read in full" {
  expect heard(lease, "{lease}\n\n5. A late fee of 5% applies.") == [
    "Amount. Clause 5 is new. It reads “5. A late fee of 5% applies.”",
    "The blank lines have changed.",
  ]

  expect heard(lease, lease.cut_last('\n').0)
    == ["The former clause 4 is removed. It read “4. All keys are returned when the lease ends.”"]
}

test "a first version, an unchanged one and a respaced one each have a short account" {
  expect heard("", lease) == ["The whole text is new to you. It has 4 paragraphs to read."]
  expect of_changes(lease, lease, []).script() == ["Nothing has changed."]
  expect heard(lease, lease.replace("the garden", "the  garden"))
    == ["The spacing has changed in clause 2."]
}

test "the changes between any two texts make the second" (earlier: Text, released: Text) {
  expect edits.apply(earlier, all_edits(of_changes(earlier, released, []).changes)) == released
}

type Piece = Int where 0 <= it < 23

// Texts made of these have clauses in common, which random ones don't.
fn text_of(picks: [Piece]) -> Text {
  pieces: List<Text> = [
    "\n",
    "\n1. ",
    "\n2. ",
    "\r\n(a) ",
    "\n(b) ",
    "\nSection 7: ",
    " ",
    ", ",
    "Seller ",
    "Vendor ",
    "seller ",
    "not ",
    "30 ",
    "days ",
    "\nBuyer pays the price on delivery ",
    "\nOhio law governs this sale ",
    "\nRisk passes at the dock ",
    "\n \n",
    "\n3",
    "\n3.2",
    "(a)",
    "(ii)",
    "$5 ",
  ]

  picks.map(pick => pieces[pick][..]).join("")
}

test "the changes between two related texts make the second" (
  before: List<Piece>,
  after: List<Piece>,
) {
  (earlier, released) = (text_of(before), text_of(after))
  expect edits.apply(earlier, all_edits(of_changes(earlier, released, []).changes)) == released
}

// The three steps in README.md, as a client would write them. Every account is checked by
// `edits.apply`, so this mustn't share its code.
fn applied_by_client(earlier: Str, all: [Edit]) -> Text {
  var kept = List<Text>(), arriving = List<(Size, Text)>()
  for line, original in earlier.split('\n').list() {
    var text = copy original
    rewrites =
      all.filter_map(made => if made is :rewrite(it) and it.line == line { some(it) } else { none })
    for it in reverse rewrites.sorted_by(it => (it.at, it.to_at)) {
      text = "{text[..it.at]}{it.after}{text[it.at + it.before.size..]}"
    }

    match all.first_where(
      made => (made is :remove(it) and it.line == line)
        or (made is :move(moved) and moved.line == line)
    ) {
      some(:move(it)) => arriving.push((it.to_line, text))
      some(_) => {}
      none => kept.push(text)
    }
  }

  for made in all {
    if made is :add(it) { arriving.push((it.to_line, it.text)) }
  }

  for (to_line, text) in arriving.sorted_by(it => it.0) { kept.insert(to_line, text) }
  kept.join("\n")
}

test "a client that follows README.md gets the released text" (
  before: List<Piece>,
  after: List<Piece>,
) {
  (earlier, released) = (text_of(before), text_of(after))
  expect applied_by_client(earlier, all_edits(of_changes(earlier, released, []).changes))
    == released
}

test "whatever is declared, the changes make the released text" (
  before: List<Piece>,
  after: List<Piece>,
  said: List<(Piece, Piece, Bool)>,
) {
  var declared = List<Declaration>()
  for (from_piece, to_piece, everywhere) in said {
    (old_words, new_words) = (copy text_of([from_piece]).trim(), copy text_of([to_piece]).trim())
    if old_words.is_empty() or new_words.is_empty() { continue }  // The server refuses a blank one.
    declared.push(replacing(old_words, new_words, everywhere))
    declared.push(if everywhere { adding(new_words) } else { removing(old_words) })
  }

  (earlier, released) = (text_of(before), text_of(after))
  expect edits.apply(earlier, all_edits(of_changes(earlier, released, declared).changes))
    == released
}

// The claim on undeclared edits lets these off, so a word that got among them would go unheard.
test "a change of spacing touches no word" (before: List<Piece>, after: List<Piece>) {
  earlier = "Terms {text_of(before)}"
  for released in ["Terms {text_of(after)}", earlier.replace(" ", "  ") + text_of(after)] {
    spacing = of_changes(earlier, released, []).changes.filter(change => change.kind is :respaced)
    expect all_edits(spacing).all(made => made is not :move(_) and text_in(made).is_blank())
  }
}

test "every word that comes or goes is spoken" (before: List<Piece>, after: List<Piece>) {
  for change in of_changes("Terms {text_of(before)}", "Terms {text_of(after)}", []).changes {
    spoken = change.sentences.join(" ")
    for each_edit in change.edits {
      text = text_in(each_edit)
      expect words.split(text).all(word => words.is_mark(word.text) or spoken.contains(word.text))
    }
  }
}

// What the sender says of an edit. A misstatement quotes the text truly, but describes another
// edit.
type Candor = admitted | silent | misstated
type Age = Int where 0 <= it < 3
data Deed { candor: Candor, age: Age }
type WordEdit = replaced | inserted | deleted

type History =
  | added(Deed)
  | removed(Deed)
  | kept(reworded: (WordEdit, Deed)?, moved: Deed?, renumbered: Deed?)

type Histories = List<History> where it.size <= 12

// A plain model of a negotiation. It knows what was done and admitted, and so what has to be said.
type Negotiation {
  earlier: Text = "Terms",
  released: Text = "Terms",
  declared: List<Statement> = [],
  verdicts: List<(Text, Bool)> = [],  // Each edit, and whether it's undeclared.
}

fn Negotiation.note(
  edit self,
  name: Str,
  deed: Deed,
  truth: Declaration,
  misstatement: Declaration,
) {
  @verdicts.push((name, deed.candor is not :admitted))
  match deed.candor {
    :admitted => @declared.push(Statement { declaration: truth, age: deed.age })
    :misstated => @declared.push(Statement { declaration: misstatement, age: deed.age })
    :silent => {}
  }
}

// Each clause has words of its own, and moves past two that stay, so there's one way to pair them.
fn Negotiation.add_clause(edit self, n: Int, history: History) {
  (start, end) = ("Lot{n} goods{n} ship{n}", "route{n} port{n} dock{n}")
  (body, fixed) = ("{start} slowly{n} {end}", "\nFirst{n} stays{n}\nSecond{n} remains{n}")
  line = "\n{2 * n}. {body}"
  match history {
    :added(deed) => {
      @earlier.add(fixed)
      @released.add(line + fixed)
      @note("added {n}", deed, adding(body), adding(start))
    }
    :removed(deed) => {
      @earlier.add(line + fixed)
      @released.add(fixed)
      @note("removed {n}", deed, removing(body), removing(start))
    }
    :kept(reworded, moved, renumbered) => {
      middle = if reworded is some((how, deed)) { @reword(n, how, deed) } else { "slowly{n} " }
      revised = "\n{if renumbered is none { 2 * n } else { 2 * n + 1 }}. {start} {middle}{end}"
      @earlier.add(line + fixed)
      @released.add(if moved is none { revised + fixed } else { fixed + revised })
      if moved is some(deed) { @note("moved {n}", deed, moving(start), moving(end)) }

      if renumbered is some(deed) {
        @note(
          "renumbered {n}",
          deed,
          replacing("{2 * n}. Lot{n}", "{2 * n + 1}. Lot{n}"),
          replacing("{2 * n}", "Lot{n}"),
        )
      }
    }
  }
}

// Returns what takes the place of the clause's middle word.
fn Negotiation.reword(edit self, n: Int, how: WordEdit, deed: Deed) -> Text {
  (before, after, other) = ("slowly{n}", "fast{n}", "dock{n}")
  name = "reworded {n}"
  match how {
    :replaced => {
      @note(name, deed, replacing(before, after), replacing(before, other))
      "{after} "
    }
    :inserted => {
      @note(name, deed, adding(after), adding(other))
      "{before} {after} "
    }
    :deleted => {
      @note(name, deed, removing(before), removing(other))
      ""
    }
  }
}

// The number that the words of the edit's clause end with.
fn Negotiation.clause_of(self, made: Edit) -> Text {
  line = match made {
    :add(it) => @released.lines()[it.to_line]
    :remove(it) => @earlier.lines()[it.line]
    :move(it) => @earlier.lines()[it.line]
    :rewrite(it) => @earlier.lines()[it.line]
  }

  line.cut_text("dock").1 else line
}

test "an edit of any kind, in any release, is undeclared just when it wasn't admitted" (
  histories: Histories,
  renumbering_age: Age?,
) {
  var model = Negotiation {}
  for at, history in histories { model.add_clause(at + 1, history) }
  if renumbering_age is some(age) {
    model.declared.push(Statement { declaration: :renumber, age })
    for edit verdict in model.verdicts {
      if verdict.0.starts_with("renumbered") { verdict.1 = false }
    }
  }

  // Renumberings are heard in runs, and one that's undeclared makes its whole run so.
  var unheard = Map.of_pairs(model.verdicts)
  oldest_first = model.declared.sorted_by(it => -it.age)
  for change in of_releases(model.earlier, model.released, oldest_first).changes {
    names = change.edits.map(made => "{change.kind.name} {model.clause_of(made)}")
    expect names.all(name => unheard.has(name))
    expect change.is_undeclared == names.any(name => unheard.get(name) == true)
    for name in names { _ = unheard.swap_remove(name) }
  }

  expect unheard.keys() == []
}
