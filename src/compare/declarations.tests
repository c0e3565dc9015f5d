import ./comparison { Document }
import ./helpers { adding, moving, removing, replacing }

// Lists what's left undeclared, a rewording by its line and new words, and then what wasn't found.
fn left_over(earlier: Str, released: Str, declared: [Declaration]) -> List<Text> {
  left_over_by(earlier, released, declared.map(declaration => Statement { declaration }))
}

// The same, when each declaration was made in a release of its own.
fn left_over_in_turn(earlier: Str, released: Str, declared: [Declaration]) -> List<Text> {
  statements = List.filled_by(declared.size, at => Statement {
    declaration: declared[at],
    age: declared.size - 1 - at,
  })

  left_over_by(earlier, released, statements)
}

fn left_over_by(earlier: Str, released: Str, declared: [Statement]) -> List<Text> {
  (before, after) = (Document(earlier), Document(released))
  var found = comparison.compare(before, after, hints(declared, after.clauses))
  var effort = Effort(max_word_comparisons)
  unfound = mark(edit found, declared, edit effort)
  found.rewordings
      .filter(it => not it.is_declared)
      .map(it => "{it.after.line}:{words.phrase(it.new_words())}")
    + found.added.filter(it => not it.is_declared).map(_ => "added")
    + found.removed.filter(it => not it.is_declared).map(_ => "removed")
    + found.moves.filter(it => not it.is_declared).map(_ => "moved")
    + unfound.admissions.map(_ => "unfound")
    + unfound.moves.map(_ => "unfound")
}

const terms = "Buyer pays within 30 days.\nEither side may end this on 30 days of notice."

test "a declaration covers one place, unless it says everywhere" {
  released = terms.replace("30", "45")
  expect left_over(terms, released, []) == ["0:45", "1:45"]
  expect left_over(terms, released, [replacing("30", "45")]) == ["1:45"]
  expect left_over(terms, released, [replacing("30", "45", true)]) == []
  expect left_over(terms, released, [replacing("30", "45"), replacing("within 30", "within 45")])
    == []
}

test "a declaration doesn't cover another place, another value, or more than it quotes" {
  notice = terms.replace("on 30", "on 45")
  expect left_over(terms, notice, [replacing("within 30 days", "within 45 days")])
    == ["1:45", "unfound"]
  expect left_over(terms, notice, [replacing("30", "4")]) == ["1:45", "unfound"]
  expect left_over("It is late.", "It is not very late.", [adding("very")]) == ["0:not"]
}

test "changes that touch can be declared one by one" {
  (earlier, released) = ("The Seller shall ship it.", "The Vendor may ship it.")
  expect left_over(earlier, released, [replacing("Seller", "Vendor")]) == ["0:may"]
  expect left_over(earlier, released, [replacing("Seller", "Vendor"), replacing("shall", "may")])
    == []
  expect left_over(earlier, released, [
    replacing("Seller", "Vendor"),
    removing("shall"),
    adding("may"),
  ]) == []
}

test "a declaration can span several changed places" {
  released = terms.replace("Buyer pays within 30", "Seller pays within 45")
  expect left_over(terms, released, [replacing("Buyer pays within 30", "Seller pays within 45")])
    == []
}

test "an addition or a removal is matched wherever the comparison drew its edges" {
  (short, long) = ("Pay fees, costs and tax.", "Pay fees, fines, costs and tax.")
  quoted = each("fines,", ", fines")
  expect left_over(short, long, [adding(quoted)]) == []
    and left_over(long, short, [removing(quoted)]) == []

  sentence = "The Seller tells the Buyer."
  expect left_over("It ships. The Buyer pays.", "It ships. {sentence} The Buyer pays.", [
    adding(sentence),
  ]) == []
}

test "a whole clause is covered only by all of its words" {
  released = "{terms}\n3. Ohio law applies, and no jury."
  expect left_over(terms, released, [
    adding(each("Ohio law applies, and no jury.", "3. Ohio law applies, and no jury.")),
  ]) == []
  expect left_over(terms, released, [adding("Ohio law applies")]) == ["added", "unfound"]
  expect left_over(released, terms, [removing("Ohio law applies, and no jury.")]) == []
}

test "a clause that's swapped for another can be declared either way" {
  old_clause = "Ohio law applies to this sale."
  new_clause = each("Texas law applies to this deal.", "All disputes go before an arbitrator.")
  expect left_over(old_clause, new_clause, [replacing(old_clause, new_clause)]) == []
  expect left_over(old_clause, new_clause, [removing(old_clause), adding(new_clause)]) == []
}

test "moving and renumbering are declared apart, and neither covers a rewording" {
  earlier = "1. Rent is $900 a month.\n2. No pets.\n3. Keys are returned."
  released = "1. No pets.\n2. Keys are returned.\n3. Rent is $950 a month."
  expect left_over(earlier, released, [:renumber]) == ["2:950", "moved"]
  expect left_over(earlier, released, [:renumber, moving("Rent is")]) == ["2:950"]
}

test "declarations from successive releases are chained, but can't then be used twice" {
  steps = [replacing("30", "45"), replacing("45", "60")]
  expect left_over_in_turn("Pay in 30 days.", "Pay in 60 days.", steps) == []
  expect left_over_in_turn(
    "Pay 30 now or 45 soon or 30 late.",
    "Pay 45 now or 60 soon or 60 late.",
    steps,
  ) == ["0:60"]
}

test "two declarations in one release aren't chained" {
  steps = [replacing("30", "45"), replacing("45", "60")]
  expect left_over("Pay 30 now or else 45.", "Pay 60 now or else 45.", steps)
    == ["0:60", "unfound", "unfound"]
}

test "the same chain can be declared for two places" {
  steps = [
    replacing("30", "45"),
    replacing("30", "45"),
    replacing("45", "60"),
    replacing("45", "60"),
  ]
  expect left_over_in_turn(terms, terms.replace("30", "60"), steps) == []
  expect left_over_in_turn(terms, terms.replace("30", "60"), steps[1..]) == ["1:60", "unfound"]
}

test "a declaration that a later release revised or undid covers no other edit" {
  revised = [replacing("30", "45"), replacing("45", "60")]
  released = terms.replace("within 30", "within 60").replace("on 30", "on 45")
  expect left_over_in_turn(terms, released, revised) == ["1:45"]

  everywhere = each(false, true)
  undone = [replacing("30", "45", everywhere), replacing("45", "30", everywhere)]
  expect left_over_in_turn(terms, terms.replace("within 30", "within 45"), undone) == ["0:45"]
  expect left_over_in_turn("It is not due.", "It is due.", [adding("not"), removing("not")])
    == ["0:"]

  (law, longer) = ("Ohio law applies.", "{terms}\nOhio law applies.")
  expect left_over_in_turn(terms, longer, [adding(law), removing(law)]) == ["added"]
  expect left_over_in_turn(longer, terms, [removing(law), adding(law)]) == ["removed"]
  expect left_over_in_turn(longer, terms, [removing(law), adding(law), removing(law)]) == []
}

test "a replacement that was made everywhere still stands when one place is revised" {
  steps = [replacing("30", "45", true), replacing("45", "60")]
  released = terms.replace("within 30", "within 60").replace("on 30", "on 45")
  expect left_over_in_turn(terms, released, steps) == []

  later = [replacing("60", "45"), replacing("45", "30", true)]
  expect left_over_in_turn(released, terms, later) == []
}

type Place = Int where 0 <= it < 2
type Shift = Int where 1 <= it < 4
type Steps = List<(Place, Shift)> where it.size <= 8

fn priced(prices: [Int]) -> Text {
  "Buyer pays ${prices[0]} in rent.\nThe deposit is ${prices[1]}."
}

// With only four prices, the releases often undo and repeat one another.
test "a run of honest releases hides no silent edit in the next" (
  starts_apart: Bool,
  names_place: Bool,
  steps: Steps,
  place: Place,
  shift: Shift,
) {
  start = [0, if starts_apart { 1 } else { 0 }]
  var prices = copy start, declared = List<Declaration>(), reachable = Set.of([start[place]])
  for (at, by) in steps {
    (next, context) = ((prices[at] + by) % 4, if names_place { ["pays $", "is $"][at] } else { "" })
    declared.push(replacing("{context}{prices[at]}", "{context}{next}"))
    if reachable.has(prices[at]) { reachable.add(next) }
    prices[at] = next
  }

  honest = left_over_in_turn(priced(start), priced(prices), declared)
  prices[place] = (prices[place] + shift) % 4

  // Of two edits that are alike, a bare quotation may cover either.
  wanted = if names_place { "{place}:{prices[place]}" } else { ":{prices[place]}" }
  is_caught =
    left_over_in_turn(priced(start), priced(prices), declared).any(it => it.ends_with(wanted))

  // Bare quotations of different prices can chain across places, which NOTES.md counts as declared.
  expect is_caught or reachable.has(prices[place])
  if names_place or not starts_apart {
    expect honest == [] and is_caught == (prices[place] != start[place])
  }
}

test "a move covers the clause that now begins so, and not another that used to" {
  earlier = "1. Rent is due.\n2. No pets.\n3. Keys go back.\n4. Ohio law governs."
  released = "1. Ohio law governs.\n2. No pets.\n3. Keys go back.\n4. Rent is due."
  expect left_over(earlier, released, [:renumber, moving("4."), moving("Ohio law")]) == []
  expect left_over(earlier, released, [:renumber, moving("4."), moving("Rent is")])
    == ["moved", "unfound"]
}

test "a move still counts after a later release has changed how its clause begins" {
  earlier = "Rent is due on each first day.\nNo pets.\nKeys go back."
  released = "No pets.\nKeys go back.\nPay is due on each first day."
  expect left_over_in_turn(earlier, released, [moving("Rent is"), replacing("Rent", "Pay")]) == []
}

type Letter = Int where 0 <= it < 4

fn spelled(letters: [Letter]) -> Text { letters.map(at => ["aa", "bb", "cc", ","][at]).join(" ") }

// The plain model: a clause is wholly declared only if making the one admitted change gives it.
test "nothing rides along with a declaration" (
  start: List<Letter>,
  before: List<Letter>,
  after: List<Letter>,
  end: List<Letter>,
  slipped: Letter,
  at: u8,
) {
  honest = start + after + end
  var actual = copy honest
  actual.insert(at % (actual.size + 1), slipped)
  declared = replacing("{spelled(before)} x", "{spelled(after)} y")
  earlier = "Terms {spelled(start)} {spelled(before)} x {spelled(end)}"
  cut = start.size + after.size
  released = "Terms {spelled(actual[..cut])} y {spelled(actual[cut..])}"
  expect left_over(earlier, released, [declared]).any(it => it != "unfound")
}
