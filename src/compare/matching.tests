import ./account { of_changes }
import ./declarations { Declaration }
import ./distance
import ./helpers { adding, headlines, moving, replacing }

const rent = "Tenant pays the rent on the first day of each month."
const pets = "No animals may be kept in the flat."
const keys = "All keys are returned when the lease ends."

fn nothing_said(before_size: Size, after_size: Size) -> Said {
  none_after = List.filled(after_size, false)
  Said { to_go: List.filled(before_size, false), to_come: none_after, to_move: none_after }
}

// Writes each pair as "0-1", or as "0>1" if it moved.
fn pairs_of(before: [Str], after: [Str], said_to_move: [Int] = []) -> Text {
  (old_text, new_text) = (before.join("\n"), after.join("\n"))
  (old_clauses, new_clauses) = (clauses.read(old_text), clauses.read(new_text))
  to_move = List.filled_by(new_clauses.size, at => said_to_move.has(at))
  pair_clauses(old_clauses, new_clauses, Said {
    ..nothing_said(old_clauses.size, new_clauses.size),
    to_move,
  })
    .map(pair => "{pair.before}{if pair.is_moved { ">" } else { "-" }}{pair.after}")
    .join(" ")
}

test "one clause moves, and not the ones that it passes" {
  expect pairs_of([rent, pets, keys], [pets, keys, rent]) == "1-0 2-1 0>2"
}

test "a moved clause is recognized though it's renumbered and reworded" {
  reworded = rent.replace("first", "fifth")
  expect pairs_of(
    ["1. {rent}", "2. {pets}", "3. {keys}"],
    ["1. {pets}", "2. {keys}", "3. {reworded}"],
  ) == "1-0 2-1 0>2"
}

test "of two clauses that change places, the one that was said to move is the one that moved" {
  expect pairs_of([rent, pets], [pets, rent], [0]) == "1>0 0-1"
  expect pairs_of([rent, pets], [pets, rent], [1]) == "1-0 0>1"
  expect pairs_of([rent, pets], [rent, pets], [0, 1]) == "0-0 1-1"
}

test "unrelated clauses are paired only if nothing is closer, but headings are" {
  expect pairs_of([rent, pets], [rent, keys]) == "0-0 1-1"
  near = each("No animals may bark.", "All keys are numbered.")
  expect pairs_of([near, pets], [near, keys]) == "0-0"
  expect pairs_of([pets, rent], [rent, keys]) == "1-0"
  expect pairs_of(["Animals", rent], ["Pets", rent]) == "0-0 1-1"
}

test "repeated clauses that are all reworded stay in their places" {
  reworded = rent.replace("Tenant", "Lessee")
  expect pairs_of([rent, pets, rent], [keys, reworded, pets, reworded]) == "0-1 1-2 2-3"
}

test "in a section that's rewritten, two clauses aren't paired for being closest by chance" {
  assignment = "Neither party can assign its rights without written consent from the other party."
  expect pairs_of([pets, rent], [assignment, keys]) == ""
}

test "a repeated clause that's added above a run doesn't pull the run out of place" {
  due = "It is due monthly."
  expect pairs_of(
    ["Pay in 30 days.", due, "Cure in 45 days."],
    [due, "Pay in 45 days.", due, "Cure in 60 days."],
  ) == "0-1 1-2 2-3"
}

test "a run stays in place when an unchanged clause moves past it" {
  expect pairs_of(
    ["Pay in 30 days.", "Cure in 45 days.", pets],
    [pets, "Pay in 45 days.", "Cure in 60 days."],
  ) == "2>0 0-1 1-2"
}

// The pairs when each number stands for a clause, in place of the # in `wording`.
fn pairs_of_like(wording: Str, before: Str, after: Str) -> Text {
  pairs_of(
    [before.words().map(it => wording.replace("#", it)).join("\n")],
    [after.words().map(it => wording.replace("#", it)).join("\n")],
  )
}

test pairs_of_like {
  "Pay $#.", "1 2 3", "2 3 4"             => "0-0 1-1 2-2"
  "Pay $#.", "2 2 2", "1 2 3"             => "0-0 1-1 2-2"
  "Pay $#.", "1 2 3", "3 1 2"             => "2>0 0-1 1-2"
  "Pay $#.", "1 2 3 4", "3 1 2 5"         => "2>0 0-1 1-2 3-3"
  "Pay $#.", "1 2 3", "2 3"               => "1-0 2-1"
  "Ship lot #.", "1 2 3", "2 3 4"         => "1-0 2-1 0>2"
  "For # days, pay $#.", "1 2 3", "2 3 4" => "1-0 2-1 0>2"
}

test "like clauses keep their own figures when their list gets longer" {
  expect pairs_of(
    ["Year 1: $2; and", "Year 2: $3."],
    ["Year 1: $1;", "Year 2: $2; and", "Year 3: $3."],
  ) == "0-0 1-1"
}

test "like clauses keep their own figures when they move together" {
  expect pairs_of(
    ["Pay $1.", "Pay $2.", rent, pets, keys],
    [rent, pets, keys, "Pay $2.", "Pay $3."],
  ) == "2-0 3-1 4-2 0>3 1>4"
}

type Pick = Int where 0 <= it < 5

test "no clause is paired twice, and those that stay are in order" (
  before: List<Pick>,
  after: List<Pick>,
) {
  texts: List<Text> = [rent, pets, keys, rent.replace("first", "last"), "Pets"]
  (old_text, new_text) =
    (before.map(i => texts[i][..]).join("\n"), after.map(i => texts[i][..]).join("\n"))
  pairs = pair_clauses(
    clauses.read(old_text),
    clauses.read(new_text),
    nothing_said(before.size, after.size),
  )
  expect Set.of(pairs.map(pair => pair.before)).size == pairs.size
  expect Set.of(pairs.map(pair => pair.after)).size == pairs.size
  expect pairs.filter(pair => not pair.is_moved).map(pair => pair.before).is_sorted()
}

// With so few words, a clause is often as close to its neighbors as to its own revision.
type Term = pay | cure | rent | fee
type Terms = List<Term> where 1 <= it.size <= 5
type Revisions = List<(Terms, Terms)> where it.size <= 12
type Above = nothing | heading | reworded_heading | new_clause | new_clause_and_heading
type Numbering = unlabeled | numbered | lettered | cited | shared | before_amount

// The fewest words to replace, add or remove, by the textbook's table.
fn model_distance(before: Str, after: Str) -> Int {
  (a, b) = (before.words().list(), after.words().list())
  var row = List.filled_by(b.size + 1, j => Int(j))
  for i, word in a {
    var next: List<Int> = [i + 1]
    for j, other in b {
      next.push(min(row[j] + Int(word != other), min(row[j + 1], next[j]) + 1))
    }

    row = next
  }

  row[b.size]
}

type Limit = Int where 0 <= it <= 12

test "the count of changed words is the model's" (
  before: List<Term>,
  after: List<Term>,
  limit: Limit,
) {
  (a, b) = (before.map(term => term.name), after.map(term => term.name))
  expected = model_distance(a.join(" "), b.join(" "))
  var steps = 0
  expect distance.words_changed(a, b, a.size + b.size, edit steps) == expected
  expect distance.words_changed(a, b, limit, edit steps)
    == if expected <= limit { some(expected) } else { none }
}

fn none_is_closer(before: Str, after: Str, all_before: [Text], all_after: [Text]) -> Bool {
  own = model_distance(before, after)
  all_after.all(other => model_distance(before, other) >= own)
    and all_before.all(other => model_distance(other, after) >= own)
}

fn numbered(wordings: [Text], numbering: Numbering) -> Text {
  List
    .filled_by(wordings.size, at => {
      letter = "abcdefghijklmnop"[at..at + 1]
      label = match numbering {
        :unlabeled => ""
        :numbered => "{at + 1}. "
        :lettered => "({letter}) "
        :cited => "7({letter}) "
        :shared => "7.{at + 1} (a) "
        :before_amount => "({at + 1}) $"
      }

      label + wordings[at]
    })
    .join("\n")
}

test "a run is paired in place if none of its clauses is closer to another" (
  revisions: Revisions,
  above: Above,
  numbering: Numbering,
  has_more_below: Bool,
) {
  (heading, added) = ("These are the terms of the lease", "No animals may be kept in this flat")
  (old_top, new_top): (List<Text>, List<Text>) = match above {
    :nothing => ([], [])
    :heading => ([heading], [heading])
    :reworded_heading => ([heading], [heading.replace("lease", "sale")])
    :new_clause => ([heading], [heading, added])
    :new_clause_and_heading => ([heading], [added, heading.replace("lease", "sale")])
  }

  // Each drawn revision joins the run if the run then still meets the rule's condition.
  var before = copy old_top, after = copy new_top
  for (old_terms, new_terms) in revisions {
    before.push(old_terms.map(term => term.name).join(" "))
    after.push(new_terms.map(term => term.name).join(" "))
    run = List.filled_by(before.size - old_top.size, at => (old_top.size + at, new_top.size + at))
    if not run.all(((i, j)) => none_is_closer(before[i], after[j], before, after)) {
      _ = before.pop()
      _ = after.pop()
    }
  }

  size = before.size - old_top.size
  if has_more_below { after.push("Notice is given by mail to either address") }
  found = pairs_of([numbered(before, numbering)], [numbered(after, numbering)])
  for at in 0..size {
    expect found.words().has("{old_top.size + at}-{new_top.size + at}")
  }
}

// The rest are about how the pairs are heard in a whole account.

// A lease with these three rents, in a clause with this number.
fn stepped(rents: Str, number: Int = 4) -> Text {
  var text = "{number}. Rent."
  for at, figure in rents.words().list() {
    (label, year) = [("a", "first"), ("b", "second"), ("c", "third")][at]
    text.add("\n({label}) In the {year} year, rent is ${figure} a month.")
  }

  text
}

const rent_steps = "1,000 1,100 1,200"
const raised_steps = "1,100 1,200 1,300"

fn declaring_rents(before: Str, after: Str) -> List<Declaration> {
  (old_rents, new_rents) = (before.words().list(), after.words().list())
  List.filled_by(old_rents.size, at => replacing("${old_rents[at]}", "${new_rents[at]}"))
}

test "each step of a rent is heard with its own old and new figure" {
  expect headlines(
    stepped(rent_steps),
    stepped(raised_steps),
    declaring_rents(rent_steps, raised_steps),
  )
    == [
      "3 changes, none undeclared.",
      "Change 1. Amount. In clause 4(a), “1,000” becomes “1,100”.",
      "Change 2. Amount. In clause 4(b), “1,100” becomes “1,200”.",
      "Change 3. Amount. In clause 4(c), “1,200” becomes “1,300”.",
      "End of changes.",
    ]
}

test "the one step that wasn't declared is heard first" {
  declared = declaring_rents(rent_steps, raised_steps)
  expect headlines(stepped(rent_steps), stepped(raised_steps), declared[..2])[..2] == [
    "3 changes, 1 undeclared.",
    "Change 1. Undeclared. Amount. In clause 4(c), “1,200” becomes “1,300”.",
  ]
}

test "steps stay in their places under a new clause" {
  new_clause = "4. Pets are allowed."
  declared = declaring_rents(rent_steps, raised_steps) + [adding(new_clause), :renumber]
  expect headlines(stepped(rent_steps), "{new_clause}\n{stepped(raised_steps, 5)}", declared)[..4]
    == [
      "5 changes, none undeclared.",
      "Change 1. Amount. In clause 5(a), “1,000” becomes “1,100”.",
      "Change 2. Amount. In clause 5(b), “1,100” becomes “1,200”.",
      "Change 3. Amount. In clause 5(c), “1,200” becomes “1,300”.",
    ]
}

fn lease_years(rents: Str, payer: Str) -> Text {
  listed = rents.words().list()
  List
    .filled_by(
      listed.size,
      at => "For Lease Year {at + 1}, {payer} shall pay Base Rent of ${listed[at]} per month, in advance.",
    )
    .join("\n")
}

test "steps with no labels stay in their places when they go down, and are reworded too" {
  lowered = "900 1,000 1,100"
  declared =
    declaring_rents(rent_steps, lowered) + [replacing("Tenant", "Lessee", everywhere: true)]
  expect headlines(lease_years(rent_steps, "Tenant"), lease_years(lowered, "Lessee"), declared) == [
    "4 changes, none undeclared.",
    "Change 1. Amount. In paragraph 1, “1,000” becomes “900”.",
    "Change 2. Amount. In paragraph 2, “1,100” becomes “1,000”.",
    "Change 3. Amount. In paragraph 3, “1,200” becomes “1,100”.",
    "Change 4. “Tenant” becomes “Lessee” everywhere, 3 times.",
    "End of changes.",
  ]
}

test "two short deadlines stay in their places" {
  expect headlines(
    "1. Pay in 30 days.\n2. Cure in 45 days.",
    "1. Pay in 45 days.\n2. Cure in 60 days.",
    [],
  )
    == [
      "2 changes, 2 undeclared.",
      "Change 1. Undeclared. Date. In clause 1, “30” becomes “45”.",
      "Change 2. Undeclared. Date. In clause 2, “45” becomes “60”.",
      "End of changes.",
    ]
}

test "a step that moves with its wording unchanged is heard as moved" {
  [heading, a, b, c] =
    stepped(rent_steps).lines().map(line => copy line)[..] else panic("there are three steps")
  released = [heading, c.replace("(c)", "(a)"), a.replace("(a)", "(b)"), b.replace("(b)", "(c)")]
  found = of_changes(stepped(rent_steps), released.join("\n"), []).changes
  expect found.all(it => it.topics == [] and it.kind is :moved | :renumbered)
  expect found.filter(it => it.kind is :moved).map(it => it.sentences[0])
    == ["The former clause 4(c) has moved, and now follows clause 4."]
}

test "a clause that's declared as new isn't taken for a revision of its neighbor" {
  added = ["No smoking.", ", except for guide dogs"].map(text => adding(text))
  expect headlines("No pets.", "No pets, except for guide dogs.\nNo smoking.", added)[0]
    == "2 changes, none undeclared."
}

test "when two clauses change places, declaring either as the one that moved is enough" {
  moved = moving(each("No pets", "Keys are"))
  expect of_changes("No pets.\nKeys are returned.", "Keys are returned.\nNo pets.", [moved])
      .script()[0]
    == "1 change, none undeclared."
}
