const rent = "Tenant pays the rent on the first day of each month."
const pets = "No animals may be kept in the flat."
const keys = "All keys are returned when the lease ends."

// Writes each pair as "0-1", or as "0>1" if it moved.
fn pairs_of(before: [Str], after: [Str], said_to_move: [Int] = []) -> Text {
  (old_text, new_text) = (before.join("\n"), after.join("\n"))
  hints = List.filled_by(after.size, at => said_to_move.has(at))
  pair_clauses(clauses.read(old_text), clauses.read(new_text), hints)
    .map(pair => "{pair.before}{if pair.is_moved { ">" } else { "-" }}{pair.after}")
    .join(" ")
}

test "one clause moves, and not the ones that it passes" {
  expect pairs_of([rent, pets, keys], [pets, keys, rent]) == "1-0 2-1 0>2"
}

test "a moved clause is recognized though it's renumbered and reworded" {
  reworded = rent.replace("first", "fifth")
  expect pairs_of(
    ["1. {rent}", "2. {pets}", "3. {keys}"],
    ["1. {pets}", "2. {keys}", "3. {reworded}"],
  ) == "1-0 2-1 0>2"
}

test "of two clauses that change places, the one that was said to move is the one that moved" {
  expect pairs_of([rent, pets], [pets, rent], [0]) == "1>0 0-1"
  expect pairs_of([rent, pets], [pets, rent], [1]) == "1-0 0>1"
  expect pairs_of([rent, pets], [rent, pets], [0, 1]) == "0-0 1-1"
}

test "unrelated clauses aren't paired, but headings are" {
  expect pairs_of([rent, pets], [rent, keys]) == "0-0"
  expect pairs_of(["Animals", rent], ["Pets", rent]) == "0-0 1-1"
}

test "repeated clauses that are all reworded stay in their places" {
  reworded = rent.replace("Tenant", "Lessee")
  expect pairs_of([rent, pets, rent], [keys, reworded, pets, reworded]) == "0-1 1-2 2-3"
}

type Pick = Int where 0 <= it < 5

test "no clause is paired twice, and those that stay are in order" (
  before: List<Pick>,
  after: List<Pick>,
) {
  texts: List<Text> = [rent, pets, keys, rent.replace("first", "last"), "Pets"]
  (old_text, new_text) =
    (before.map(i => texts[i][..]).join("\n"), after.map(i => texts[i][..]).join("\n"))
  pairs =
    pair_clauses(clauses.read(old_text), clauses.read(new_text), List.filled(after.size, false))
  expect Set.of(pairs.map(pair => pair.before)).size == pairs.size
  expect Set.of(pairs.map(pair => pair.after)).size == pairs.size
  expect pairs.filter(pair => not pair.is_moved).map(pair => pair.before).is_sorted()
}
