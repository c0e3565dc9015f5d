import random
import ./account
import ./changes { Change }
import ./disclosing
import ./samples

fn decided(changes: [Change], is_kept: fn(Change) -> Bool) -> List<Decision> {
  changes.flat_map(change => change.edits.map(made => Decision { made, is_kept: is_kept(change) }))
}

// Undoes the changes that are heard with these words. A slash stands for a line break.
fn undoing(earlier: Str, released: Str, heard: Str) -> Text {
  (before, after) = (earlier.replace(" / ", "\n"), released.replace(" / ", "\n"))
  changes = account.of_changes(before, after, []).changes
  expect changes.any(it => it.sentences[0].contains(heard))
  text_with(before, decided(changes, it => not it.sentences[0].contains(heard)))
    .replace("\n", " / ")
}

test "a clause's move, its number and its wording are each undone alone" {
  earlier = "1. Buyer pays $5 for each crate. / 2. Seller ships. / 3. Ohio law applies."
  released = "2. Seller ships. / 3. Ohio law applies. / 4. Buyer pays $6 for each crate."
  expect undoing(earlier, released, "has moved")
    == "4. Buyer pays $6 for each crate. / 2. Seller ships. / 3. Ohio law applies."
  expect undoing(earlier, released, "is now numbered")
    == "2. Seller ships. / 3. Ohio law applies. / 1. Buyer pays $6 for each crate."
  expect undoing(earlier, released, "becomes")
    == "2. Seller ships. / 3. Ohio law applies. / 4. Buyer pays $5 for each crate."
}

test "keeping every edit gives the released text, and keeping none the earlier" (seed: u64) {
  (earlier, released) = samples.pair(seed)
  changes = account.of_changes(earlier, released, []).changes
  expect text_with(earlier, decided(changes, _ => true)) == released
  expect text_with(earlier, decided(changes, _ => false)) == earlier
}

test "so it does between any two texts" (earlier: Text, released: Text) {
  changes = account.of_changes(earlier, released, []).changes
  expect text_with(earlier, decided(changes, _ => true)) == released
  expect text_with(earlier, decided(changes, _ => false)) == earlier
}

// Some of the edits between a drawn pair. With declarations, changes that touch are often heard
// apart.
fn drawn_decisions(seed: u64) -> (Text, List<Decision>) {
  (earlier, released) = samples.pair(seed)
  var rng = random.new(seed), decisions = List<Decision>()
  declared = disclosing.declarations_for(earlier, released)
  for made in account.all_edits(account.of_changes(earlier, released, declared).changes) {
    decisions.push(Decision { made, is_kept: rng.below(2) == 0 })
  }

  (earlier, decisions)
}

// The ticket's rule, as a sort: by how many lines that stayed put are above, then those that come
// back, those that arrive and the one that stayed, and then by position.
fn model_order(lines: [Text], decisions: [Decision]) -> List<Text> {
  var left = List<Size>(), came = List<Size>(), placed = List<((Int, Int, Int), Text)>()
  for it in decisions {
    if it.made is :remove(removal) { left.push(removal.line) }
    if it.made is :add(addition) { came.push(addition.to_line) }
    if it.made is :move(moved) {
      left.push(moved.line)
      came.push(moved.to_line)
    }
  }

  for line, text in lines {
    is_back = decisions.any(
      it => not it.is_kept
        and ((it.made is :remove(removal) and removal.line == line)
          or (it.made is :move(moved) and moved.line == line))
    )
    above = line - left.count(it => it < line)
    if is_back { placed.push(((above, 0, line), text)) }
    if not left.has(line) { placed.push(((above, 2, line), text)) }
  }

  for decision in decisions.filter(it => it.is_kept) {
    (to_line, text) = match decision.made {
      :add(it) => (it.to_line, it.text)
      :move(it) => (it.to_line, lines[it.line])
      else => continue
    }

    placed.push(((to_line - came.count(it => it < to_line), 1, to_line), text))
  }

  placed.sorted_by(it => it.0).map(it => it.1)
}

test "lines that come back go first in their gap, and those that arrive follow" (seed: u64) {
  (earlier, decisions) = drawn_decisions(seed)
  expect text_with(earlier, decisions)
    == model_order(reworded_lines(earlier, decisions), decisions).join("\n")
}
