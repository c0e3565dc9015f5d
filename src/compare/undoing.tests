import random
import ./account
import ./changes { Change }
import ./helpers { replacing }
import ./disclosing
import ./samples
import ./words

fn decided(changes: [Change], is_kept: fn(Change) -> Bool) -> List<Decision> {
  changes.flat_map(change => change.edits.map(made => Decision { made, is_kept: is_kept(change) }))
}

// Undoes the changes that are heard with these words. A slash stands for a line break.
fn undoing(earlier: Str, released: Str, heard: Str) -> Text {
  (before, after) = (earlier.replace(" / ", "\n"), released.replace(" / ", "\n"))
  changes = account.of_changes(before, after, []).changes
  expect changes.any(it => it.sentences[0].contains(heard))
  text_with(before, decided(changes, it => not it.sentences[0].contains(heard)))
    .replace("\n", " / ")
}

test "a clause's move, its number and its wording are each undone alone" {
  earlier = "1. Buyer pays $5 for each crate. / 2. Seller ships. / 3. Ohio law applies."
  released = "2. Seller ships. / 3. Ohio law applies. / 4. Buyer pays $6 for each crate."
  expect undoing(earlier, released, "has moved")
    == "4. Buyer pays $6 for each crate. / 2. Seller ships. / 3. Ohio law applies."
  expect undoing(earlier, released, "is now numbered")
    == "2. Seller ships. / 3. Ohio law applies. / 1. Buyer pays $6 for each crate."
  expect undoing(earlier, released, "becomes")
    == "2. Seller ships. / 3. Ohio law applies. / 4. Buyer pays $5 for each crate."
}

test "keeping every edit gives the released text, and keeping none the earlier" (seed: u64) {
  (earlier, released) = samples.pair(seed)
  changes = account.of_changes(earlier, released, []).changes
  expect text_with(earlier, decided(changes, _ => true)) == released
  expect text_with(earlier, decided(changes, _ => false)) == earlier
}

test "so it does between any two texts" (earlier: Text, released: Text) {
  changes = account.of_changes(earlier, released, []).changes
  expect text_with(earlier, decided(changes, _ => true)) == released
  expect text_with(earlier, decided(changes, _ => false)) == earlier
}

// Some of the edits between a drawn pair. With declarations, changes that touch are often heard
// apart.
fn drawn_decisions(seed: u64) -> (Text, List<Decision>) {
  (earlier, released) = samples.pair(seed)
  var rng = random.new(seed), decisions = List<Decision>()
  declared = disclosing.declarations_for(earlier, released)
  for made in account.all_edits(account.of_changes(earlier, released, declared).changes) {
    decisions.push(Decision { made, is_kept: rng.below(2) == 0 })
  }

  (earlier, decisions)
}

// The order that README.md gives for an answer's lines, as a sort: by how many lines that stayed
// put are above, then those that come back, those that arrive and the one that stayed, and then by
// position.
fn model_order(lines: [Text], decisions: [Decision]) -> List<Text> {
  var left = List<Size>(), came = List<Size>(), placed = List<((Int, Int, Int), Text)>()
  for it in decisions {
    if it.made is :remove(removal) { left.push(removal.line) }
    if it.made is :add(addition) { came.push(addition.to_line) }
    if it.made is :move(moved) {
      left.push(moved.line)
      came.push(moved.to_line)
    }
  }

  for line, text in lines {
    is_back = decisions.any(
      it => not it.is_kept
        and ((it.made is :remove(removal) and removal.line == line)
          or (it.made is :move(moved) and moved.line == line))
    )
    above = line - left.count(it => it < line)
    if is_back { placed.push(((above, 0, line), text)) }
    if not left.has(line) { placed.push(((above, 2, line), text)) }
  }

  for decision in decisions.filter(it => it.is_kept) {
    (to_line, text) = match decision.made {
      :add(it) => (it.to_line, it.text)
      :move(it) => (it.to_line, lines[it.line])
      else => continue
    }

    placed.push(((to_line - came.count(it => it < to_line), 1, to_line), text))
  }

  placed.sorted_by(it => it.0).map(it => it.1)
}

test "lines that come back go first in their gap, and those that arrive follow" (seed: u64) {
  (earlier, decisions) = drawn_decisions(seed)
  expect text_with(earlier, decisions)
    == model_order(reworded_lines(earlier, decisions), decisions).join("\n")
}

// Two changes that touch, and the line with only the first kept, and with only the second.
table Seam   | earlier: Str     | released: Str      | first: Str         | second: Str {
  new_word   | "Seller ships"   | "The Vendor ships" | "The Seller ships" | "Vendor ships"
  lost_word  | "(the Seller)"   | "(Vendor)"         | "(Seller)"         | "(the Vendor)"
  new_label  | "Seller ships"   | "1. Vendor ships"  | "1. Seller ships"  | "Vendor ships"
  lost_label | "  1. Seller is" | "  Vendor is"      | "  Seller is"      | "  1. Vendor is"
  last_word  | "Pay Seller."    | "Pay Vendor (UK)." | "Pay Vendor."      | "Pay Seller (UK)."
  symbol     | "Pay @Seller"    | "Pay to Vendor"    | "Pay to Seller"    | "Pay @Vendor"
}

test "a change that touches another is undone with the right spacing" {
  seam = each(Seam.all)
  renaming = replacing("Seller", "Vendor")
  rewrites = account.all_edits(account.of_changes(seam.earlier, seam.released, [renaming]).changes)
    .sorted_by(made => if made is :rewrite(it) { (it.at, it.to_at) } else { (0, 0) })
  expect rewrites.size == 2
  for (keeps_first, expected) in [(true, seam.first), (false, seam.second)] {
    decisions = [
      Decision { made: rewrites[0], is_kept: keeps_first },
      Decision { made: rewrites[1], is_kept: not keeps_first },
    ]

    expect text_with(seam.earlier, decisions) == expected
  }
}

test "undoing a change of spacing doesn't make a hyphen a minus sign" {
  expect undoing("Pay in 30-60 days.", "Pay in 45 - 60 days.", "spacing") == "Pay in 45 - 60 days."
}

// The earlier words that no kept rewrite replaces, and the released words that one brings.
fn model_words(line: Size, text: Str, decisions: [Decision]) -> List<Text> {
  own = decisions.filter_map(it => if it.made is :rewrite(rewrite) and rewrite.line == line {
    some((rewrite, it.is_kept))
  } else {
    none
  })

  revised = edits.rewritten(text, own.map(it => it.0)) else panic("they fit")
  kept = own.filter(it => it.1).map(it => it.0)
  var placed = List<((Int, Int), Text)>()
  for word in words.split(text) {
    if kept.any(it => it.at <= word.start < it.at + it.before.size) { continue }
    placed.push(((word.start, Int.max_value()), word.text))
  }

  for word in words.split(revised) {
    for it in kept.filter(it => it.to_at <= word.start < it.to_at + it.after.size) {
      placed.push(((it.at, word.start), word.text))
    }
  }

  placed.sorted_by(it => it.0).map(it => it.1)
}

test "each line has just the words that were kept or brought back" (seed: u64) {
  (earlier, decisions) = drawn_decisions(seed)
  lines = reworded_lines(earlier, decisions)
  for line, text in earlier.split('\n').list() {
    expect words.split(lines[line]).map(it => copy it.text) == model_words(line, text, decisions)
  }
}
