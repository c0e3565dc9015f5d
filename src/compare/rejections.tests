import random
import ./declarations { Declaration }
import ./helpers { replacing }
import ./samples

fn whole(change: Int) -> Rejection { Rejection { change } }

fn only_in(change: Int, clause: Str) -> Rejection { Rejection { change, clause: copy clause } }

// A slash stands for a line break.
fn answered(
  earlier: Str,
  released: Str,
  reject: [Rejection],
  declared: [Declaration] = [],
  reject_undeclared: Bool = false,
) -> Text {
  (before, after) = (earlier.replace(" / ", "\n"), released.replace(" / ", "\n"))
  listed = account.of_changes(before, after, declared).changes
  text_without(before, after, listed, reject, reject_undeclared).replace("\n", " / ")
}

test "a rewording is rejected in all the clauses that now have the name, and in no other" {
  earlier = "1. Buyer pays in 30 days. / 2. Seller cures in 30 days. / 3. Notice takes 30 days."
  released = "2. Buyer pays in 45 days. / 2. Seller cures in 45 days. / 3. Notice takes 45 days."
  expect answered(earlier, released, [only_in(1, "clause 2")])
    == "2. Buyer pays in 30 days. / 2. Seller cures in 30 days. / 3. Notice takes 45 days."
  expect answered(earlier, released, [only_in(1, "clause 2"), whole(1)])
    == released.replace("45", "30")
  expect answered(earlier, released, [whole(1), only_in(1, "clause 1")]) fails NoSuchChange {
    at: 1,
  }
}

test "a clause that moved, or is below a new one, goes by its new name" {
  earlier = "Buyer pays Seller at once. / Title passes. / Ohio law applies. / Seller ships by rail."
  released = "TERMS /  / Title passes. / Ohio law applies. / Vendor ships by rail. / Buyer pays Vendor at once."
  expect answered(earlier, released, [only_in(1, "paragraph 5")])
    == released.replace("pays Vendor", "pays Seller")
  expect answered(earlier, released, [only_in(1, "paragraph 4")])
    == released.replace("Vendor ships", "Seller ships")
}

test "only a rewording can be rejected by its clause" {
  released = each("2. Rent is due.", "1. Rent is  due.", "1. Rent is due. / 2. No pets.")
  expect answered("1. Rent is due.", released, [whole(1)]) == "1. Rent is due."
  expect answered("1. Rent is due.", released, [
    only_in(1, each("clause 1", "clause 2")),
  ]) fails NoSuchChange { at: 0 }
}

test "a number that isn't spoken can't be rejected" {
  expect answered("Rent is $5.", "Rent is $6.", [whole(each(-1, 0, 2))]) fails NoSuchChange {
    at: 0,
  }

  expect answered("", "Rent is $6.", [whole(1)]) fails NoSuchChange { at: 0 }
  expect answered("", "Rent is $6.", [], reject_undeclared: true) == "Rent is $6."
}

test "a change that's undeclared in one of its places is rejected in all of them" {
  declared: List<Declaration> = [
    replacing("pays in 30", "pays in 45"),
    replacing("Seller", "Vendor"),
  ]

  expect answered(
    "Buyer pays in 30 days. / Seller has to cure in 30 days.",
    "Buyer pays in 45 days. / Vendor has to cure in 45 days.",
    [],
    declared,
    reject_undeclared: true,
  ) == "Buyer pays in 30 days. / Vendor has to cure in 30 days."
}

test "rejecting every change, in any order and however often, gives the earlier text" (seed: u64) {
  (earlier, released) = samples.pair(seed)
  listed = account.of_changes(earlier, released, []).changes
  var rng = random.new(seed), all = List.filled_by(2 * listed.size, at => whole(at / 2 + 1))
  rng.shuffle(edit all)
  expect text_without(earlier, released, listed, [], false) == released
  expect earlier.is_empty() or text_without(earlier, released, listed, all, false) == earlier
}

// What can become of a part of a contract. # keeps its words apart from those of the others.
table Part | before: Str                   | after: Str {
  replaced | "a# b# old# c#"               | "a# b# new# c#"
  inserted | "a# b# c#"                    | "a# b# new# c#"
  deleted  | "a# b# old# c#"               | "a# b# c#"
  added    | "a# b#\nc# d#"                | "a# b#\nnew# x# y# z#\nc# d#"
  removed  | "a# b#\nold# x# y# z#\nc# d#" | "a# b#\nc# d#"
  moved    | "old#\na#\nb#"                | "a#\nb#\nold#"
}

type Parts = List<(Part, Bool)> where it.size <= 9

// This goes by what's heard, and not by the edits.
test "each part is as it was if its number was rejected, and otherwise as released" (parts: Parts) {
  var earlier = "Terms", released = "Terms", expected = "Terms"
  for at, (part, is_rejected) in parts {
    (before, after) =
      ("\n{part.before}\nEnd#".replace("#", "{at}"), "\n{part.after}\nEnd#".replace("#", "{at}"))
    earlier.add(before)
    released.add(after)
    expected.add(if is_rejected { before } else { after })
  }

  heard = account.of_changes(earlier, released, [])
  var reject = List<Rejection>()
  for at, (_, is_rejected) in parts {
    line = heard.script().first_where(it => it.contains("old{at}") or it.contains("new{at}"))
      else panic("it's heard")
    number = line.trim_prefix("Change ").cut('.').0.to_int() else panic("it has a number")
    if is_rejected { reject.push(whole(number)) }
  }

  expect text_without(earlier, released, heard.changes, reject, false) == expected
}

test "a name is warned of once, in the draft's order, unless a version already shared it" {
  draft = "3. C\n1. A\n1. A\n2. B\n2. B\n4. D\n4. D\n3. C\n1. A"
  expect warnings("2. B\n2. B", "4. D\n4. D", draft) == [
    "More than one clause is now called clause 3.",
    "More than one clause is now called clause 1.",
  ]
}
