// When a replacement is said to be made "everywhere".
import server/scenarios
import ./steps { after_two_releases, heard, replacing }

// Clauses 1 and 2 have `after` for `before`, declared with `everywhere`. Clause 3 keeps `left`.
fn after_renaming(before: Str, after: Str, left: Str, scene: fn(List<Text>)) {
  after_two_releases(
    "1. {before} ships. / 2. {before} insures. / 3. {left} pays.",
    "1. {after} ships. / 2. {after} insures. / 3. {left} pays.",
    [replacing(before, after, everywhere: true)],
    (_, bo, sale) => scene(heard(bo, sale)),
  )
}

test "a name that's left with other punctuation stops it from being everywhere" with scenarios {
  (before, after, left) = each(
    ("Acme Inc.", "Beta LLC", "Acme Inc"),
    ("Acme Inc.", "Beta LLC", "Acme, Inc."),
    ("Third Party", "Outside Firm", "Third-Party"),
    ("Seller", "Vendor", "Seller\u{2bc}s agent"),
  )
  remark = if before.ends_with(".") { " That drops a period." } else { "" }
  after_renaming(before, after, left, script => {
    expect script[1] == "1 change, none undeclared."
    expect script[2].contains(
      "“{before}” becomes “{after}” 2 times, in clause 1 and clause 2.{remark} The old wording still appears in clause 3."
    )
  })
}

test "a name with punctuation is replaced everywhere if it isn't left" with scenarios {
  after_renaming("Acme Inc.", "Beta LLC", "Buyer", script => {
    expect script[2]
      == "Change 1. “Acme Inc.” becomes “Beta LLC” everywhere, 2 times. That drops a period."
  })
}

test "punctuation that makes other words, as in L.L.C., doesn't stop it" with scenarios {
  after_renaming("Acme LLC", "Beta Inc", "Acme L.L.C.", script => {
    expect script[1..] == [
      "1 change, none undeclared.",
      "Change 1. “Acme LLC” becomes “Beta Inc” everywhere, 2 times.",
      "End of changes.",
    ]
  })
}
