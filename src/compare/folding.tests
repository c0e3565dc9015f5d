// Repeated changes, and when they're said to be made "everywhere".
import ./account { of_changes }
import ./changes { Change }
import ./helpers { Near, UnderHundred, heard, replacing }

const sale =
  "1. Seller ships the goods.\n2. The Seller's agent packs them.\n3. Buyer pays Seller on arrival."

test "a replacement that left nothing alone is heard once, as everywhere" {
  renamed = sale.replace("Seller", "Vendor")
  expect heard(sale, renamed) == ["“Seller” becomes “Vendor” everywhere, 3 times."]
  expect heard(sale, renamed.cut_last('\n').0)[0]
    == "“Seller” becomes “Vendor” everywhere, 2 times."
}

test "a replacement reaches a possessive, whichever apostrophe that has" {
  terms = sale.replace("'", each("'", "’", "\u{2bc}"))
  declared = [replacing("Seller", "Vendor", everywhere: true)]
  expect of_changes(terms, terms.replace("Seller", "Vendor"), declared).script()[..2]
    == ["1 change, none undeclared.", "Change 1. “Seller” becomes “Vendor” everywhere, 3 times."]
}

test "an edit beside a repeated replacement is heard apart from it" {
  expect heard(sale, sale.replace("Seller ships", "Seller never ships").replace("Seller", "Vendor"))
    == [
      "Negation. In clause 1, “never” is added. It now reads “1. Vendor never ships the goods.”",
      "“Seller” becomes “Vendor” everywhere, 3 times.",
    ]
}

test "an occurrence that's left, added or changed otherwise stops it from being everywhere" {
  twice = "“Seller” becomes “Vendor” 2 times, in clause 1 and clause 2."
  renamed = sale.replace("Seller", "Vendor")
  expect heard(sale, renamed.replace("pays Vendor", "pays Seller"))
    == ["{twice} The old wording still appears in clause 3."]
  expect heard(sale, renamed.replace("pays Vendor", "pays Agent"))[0]
    == "{twice} The earlier version also had it in clause 3, where it is changed in another way."

  disguised = each("Seller", "SELLER", "Sellers", "Seller’s", "ex-seller", "Sel\u{200b}ler")
  extra = "\n4. Tax falls on {disguised} alone."
  expect heard(each(sale, sale + extra), renamed + extra)[0].ends_with("still appears in clause 4.")
}

// The changes when `before` becomes `after` in clauses 1 and 2, and clause 3 keeps `left`.
fn changes_leaving(before: Str, after: Str, left: Str) -> List<Change> {
  of_changes(
    "1. The {before} is named.\n2. Each {before} is listed.\n3. All {left} count.",
    "1. The {after} is named.\n2. Each {after} is listed.\n3. All {left} count.",
    [],
  ).changes
}

test "a plural or a singular that's left stops it from being everywhere" {
  (before, after, left) = each(
    ("Company", "Vendor", "Companies"),
    ("Loss", "Claim", "Losses"),
    ("Tax", "Levy", "TAXES"),
    ("Parties", "Members", "Party"),
    ("PO", "Order", "POs"),
    ("Companies", "Vendors", "Companys"),
    ("Cargoes", "Loads", "Cargos"),
    ("Related Party", "Outside Firm", "related parties"),
    ("Losses Payable", "Sums Due", "Loss Payable"),
  )
  found = changes_leaving(before, after, left)
  expect found.size == 1 and not found[0].is_everywhere
  expect found[0].sentences == [
    "“{before}” becomes “{after}” 2 times, in clause 1 and clause 2.",
    "The old wording still appears in clause 3.",
  ]
}

test "the old wording stops it with another hyphen, and so does the same sum with its cents" {
  (before, after, left) =
    each(("Sub-Contractor", "Vendor", "Sub\u{2011}Contractor"), ("$500", "$600", "$500.00"))
  expect changes_leaving(before, after, left)[0].sentences
    .has("The old wording still appears in clause 3.")
}

test "no wording is replaced everywhere while it's there in another typography" (
  thousands: UnderHundred,
) {
  families: List<List<Text>> = [
    "- \u{2010} \u{2011} ‒ – — − －".words().map(dash => "Sub{dash}Lease"),
    "' ’ ‘".words().map(apostrophe => "Owner{apostrophe}s Risk"),
    [`Net "Base" Rent`, "Net “Base” Rent"],
    ",500 500 ,500.00 500.0".words().map(rest => "{thousands}{rest}"),
    ["0.{thousands}", ".{thousands}", "0.{thousands}0", "-0.{thousands}"],
  ]
  for spellings in families {
    for before in spellings {
      for left in spellings {
        expect changes_leaving(before, "Fee", left)[0].sentences
          .has("The old wording still appears in clause 3.")
      }
    }
  }

  number = "{thousands}7"  // The clauses have the numbers 1 to 3.
  for other in ["{number}0", "{number}.5", ".{number}", "{number},000"] {
    expect changes_leaving(number, "Fee", other)[0].is_everywhere
  }
}

const marks = ". , ; : ! ? - – — − / ( ) [ ] ' ’ ‘ \u{2bc} \" “ ” « … _ * · ® ，"

data Mark { which: u8, is_spaced: Bool }
type Marks = List<Mark> where it.size <= 2
type Punctuation = (Marks, Marks, Marks)

// The first words of one name, with some marks after each.
fn punctuated_name(count: Int, punctuation: Punctuation) -> Text {
  choices = marks.words().list()
  var name = ""
  for at, following in [punctuation.0, punctuation.1, punctuation.2][..count] {
    name.add(["Acme", "Box", "Ltd"][at])
    if following.is_empty() { name.push(' ') }
    for mark in following {
      name.add("{choices[mark.which % choices.size]}{if mark.is_spaced { " " } else { "" }}")
    }
  }

  name
}

fn naming(twice: Str, once: Str) -> Text {
  """
    1. From now on {twice} ships all the goods by rail to the main dock
    2. At all times {twice} insures each load against loss by fire or flood
    3. On arrival {once} pays the whole price in cash and without delay
    """
}

test "no words are replaced everywhere while they're left, however either is punctuated" (
  count: Near,
  replaced: Punctuation,
  left: Punctuation,
) {
  (before, other) = (punctuated_name(count, replaced), punctuated_name(count, left))
  (earlier, released) = (naming(before, other), naming("Vendor", other))
  kept = of_changes(earlier, released, []).changes[0]
  expect kept.sentences[0]
    == "“{before.trim()}” becomes “Vendor” 2 times, in clause 1 and clause 2."
  expect not kept.is_everywhere
    and kept.sentences.last() == "The old wording still appears in clause 3."

  without = naming("Vendor", "Buyer")
  expect not of_changes(earlier, without, []).changes.any(it => it.is_everywhere)
  expect of_changes(naming(before, "Buyer"), without, []).changes[0].is_everywhere
}

test "a point in a number, a sign that's spoken, and a line's end aren't just punctuation" {
  (before, left) = each(
    ("1.5", "15"),
    ("15", "1.5"),
    ("Lot 15", "Lot 1.5"),
    ("$500", "500"),
    ("50%", "50"),
    ("Box & Crate", "Box, Crate"),
    ("Net Price", "Net.\nPrice"),
  )
  expect changes_leaving(before, "Fee", left)[0].is_everywhere
}

test "when only punctuation is changed, a place that has the new wording doesn't stop it" {
  expect changes_leaving("(Seller)", "Seller", "Seller")[0].is_everywhere
  expect not changes_leaving("(Seller)", "Seller", "(Seller)")[0].is_everywhere
  expect not changes_leaving("Net Price", "net price", "Net-Price")[0].is_everywhere
}

test "an occurrence that's left is counted once, whatever it begins with" {
  (count, ending) =
    each((10, "appears in clause 3."), (11, "more than 10 times, first in clause 3."))
  left = "“Net” Price, ".repeat(count - 1) + "net-price"
  expect changes_leaving("“Net” Price", "Fee", left)[0].sentences.any(it => it.ends_with(ending))
}

test "a word that merely begins alike, or an irregular plural, doesn't stop it" {
  (before, left) = each(
    ("Tax", "Taxpayers"),
    ("Rate", "Rat"),
    ("Plans", "Planes"),
    ("Appendix", "Appendices"),
    ("Moneys", "Monies"),
  )
  expect changes_leaving(before, "Levy", left).flat_map(change => change.sentences)
    == ["“{before}” becomes “Levy” everywhere, 2 times."]
}

// Stems of these letters are often short, or look like plurals already.
type Letter = b | e | i | s | x | y
type Stem = List<Letter> where 1 <= it.size <= 5

test "no word is replaced everywhere while its other number is in the contract" (
  letters: Stem,
  is_singular_left: Bool,
  is_shouted: Bool,
) {
  stem = letters.map(letter => letter.name).join("")
  for (one, many) in [("", "s"), ("", "es"), ("y", "ies")] {
    (gone, kept) = if is_singular_left { (many, one) } else { (one, many) }
    for (start, end) in [("", ""), ("Net ", ""), ("", " Due")] {
      (before, other) = ("{start}{stem}{gone}{end}", "{start}{stem}{kept}{end}")
      left = "3. All {if is_shouted { other.upper_ascii() } else { other }} count."
      found = of_changes(
        "1. The {before} pays.\n2. Each {before} signs.\n{left}",
        "1. The Fund pays.\n2. Each Fund signs.\n{left}",
        [],
      ).changes
      expect found.size == 1 and not found[0].is_everywhere
      expect found[0].sentences.has("The old wording still appears in clause 3.")
    }
  }
}

test "a repeated change to a date is read in each of its contexts, with the undeclared one named" {
  terms = "1. Pay in 30 days.\n2. Give 30 days of notice.\n3. The fee is $30."
  expect of_changes(terms, terms.replace("30 days", "45 days"), [
    replacing("in 30", "in 45"),
  ]).changes[0].sentences
    == [
      "“30” becomes “45” 2 times, in clause 1 and clause 2.",
      "The old wording still appears in clause 3.",
      "It was declared, except 1 time in clause 2.",
      "Clause 1 now reads “1. Pay in 45 days.”",
      "Clause 2 now reads “2. Give 45 days of notice.”",
    ]
}

test "a date that's replaced everywhere is read in context, unless it's in over three places" {
  three = "1. Pay in 30 days.\n2. Cure in 30 days.\n3. Ship in 30 days."
  four = "{three}\n4. Sign in 30 days."
  declared = [replacing("30", "45", everywhere: true)]
  expect of_changes(three, three.replace("30", "45"), declared).script() == [
    "1 change, none undeclared.",
    "Change 1. Date. “30” becomes “45” everywhere, 3 times. Clause 1 now reads “1. Pay in 45 days.” Clause 2 now reads “2. Cure in 45 days.” Clause 3 now reads “3. Ship in 45 days.”",
    "End of changes.",
  ]

  expect of_changes(four, four.replace("30", "45"), declared).script() == [
    "1 change, none undeclared.",
    "Change 1. Date. “30” becomes “45” everywhere, 4 times.",
    "End of changes.",
  ]
}

test "old wording that's left in many places is counted and not listed" {
  rest = "\nSeller signs.".repeat(11)
  expect heard(sale + rest, sale.replace("Seller", "Vendor") + rest)[0]
    .ends_with("still appears more than 10 times, first in paragraph 2 of clause 3.")
}

test "a phrase that's left across a line break stops it, whatever was declared" {
  rest = "\nTax falls on the Net\nPrice alone."
  terms = "1. The Net Price is due.\n2. Each Net Price is fixed."
  renaming = replacing("Net Price", "Fee", everywhere: true)
  found = of_changes(terms + rest, terms.replace("Net Price", "Fee") + rest, [renaming]).changes
  expect found.size == 1 and not found[0].is_everywhere
  expect found[0].sentences[1] == "The old wording still appears in paragraph 2 of clause 2."
}

fn priced_lots(count: Int) -> Text {
  List.filled_by(count, at => "{at + 1}. The Net Price of lot {at + 1} is fixed.").join("\n")
}

test "a phrase that's replaced throughout a long contract is heard as everywhere" {
  terms = priced_lots(1_200)
  declared = replacing("Net Price", "Total Fee", everywhere: true)
  expect of_changes(terms, terms.replace("Net Price", "Total Fee"), [declared]).script()[1]
    == "Change 1. “Net Price” becomes “Total Fee” everywhere, 1200 times."
}

// "Net" and "Price" each occur 20,000 times in the two versions, and the repeated changes have
// 10,000 old words. That makes 200 million. A change that isn't repeated doesn't count.
test "everywhere is said right up to the limit on the search" {
  (extra, is_said) = each((0, true), (1, false))
  long = ",".repeat(9_998 + extra)
  rest = "\n{"Net or Price ".repeat(9_999)}"
  earlier = "Buyer pays Net Price now\nSeller gets Net Price late\nRent is {long} due\nTax is {long} owed\nBy rail"
  released = earlier.replace("Net Price", "Fee").replace(long, "").replace("rail", "air")
  change = of_changes(earlier + rest, released + rest, []).changes[0]
  expect change.is_everywhere == is_said
  expect change.sentences.any(it => it.starts_with("There was too much to search")) != is_said
}

type Fate = replaced | left | shouted | changed_otherwise

// The model knows what was done to each occurrence, and so what has to be said.
test "everywhere is said just when every occurrence was replaced" (fates: List<Fate>) {
  var earlier = "", released = ""
  for at, fate in fates {
    word = match fate {
      :replaced => "Vendor"
      :left => "Seller"
      :shouted => "SELLER"
      :changed_otherwise => "Agent{at}"
    }

    earlier.add("Lot{at} is what Seller will ship by route{at}.\n")
    released.add("Lot{at} is what {word} will ship by route{at}.\n")
  }

  said = heard(earlier, released).any(line => line.contains("“Vendor” everywhere"))
  expect said == (fates.size > 1 and fates.all(fate => fate is :replaced))
  for change in of_changes(earlier, released, []).changes {
    expect change.is_everywhere == change.sentences.join(" ").contains("everywhere")
  }
}
