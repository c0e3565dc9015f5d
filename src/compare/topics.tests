import ./account { of_changes }
import ./declarations { Declaration }
import ./helpers { Far, Near, adding, headlines, heard, lease, removing, replacing }

// The topics when the first `before` in the clause becomes `after`.
fn topics_of(clause: Str, before: Str, after: Str) -> List<Topic> {
  revised = clause.replace_first(before, after)
  start = words.split(clause.cut_text(before).0).size
  (old_words, new_words) = (words.split(clause), words.split(revised))
  (old_listed, new_listed) = (listed_references(old_words), listed_references(new_words))
  of_change(
    Passage {
      clause: old_words,
      listed_references: old_listed,
      start,
      end: start + words.split(before).size,
    },
    Passage {
      clause: new_words,
      listed_references: new_listed,
      start,
      end: start + words.split(after).size,
    },
    not opposites(words.split(before), words.split(after)).is_empty(),
  )
}

test "amounts are recognized in figures, words and units" {
  expect topics_of("a fee of $2,000 monthly", "2,000", "2,500") == [:amount]
  expect topics_of("a fee of $2000", "2000", "2027") == [:amount]
  expect topics_of("a fee of $2,000", "$", "€") == [:amount]
  expect topics_of("up to five million", "million", "billion") == [:amount]
  expect topics_of("a share of ½", "½", "¼") == [:amount]
}

test "dates and lengths of time are recognized" {
  expect topics_of("by March 3, 2027", "March", "May") == [:date]
  expect topics_of("by March 3, 2027", "3", "4") == [:date]
  expect topics_of("by 2027-01-08", each("2027", "01", "08"), "12") == [:date]
  expect topics_of("within forty-five (45) business days", each("forty", "45"), "ten") == [:date]
  expect topics_of("within ten business days", "business", "calendar") == [:date]
}

test "negations are recognized, even with an invisible character inside" {
  expect topics_of("is fully liable", "fully", each("not", "NOT", "n\u{200b}ot")) == [:negation]
  expect topics_of("Buyer can assign", "can", each("can’t", "cannot")) == [:negation]
  expect topics_of("liability is limited", "limited", "unlimited") == [:negation]
  expect topics_of("an irrevocable license", "irrevocable", "revocable") == [:negation]
}

test "an ordinal, a currency's country and the time of day have their topics" {
  expect topics_of("on the fourteenth day", "fourteenth", "sixteenth") == [:date]
  expect topics_of("pay 500 US dollars", "US", "Canadian") == [:amount]
  expect topics_of("by 9 a.m. sharp", "a", "p") == [:date]
  expect topics_of("the price includes tax", "includes", "excludes") == [:negation]
}

test "other wording has no topic" {
  expect topics_of("Buyer shall pay", "shall", "may") == []
  expect topics_of("under Section 4", "4", "5") == []
}

test "a number with a measure of its own is no reference, even where a list could go on" {
  amount = each(
    "5 million shares",
    "5 per cent",
    "5 (five) percent",
    "5-10%",
    "5 1/2 percent",
    "5 U.S. dollars",
    "5 € 30 days later",
  )
  expect topics_of("Sections 2, {amount}", "5", "6") == [:amount]
  expect topics_of("Sections 2 and {each("twenty-five percent", "twenty ($20)")}", "twenty", "ten")
    == [:amount]
  expect topics_of("Sections 2 and USD500", "USD500", "USD600") == [:amount]
  expect topics_of("send the Schedules twice", "twice", "once") == [:amount]
}

test "a date or a length of time is no reference" {
  date = each("15 days", "15-day", "15 (fifteen) calendar days", "15 May", "15/1/2027")
  expect topics_of("{each("Sections", "Schedules", "Sections 2 and")} {date}", "15", "16")
    == [:date]
}

test "a range is no reference, whichever dash it has" {
  dash = each("-", "\u{2010}", "\u{2011}", "‒", "–", "−")
  expect topics_of("Send the {each("Schedule", "Schedules")} 30{dash}60 days early", "30", "10")
    == [:date]
  expect topics_of("Under this Section 5{dash}10% is kept", "5", "6") == [:amount]
}

test "a reference doesn't take its measure from what follows it" {
  sequel = each("$500", "30 days", "ten days", "(30 days)", "immediately", "twice", ". Days")
  expect topics_of("Schedules 2 and 7 {sequel}", "7", "8") == []
  expect topics_of("Articles One and Two", "Two", "Six") == []
  expect topics_of("Sections 2001 and 2002", "2002", "2003") == []
}

type Cited = section | clause | article | paragraph | schedule | exhibit
type Figure = Int where 1 <= it < 1_900  // From there on, it could be a year.

table Measure | text: Str              | topic: Topic {
  sign        | "$#"                   | :amount
  sign_after  | "# €"                  | :amount
  code        | "# USD"                | :amount
  currency    | "# US dollars"         | :amount
  percent     | "#%"                   | :amount
  per_cent    | "# per cent"           | :amount
  scale       | "# million shares"     | :amount
  days        | "# days"               | :date
  hyphenated  | "#-month"              | :date
  defined     | "# Business Days"      | :date
  spelled     | "# (thirty) full days" | :date
  month       | "# March"              | :date
}

test "a number with a measure has its topic after a singular or a plural, and no other does" (
  cited: Cited,
  figure: Figure,
  measure: Measure,
) {
  (before, after) = ("{figure}", "{figure}.5")
  name = cited.name
  for word in [copy name, name.upper_ascii(), "{name}s", "§"] {
    measured = "Send the {word} {measure.text.replace("#", before)} early"
    expect topics_of(measured, before, after) == [measure.topic]
    expect topics_of("Send the {word} {before} early", before, after) == []
    expect topics_of("Under {word} {before}, {measure.text.replace("#", "7")}", before, after) == []
  }
}

test "the number in a clause's heading takes no measure from its title" {
  start = each("Paragraph 5", "§ 5", "Section 5 -")
  expect topics_of("{start} Hours of Work", "5", "6") == []
  expect topics_of("Article 5 (Hours of Work)", "5", "6") == []
}

test "a sentence that begins with a singular can still have a measure" {
  expect topics_of("Schedule 30 Business Days ahead", "30", "10") == [:date]
  expect topics_of("Section 5% is withheld", "5", "9") == [:amount]
}

test "a length of time that's written another way is heard as it is after any word" {
  length = each("30days", "30\u{2011}day", "30\u{2010}day", "30 clear days", "30 banking days")
  found = topics_of("Send the {each("Schedule", "Schedules")} {length} early", "30", "10")
  expect found != [] and found == topics_of("Send the goods {length} early", "30", "10")
}

// The rest are about the topics of the changes in a whole account.

test "a lost decimal point or minus sign is an amount, even if only a space moved" {
  (before, after) =
    each((" $.50", " $50"), (" -2%", " 2%"), (" –2%", " 2%"), (" .5%", ". 5%"), (" - 2%", " -2%"))
  expect of_changes("Margin{before} a year", "Margin{after} a year", [])
    .script()[1]
    .starts_with("Change 1. Undeclared. Amount.")
}

// No two of these have the same value. # and @ stand for digits.
const punctuated: List<Text> = [
  " #", " .#", " -#", " −.#", " $#", " $.#", " -$#", " ($.#)", " <#", " >#", " #/@", " #:@", " #-@",
  " #.@",
]

test "any punctuation that changes a number's value is an undeclared amount" (a: Near, b: Far) {
  for before in punctuated {
    for after in punctuated + [". #", " - #", " - $#"] {
      if after.ends_with(before) { continue }
      texts = [before, after].map(form => "Fee{form} each".replace("#", "{a}").replace("@", "{b}"))
      first = of_changes(texts[0], texts[1], []).changes[0]
      expect first.is_undeclared and first.topics == [:amount]
    }
  }
}

// Any of a row's `choices` can stand at its #, and each means something else.
table Family | frame: Str          | topic: Topic | choices: Str {
  teens      | "on the # day"      | :date        | "eleventh twelfth thirteenth fourteenth fifteenth"
  late_teens | "on the # day"      | :date        | "sixteenth seventeenth eighteenth nineteenth"
  tens       | "on the # day"      | :date        | "fortieth fiftieth sixtieth seventieth eightieth ninetieth"
  fractions  | "two # of it"       | :amount      | "halves thirds quarters fifths tenths hundredths"
  scales     | "in # of units"     | :amount      | "dozens hundreds thousands millions"
  currencies | "pay 500 # now"     | :amount      | "pesos rupees francs yuan kronor INR MXN"
  countries  | "pay 500 # dollars" | :amount      | "US U.S. Canadian Australian Singapore"
  signs      | "pay #$500"         | :amount      | "US HK C A"
  days       | "in 30 # days"      | :date        | "business calendar banking trading clear"
  times      | "by 9 # sharp"      | :date        | "a.m. p.m. AM PM"
  rates      | "5% per #"          | :date        | "annum diem month fortnight"
  intervals  | "paid # in cash"    | :date        | "annually semi-annually semiannually biweekly bimonthly"
  scope      | "the price # tax"   | :negation    | "includes excludes"
  coverage   | "it is # of tax"    | :negation    | "inclusive exclusive"
  fitness    | "it is # for use"   | :negation    | "fit unfit"
  ability    | "Buyer # assign"    | :negation    | "can can't can’t canʼt can‘t"
}

test "a change within a family of words has that family's topic" {
  family = each(Family.all)
  texts = family.choices.words().map(choice => family.frame.replace("#", choice))
  for earlier in texts {
    for released in texts {
      if earlier == released { continue }
      expect (released, of_changes(earlier, released, []).changes[0].topics)
        == (released, [family.topic])
    }
  }
}

test "a changed unit is an amount, and the same word elsewhere isn't" {
  terms = """
    1. Seller ships by rail.
    2. Seller delivers 500 tons.
    3. The price is $40 per ton.
    4. The store has 900 square feet.
    5. Seller sweeps the yard.
    """
  var released = copy terms, declared = List<Declaration>()
  for (before, after) in [
    ("rail", "air"),
    ("tons", "kilograms"),
    ("ton", "kilogram"),
    ("feet", "meters"),
    ("yard", "dock"),
  ] {
    released = released.replace(before, after)
    declared.push(replacing(before, after))
  }

  expect headlines(terms, released, declared) == [
    "5 changes, none undeclared.",
    "Change 1. Amount. In clause 2, “tons” becomes “kilograms”.",
    "Change 2. Amount. In clause 3, “ton” becomes “kilogram”.",
    "Change 3. Amount. In clause 4, “feet” becomes “meters”.",
    "Change 4. In clause 1, “rail” becomes “air”.",
    "Change 5. In clause 5, “yard” becomes “dock”.",
    "End of changes.",
  ]
}

// Every unit that README.md lists.
fn measuring_units() -> List<Text> {
  names = """
    microgram milligram gram gramme kilogram kilogramme kilo tonne ton ounce hundredweight carat
    millimeter centimeter meter kilometer millimetre centimetre metre kilometre yard mile acre hectare
    milliliter centiliter liter hectoliter kiloliter millilitre centilitre litre hectolitre kilolitre
    pint quart gallon barrel bushel lb kg yd gal bbl
    """
  others = "inch inches foot feet μg mcg mg g t mt oz cwt mm cm m km ft mi sqft sqm ac ha ml cl l hl cc pt qt bu"
  names.words().list().flat_map(name => [copy name, "{name}s"]) + others.words().map(it => copy it)
}

// What comes before a unit, and whether that makes it a measure.
table Lead    | text: Str                  | measures: Bool {
  figure      | "Ship 500 "                | true
  decimal     | "Ship 1,000.5 "            | true
  in_words    | "Ship five hundred "       | true
  both_ways   | "Ship five (5) "           | true
  hyphenated  | "Ship a 500-"              | true
  line_start  | "500 "                     | true
  per         | "Pay $40 per "             | true
  shouted_per | "PAY $40 PER "             | true
  slash       | "Pay $40/"                 | true
  after_list  | "Under Sections 2, 3, 50 " | true
  article     | "Sweep the "               | false
  label       | "5. "                      | false
  sentence    | "Sweep lot 5. "            | false
  apart       | "Sweep 5 of the "          | false
}

type Modifier = square | cubic | metric | sq | cu

test "any change to a unit is an amount just when it follows a number or per" (
  lead: Lead,
  modifiers: (Modifier?, Modifier?),
  is_shouted: Bool,
) {
  (old_start, new_start) =
    (modifiers.0.map(it => "{it.name} "), modifiers.1.map(it => "{it.name} "))
  expected: List<Topic> = if lead.measures { [:amount] } else { [] }
  for unit in measuring_units() {
    written = if is_shouted { unit.upper_ascii() } else { copy unit }
    before = "{old_start else ""}{written}"
    for after in ["{new_start else ""}{written}", "{old_start else ""}boxes"] {
      (one, other) = ("{lead.text}{before} of it", "{lead.text}{after} of it")
      for (earlier, released) in [(one, other), (other, one)] {
        for change in of_changes(earlier, released, []).changes {
          expect (earlier, released, change.topics) == (earlier, released, expected)
        }
      }
    }
  }
}

// The topics of the first change, when `before` becomes `after` in clause 3.
fn topics_in(line: Str, before: Str, after: Str) -> List<Topic> {
  terms = "3.1 Terms\n{line}"
  of_changes(terms, terms.replace(before, after), []).changes[0].topics
}

test topics_in {
  "Let 900 sq. ft. of it", "ft", "m"             => [:amount]
  "Let a 900-square-foot store", "foot", "meter" => [:amount]
  "Ship 12 fluid ounces", "fluid ", ""           => [:amount]
  "Ship 500 square tiles", "square", "round"     => []
  "Ship 5 in all", "in", "of"                    => []
  "3.2 Yard Rules", "Yard", "Dock"               => []
  "(1) Yard means the lot", "Yard", "Dock"       => []
  "See Exhibit 2 Meter Plan", "Meter", "Pipe"    => []
  "3.2 Acres are sold", "Acres", "Hectares"      => [:amount]
  "Schedule 500 tons", "tons", "kilograms"       => [:amount]
  "Schedule 500 tons", "500", "600"              => []
  "Sections 2, 4, 500 tons", "500", "600"        => []
}

test "a negation isn't lost by declaring it as a removal and an addition" {
  declared = [removing("limited"), adding("unlimited")]
  found = of_changes("Liability is limited.", "Liability is unlimited.", declared).changes
  expect found.map(it => it.topics) == [[:negation], [:negation]]
}

type Prefix = un | non | dis | ir
type Slot = Int where 0 <= it <= 6

test "a word that gains or loses a negating prefix is a negation, wherever it goes and however it's declared" (
  prefix: Prefix,
  is_gained: Bool,
  slots: (Slot, Slot),
  is_declared_apart: Bool,
) {
  (plain, negated) = (copy "bound", "{prefix.name}bound")
  (before, after) = if is_gained { (plain, negated) } else { (negated, plain) }
  var earlier = "Seller is in all cases hereby".words().list(), released = copy earlier
  earlier.insert(slots.0, before)
  released.insert(slots.1, after)
  apart = [removing(before), adding(after)]
  found =
    of_changes(earlier.join(" "), released.join(" "), apart[..2 * Int(is_declared_apart)]).changes
  expect not found.is_empty() and found.all(it => it.topics == [:negation])
}

test "a number in a list of sections is no amount, but the one after the list is" {
  terms = "9. Sections 2, 5 and 7 survive.\n10. Under Sections 2 and 3, 500 units are due."
  expect of_changes(terms, terms.replace("7", "8").replace("500", "600"), []).script() == [
    "2 changes, 2 undeclared.",
    "Change 1. Undeclared. Amount. In clause 10, “500” becomes “600”. It now reads “2 and 3, 600 units are due.”",
    "Change 2. Undeclared. In clause 9, “7” becomes “8”. It now reads “2, 5 and 8 survive.”",
    "End of changes.",
  ]

  expect heard(lease, "{lease}\n5. Clauses 1 and 3 survive.")
    == ["Clause 5 is new. It reads “5. Clauses 1 and 3 survive.”"]
}

type Heading = sections | clauses | articles | paragraphs | schedules | exhibits
type SectionNumber = Int where 1 <= it <= 2_100
type SectionNumbers = List<SectionNumber> where 1 <= it.size <= 12

table LastJoint | text: Str {
  comma         | ","
  by_and        | " and"
  by_comma_and  | ", and"
  by_or         | " OR"
  by_to         | " to"
  by_through    | " through"
}

test "no number in a list of references has a topic, and a real one right after it does" (
  heading: Heading,
  is_shouted: Bool,
  cited: SectionNumbers,
  joint: LastJoint,
) {
  start = "1. Under {if is_shouted { heading.name.upper_ascii() } else { copy heading.name }}"
  numbers = cited.map(number => "{number}")
  citing = "{start} {joined(numbers, joint)}"
  for at in 0..numbers.size {
    revised = List.filled_by(numbers.size, i => numbers[i] + if i == at { ".1" } else { "" })
    found = of_changes("{citing} it ends.", "{start} {joined(revised, joint)} it ends.", []).changes
    expect found.size == 1 and found[0].is_undeclared and found[0].topics == []
  }

  var sequels: List<(Text, Topic)> = [
    (", $#", :amount),
    (", #%", :amount),
    (" and # dollars", :amount),
    (" # units", :amount),
    (", # business days", :date),
    (" or # March", :date),
  ]
  if numbers.size > 1 and joint is not :comma {
    sequels.append([(", # units", :amount), (" and # units", :amount)])
  }

  for (sequel, topic) in sequels {
    terms = "{citing}{sequel} will do."
    found = of_changes(terms.replace("#", "20"), terms.replace("#", "25"), []).changes
    expect found.size == 1 and found[0].topics == [topic]
  }
}

fn joined(numbers: [Text], joint: LastJoint) -> Text {
  last = numbers.size - 1
  if last == 0 { numbers[0] } else { "{numbers[..last].join(", ")}{joint.text} {numbers[last]}" }
}

test "a deadline after a singular such as Schedule is a date, and is heard first" {
  terms = "1. Goods are red.\n2. Seller shall send the Schedule 30 days before delivery."
  script = of_changes(terms, terms.replace("red", "blue").replace("30", "10"), []).script()
  expect script[1].starts_with("Change 1. Undeclared. Date. In clause 2,")
  expect script[2].starts_with("Change 2. Undeclared. In clause 1,")
}

test "a percent after a singular is an amount, and a bare number is a reference" {
  terms = "1. Schedule 30 applies.\n2. Under this Section 5% is withheld."
  script = of_changes(terms, terms.replace("30", "10").replace("5", "9"), []).script()
  expect script[1].starts_with("Change 1. Undeclared. Amount. In clause 2,")
  expect script[2].starts_with("Change 2. Undeclared. In clause 1,")
}

test "a clause's own number takes no measure from its heading" {
  found = of_changes("Section 5 Hours of Work", "Section 6 Hours of Work", []).changes
  expect found.size == 1 and found[0].kind is :renumbered
  expect found[0].is_undeclared and found[0].topics == []
}
