// Like clauses, which differ only in their figures, are heard with their own old and new figure.
import ./account { all_edits, of_changes }
import ./helpers { adding, headlines, removing }

test "milestones that differ only in their figures stay in their places" {
  (before, after) = ("(a) Pay $100.\n(b) Pay $200.", "(a) Pay $200.\n(b) Pay $300.")
  expect headlines(before, after, [])[1..3] == [
    "Change 1. Undeclared. Amount. In clause (a), “100” becomes “200”.",
    "Change 2. Undeclared. Amount. In clause (b), “200” becomes “300”.",
  ]
}

test "so do deadlines that are only spelled out" {
  (before, after) =
    ("Pay in thirty days.\nPay in forty-five days.", "Pay in forty-five days.\nPay in sixty days.")
  expect headlines(before, after, [])[1..3] == [
    "Change 1. Undeclared. Date. In paragraph 1, “thirty” becomes “forty-five”. That adds a hyphen.",
    "Change 2. Undeclared. Date. In paragraph 2, “forty-five” becomes “sixty”. That drops a hyphen.",
  ]
}

test "like clauses aren't given new figures if the sender says that one went and one came" {
  declared = [removing("Pay $100."), adding("Pay $300.")]
  expect headlines("Pay $100.\nPay $200.", "Pay $200.\nPay $300.", declared)[0]
    == "2 changes, none undeclared."
}

// @ stands for a word of the clause's own, # for its figure, and ~ for the figure in words.
table Template  | text: Str {
  bare          | "$#"
  rent          | "Rent is $# a month."
  labeled       | "(a) Interest is #%."
  counted       | "Deliver # units."
  under_heading | "Part @\nNotice takes # days."
  by_year       | "In the @ year, rent is $#."
  spelled_out   | "In the @ year, notice takes ~ (#) business days."
}

type Rung = Int where 1 <= it <= 2
type Rungs = List<Rung> where it.size <= 6
type Rise = Int where -2 <= it <= 2 and it != 0

fn filled_in(template: Template, figures: [Int]) -> Text {
  ordinals = "first second third fourth fifth sixth".words().list()
  numbers = "zero one two three four five six seven eight nine".words().list()
  List
    .filled_by(figures.size, at => {
      in_words = "{numbers[figures[at] / 10]} hundred {numbers[figures[at] % 10]}"
      template.text.replace("@", ordinals[at]).replace("#", "{figures[at]}").replace("~", in_words)
    })
    .join("\n")
}

test "like clauses that each get a new figure are heard with their own, whatever their neighbors had" (
  template: Template,
  rungs: Rungs,
  rise: Rise,
  has_new_clause: Bool,
) {
  figures = List.filled_by(rungs.size, at => 10 + rungs[..at + 1].sum())
  earlier = "Terms\n{filled_in(template, figures)}"
  top = if has_new_clause { "Terms\nPets are allowed." } else { "Terms" }
  released = "{top}\n{filled_in(template, figures.map(figure => figure + rise))}"
  found = of_changes(earlier, released, []).changes.filter(it => it.kind is not :respaced)
  expect found.count(it => it.kind is not :reworded) == Int(has_new_clause)

  reworded = found.filter(it => it.kind is :reworded)
  lines_each = template.text.lines().size
  for at, figure in figures {
    expect all_edits(reworded).any(made => {
      made is :rewrite(it)
        and it.line == (at + 1) * lines_each
        and it.before.contains("{figure}")
        and it.after.contains("{figure + rise}")
    })
  }
}
