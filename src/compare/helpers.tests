// What the tests of an account share: declarations, ways to hear it, and a few texts and numbers.
import ./account { Account }
import ./declarations { Declaration, Quotation, Replacement, Statement }
import ./edits { Edit }

pub fn replacing(before: Str, after: Str, everywhere: Bool = false) -> Declaration {
  :replace(Replacement { before, after, everywhere })
}

pub fn adding(text: Str) -> Declaration { :add(Quotation { text }) }

pub fn removing(text: Str) -> Declaration { :remove(Quotation { text }) }

pub fn moving(text: Str) -> Declaration { :move(Quotation { text }) }

// The account of some releases after `first`, each with its own declarations.
pub fn of_history(first: Str, releases: [(Text, List<Declaration>)]) -> Account {
  last = releases.size - 1
  var declared = List<Statement>()
  for at, (_, own) in releases {
    declared.append(own.map(declaration => Statement { declaration, age: last - at }))
  }

  account.of_releases(first, releases[last].0, declared, releases[..last].map(it => copy it.0))
}

// The lines of the script that are about a change, without their numbers or "Undeclared".
pub fn heard(earlier: Str, released: Str) -> List<Text> {
  found = account.of_changes(earlier, released, [])
  script = found.script()
  if found.is_only_announced() { return script }

  List.filled_by(
    found.changes.size,
    at => copy script[at + 1].trim_prefix("Change {at + 1}. ").trim_prefix("Undeclared. "),
  )
}

// The script, without the context that each change is read in.
pub fn headlines(earlier: Str, released: Str, declared: [Declaration]) -> List<Text> {
  account.of_changes(earlier, released, declared)
    .script()
    .map(line => copy line.cut_text(" It now").0)
}

// The wording that an edit takes out or puts in.
pub fn text_in(made: Edit) -> Text {
  match made {
    :rewrite(it) => "{it.before} {it.after}"
    :add(it) => it.text
    :remove(it) => it.text
    :move(_) => ""
  }
}

pub const lease = """
  1. Tenant shall pay $900 to Landlord within 10 days of each invoice.
  2. Tenant shall keep the garden tidy.
  3. Landlord is liable for damage from leaks.
  4. All keys are returned when the lease ends.
  """

// Numbers to draw. A `Far` one is too far from any `Near` one to go on from it in a numbering.
pub type Near = Int where 1 <= it <= 3
pub type Far = Int where 7 <= it <= 999
pub type UnderHundred = Int where 1 <= it <= 99
