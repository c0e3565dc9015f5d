// Turns the numbers that a listener heard into the text that has those changes undone.
import json { Json }
import ./account
import ./changes { Change }
import ./clauses
import ./edits { Edit }
import ./undoing { Decision }

// A change by its spoken number. With a `clause`, only its places in the clauses of that name.
pub data Rejection { change: Int, clause: Text? = none }
pub Rejection is Json { clause as "in" }

// The position of a rejection that names nothing in the account.
pub data NoSuchChange { at: Size }

// `listed` are the changes from `earlier` to `released`, in the order that they're spoken.
pub fn text_without(
  earlier: Str,
  released: Str,
  listed: [Change],
  reject: [Rejection],
  reject_undeclared: Bool,
) -> Text {
  names = released_names(earlier, released, listed)
  possible = possible_rejections(listed, names)
  if reject.find_where(it => not possible.has(it)) is some(at) { fail NoSuchChange { at } }

  undoing.text_with(earlier, decide(listed, names, reject, reject_undeclared).flat_map(it => it))
}

// What each earlier line's clause is called in the released text.
fn released_names(earlier: Str, released: Str, listed: [Change]) -> List<Text?> {
  by_line = Map.of(clauses.read(released), clause => (clause.line, copy clause.name))
  undoing.released_lines(earlier.count("\n") + 1, account.all_edits(listed))
    .map(line => copy by_line.get(try line))
}

// A new number, or new spacing, isn't a rewording.
fn reworded_clause(change: Change, made: Edit, names: [Text?]) -> Text? {
  if change.kind is :reworded and made is :rewrite(it) { names[it.line] } else { none }
}

fn possible_rejections(listed: [Change], names: [Text?]) -> Set<Rejection> {
  var possible = Set<Rejection>()
  for at, change in listed {
    if change.kind is :first_version { continue }
    possible.add(Rejection { change: at + 1 })
    for made in change.edits {
      possible.add(Rejection { change: at + 1, clause: reworded_clause(change, made, names) })
    }
  }

  possible
}

// Returns a decision for each edit of each change.
fn decide(
  listed: [Change],
  names: [Text?],
  reject: [Rejection],
  reject_undeclared: Bool,
) -> List<List<Decision>> {
  claim result.size == listed.size
  claim every at, change in listed {
    result[at].size == change.edits.size and every i, made in change.edits {
      result[at][i].made == made
        and result[at][i].is_kept
          == not ((reject_undeclared and change.is_undeclared)
            or any it in reject { it.reaches(at + 1, change, made, names) })
    }
  }

  asked = Set.of(reject)
  List.filled_by(listed.size, at => {
    change = listed[at]
    goes_whole =
      (reject_undeclared and change.is_undeclared) or asked.has(Rejection { change: at + 1 })
    change.edits.map(made => {
      here = Rejection { change: at + 1, clause: reworded_clause(change, made, names) }
      Decision { made, is_kept: not goes_whole and not asked.has(here) }
    })
  })
}

// It has the change's number, and any clause that it names is the one which the edit rewords.
spec fn Rejection.reaches(self, number: Int, change: Change, made: Edit, names: [Text?]) -> Bool {
  @change == number
    and (@clause is none
      or (change.kind is :reworded
        and made is :rewrite(it)
        and names.get(it.line) is some(name)
        and name == @clause))
}

// Nothing is renumbered for the answer, so it can leave two clauses with one name.
pub fn warnings(earlier: Str, released: Str, draft: Str) -> List<Text> {
  shared_already = Set.of(shared_names(earlier) + shared_names(released))
  shared_names(draft)
    .filter(name => not shared_already.has(name))
    .map(name => "More than one clause is now called {name}.")
}

fn shared_names(text: Str) -> List<Text> {
  var counts = Map<Text, Int>()
  for clause in clauses.read(text) { counts.increment(clause.name) }
  counts.filter_map((name, count) => if count > 1 { some(copy name) } else { none })
}
