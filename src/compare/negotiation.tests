// Which edits are called undeclared, checked against a plain model of a whole negotiation.
import ./account { of_releases }
import ./declarations { Declaration, Statement }
import ./edits { Edit }
import ./helpers { adding, moving, removing, replacing }

// What the sender says of an edit. A misstatement quotes the text truly, but describes another
// edit.
type Candor = admitted | silent | misstated
type Age = Int where 0 <= it < 3
data Deed { candor: Candor, age: Age }
type WordEdit = replaced | inserted | deleted

type History =
  | added(Deed)
  | removed(Deed)
  | kept(reworded: (WordEdit, Deed)?, moved: Deed?, renumbered: Deed?)

type Histories = List<History> where it.size <= 12

// A plain model of a negotiation. It knows what was done and admitted, and so what has to be said.
type Negotiation {
  earlier: Text = "Terms",
  released: Text = "Terms",
  declared: List<Statement> = [],
  verdicts: List<(Text, Bool)> = [],  // Each edit, and whether it's undeclared.
}

fn Negotiation.note(
  edit self,
  name: Str,
  deed: Deed,
  truth: Declaration,
  misstatement: Declaration,
) {
  @verdicts.push((name, deed.candor is not :admitted))
  match deed.candor {
    :admitted => @declared.push(Statement { declaration: truth, age: deed.age })
    :misstated => @declared.push(Statement { declaration: misstatement, age: deed.age })
    :silent => {}
  }
}

// Each clause has words of its own, and moves past two that stay, so there's one way to pair them.
fn Negotiation.add_clause(edit self, n: Int, history: History) {
  (start, end) = ("Lot{n} goods{n} ship{n}", "route{n} port{n} dock{n}")
  (body, fixed) = ("{start} slowly{n} {end}", "\nFirst{n} stays{n}\nSecond{n} remains{n}")
  line = "\n{2 * n}. {body}"
  match history {
    :added(deed) => {
      @earlier.add(fixed)
      @released.add(line + fixed)
      @note("added {n}", deed, adding(body), adding(start))
    }
    :removed(deed) => {
      @earlier.add(line + fixed)
      @released.add(fixed)
      @note("removed {n}", deed, removing(body), removing(start))
    }
    :kept(reworded, moved, renumbered) => {
      middle = if reworded is some((how, deed)) { @reword(n, how, deed) } else { "slowly{n} " }
      revised = "\n{if renumbered is none { 2 * n } else { 2 * n + 1 }}. {start} {middle}{end}"
      @earlier.add(line + fixed)
      @released.add(if moved is none { revised + fixed } else { fixed + revised })
      if moved is some(deed) { @note("moved {n}", deed, moving(start), moving(end)) }

      if renumbered is some(deed) {
        @note(
          "renumbered {n}",
          deed,
          replacing("{2 * n}. Lot{n}", "{2 * n + 1}. Lot{n}"),
          replacing("{2 * n}", "Lot{n}"),
        )
      }
    }
  }
}

// Returns what takes the place of the clause's middle word.
fn Negotiation.reword(edit self, n: Int, how: WordEdit, deed: Deed) -> Text {
  (before, after, other) = ("slowly{n}", "fast{n}", "dock{n}")
  name = "reworded {n}"
  match how {
    :replaced => {
      @note(name, deed, replacing(before, after), replacing(before, other))
      "{after} "
    }
    :inserted => {
      @note(name, deed, adding(after), adding(other))
      "{before} {after} "
    }
    :deleted => {
      @note(name, deed, removing(before), removing(other))
      ""
    }
  }
}

// The number that the words of the edit's clause end with.
fn Negotiation.clause_of(self, made: Edit) -> Text {
  line = match made {
    :add(it) => @released.lines()[it.to_line]
    :remove(it) => @earlier.lines()[it.line]
    :move(it) => @earlier.lines()[it.line]
    :rewrite(it) => @earlier.lines()[it.line]
  }

  line.cut_text("dock").1 else line
}

test "an edit of any kind, in any release, is undeclared just when it wasn't admitted" (
  histories: Histories,
  renumbering_age: Age?,
) {
  var model = Negotiation {}
  for at, history in histories { model.add_clause(at + 1, history) }
  if renumbering_age is some(age) {
    model.declared.push(Statement { declaration: :renumber, age })
    for edit verdict in model.verdicts {
      if verdict.0.starts_with("renumbered") { verdict.1 = false }
    }
  }

  // Renumberings are heard in runs, and one that's undeclared makes its whole run so.
  var unheard = Map.of_pairs(model.verdicts)
  oldest_first = model.declared.sorted_by(it => -it.age)
  for change in of_releases(model.earlier, model.released, oldest_first).changes {
    names = change.edits.map(made => "{change.kind.name} {model.clause_of(made)}")
    expect names.all(name => unheard.has(name))
    expect change.is_undeclared == names.any(name => unheard.get(name) == true)
    for name in names { _ = unheard.swap_remove(name) }
  }

  expect unheard.keys() == []
}
