// The account of what changed from one version of a contract to another.
import ./changes { Change }
import ./comparison { Version }
import ./declarations { Declaration }
import ./edits { Edit }
import ./folding
import ./speech

// `not_found` has a sentence for each declared change that wasn't made as declared.
pub data Account { changes: List<Change>, not_found: List<Text> }

pub fn of_changes(earlier: Str, released: Str, declared: [Declaration]) -> Account {
  claim edits.apply(earlier, all_edits(result.changes)) is some(text) and text == released

  (before, after) = (Version(earlier), Version(released))
  var found = comparison.compare(before, after, declarations.hints(declared, after.clauses))
  unfound = declarations.mark(edit found, declared)
  is_first = earlier.is_empty() and not released.is_empty()
  listed = urgent_first(
    if is_first {
      [changes.first_version(found)]
    } else {
      changes.describe(found, folding.fold(found, before.clauses, after.clauses))
    }
  )

  // The comparison is full of guesses, so its answer is checked before anyone hears it.
  if not (edits.apply(earlier, all_edits(listed)) is some(text) and text == released) {
    panic("the changes don't make the released text")
  }

  Account { changes: listed, not_found: if is_first { [] } else { changes.not_found(unfound) } }
}

pub fn all_edits(listed: [Change]) -> List<Edit> { listed.flat_map(change => change.edits) }

spec fn is_urgent(change: Change) -> Bool { change.is_undeclared or change.topics.size > 0 }

fn urgent_first(listed: [Change]) -> List<Change> {
  claim is_permutation(result, listed)
  claim every later in 0..result.size {
    every sooner in 0..later {
      if is_urgent(result[later]) { is_urgent(result[sooner]) }
    }
  }

  listed.sorted_by(change => rank(change.is_undeclared, not change.topics.is_empty()))
}

table rank(is_undeclared: Bool, has_topic: Bool) -> Int {
  true  | true  => 0
  true  | false => 1
  false | true  => 2
  false | false => 3
}

// The account as it's read aloud, with a line for each change.
pub fn Account.script(self) -> List<Text> {
  if @changes.is_empty() { return ["Nothing has changed."] + @not_found }
  if @changes[0].kind is :first_version { return [@changes[0].sentences.join(" ")] }

  undeclared = @changes.count(change => change.is_undeclared)
  var lines: List<Text> = [
    "{@changes.size.with_noun("change", "changes")}, {if undeclared == 0 { "none" } else { "{undeclared}" }} undeclared.",
  ]
  for at, change in @changes {
    lines.push(
      "Change {at + 1}. {if change.is_undeclared { "Undeclared. " } else { "" }}{topic_names(change)}{change.sentences.join(" ")}"
    )
  }

  lines.extend(@not_found)
  lines.push("End of changes.")
  lines
}

fn topic_names(change: Change) -> Text {
  if change.topics.is_empty() { return "" }
  "{speech.capitalized(speech.list(change.topics.map(topic => copy topic.name)))}. "
}
