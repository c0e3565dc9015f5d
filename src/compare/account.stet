// The account of what changed from one version of a contract to another.
import ./changes { Change }
import ./comparison { Version }
import ./edits { Edit }
import ./speech

pub data Account { changes: List<Change> }

pub fn of_changes(earlier: Str, released: Str) -> Account {
  claim edits.apply(earlier, all_edits(result.changes)) is some(text) and text == released

  (before, after) = (Version(earlier), Version(released))
  found = comparison.compare(before, after, List.filled(after.clauses.size, false))
  is_first = earlier.is_empty() and not released.is_empty()
  listed =
    urgent_first(if is_first { [changes.first_version(found)] } else { changes.describe(found) })

  // The comparison is full of guesses, so its answer is checked before anyone hears it.
  if not (edits.apply(earlier, all_edits(listed)) is some(text) and text == released) {
    panic("the changes don't make the released text")
  }

  Account { changes: listed }
}

pub fn all_edits(listed: [Change]) -> List<Edit> { listed.flat_map(change => change.edits) }

spec fn is_urgent(change: Change) -> Bool { change.topics.size > 0 }

fn urgent_first(listed: [Change]) -> List<Change> {
  claim is_permutation(result, listed)
  claim every later in 0..result.size {
    every sooner in 0..later {
      if is_urgent(result[later]) { is_urgent(result[sooner]) }
    }
  }

  listed.sorted_by(change => change.topics.is_empty())
}

// The account as it's read aloud, with a line for each change.
pub fn Account.script(self) -> List<Text> {
  if @changes.is_empty() { return ["Nothing has changed."] }

  var lines: List<Text> = ["{@changes.size.with_noun("change", "changes")}."]
  for at, change in @changes {
    lines.push("Change {at + 1}. {warning(change)}{change.sentences.join(" ")}")
  }

  lines.push("End of changes.")
  lines
}

fn warning(change: Change) -> Text {
  if change.topics.is_empty() { return "" }
  "{speech.capitalized(speech.list(change.topics.map(topic => copy topic.name)))}. "
}
