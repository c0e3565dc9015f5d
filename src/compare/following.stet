// Finds the differences between two versions, and which of them were declared. If there were
// several releases, it follows each one, since a declaration counts only for its own.
import ./changes
import ./comparison { Comparison, Document }
import ./covering { Effort }
import ./declarations { Statement }
import ./tracing { Trail }

const unchecked_remark = "There was too much declared to check it all, so some changes called undeclared may have been declared."
const untraced_remark = "There were too many releases to check their declarations, so changes called undeclared may have been declared. Ask for fewer at a time."

// Each release takes a comparison of its own, so these limit the texts between the first and last.
const max_texts = 50
const max_bytes = 2_000_000

pub fn can_follow(between: [Text]) -> Bool {
  between.size <= max_texts and between.sum(text => text.size) <= max_bytes
}

// Returns the differences, with the declared ones marked, and the remarks on the declarations.
pub fn examine(
  before: Document,
  after: Document,
  declared: [Statement],
  between: [Text],
  max_word_comparisons: Int,
) -> (Comparison, List<Text>) {
  from before, after, declared

  traced = trace_releases(before, after, declared, between, max_word_comparisons)
  var found = take traced.found, effort = take traced.effort
  if traced.is_honest {
    found.declare_all()
    return (found, if effort.is_spent() { [unchecked_remark] } else { traced.remarks })
  }

  unfound = declarations.mark(edit found, traced.checked, edit effort)
  is_checked = traced.checked.size == declared.size and not effort.is_spent()
  (found, if is_checked { changes.not_found(unfound) } else { [traced.excuse] })
}

pub data Traced {
  found: Comparison,  // The differences, with the silent ones flagged.
  effort: Effort,     // What's left of it.

  // The statements that there's room to check, and the remark for when that isn't all of them.
  checked: [Statement],
  excuse: Str = unchecked_remark,

  // Whether there were several releases and each declared all its edits. If so, their `remarks`.
  is_honest: Bool = false,
  remarks: List<Text> = [],
}

// The statements that may cover an edit. There are none if the releases can't be followed.
pub spec fn checkable(declared: [Statement], between: [Text]) -> [Statement] {
  if can_follow(between) { declarations.checkable(declared) } else { declared[..0] }
}

pub fn trace_releases(
  before: Document,
  after: Document,
  declared: [Statement],
  between: [Text],
  max_word_comparisons: Int,
) -> Traced {
  from before, after, declared
  claim identical(result.checked, checkable(declared, between))
  claim if result.is_honest {
    every at in 0..=between.size { is_honest_release(at, before, after, declared, between) }
  }

  is_followed = can_follow(between)
  checked = if is_followed { declarations.checkable(declared) } else { declared[..0] }
  var found = differences_between(before, after, checked), effort = Effort(max_word_comparisons)
  if not is_followed {
    return Traced { found, effort, checked, excuse: untraced_remark }
  }

  // With nothing declared, there's nothing to trace, and only changes of spacing are honest.
  is_silent = declared.is_empty() and not before.has_words_of(after)
  if between.is_empty() or is_silent { return Traced { found, effort, checked } }

  versions = between.map(text => Document(text))
  var trail = Trail(before.clauses), remarks = List<Text>()
  var is_honest = declarations.can_check_each_release(declared)
  for at in 0..versions.size + 1 {
    invariant if is_honest {
      every done in 0..at { is_honest_release(done, before, after, declared, between) }
    }

    own = made_at(if is_honest { declared } else { checked }, versions.size - at)
    (earlier, released) = (versions.get(at - 1) else before, versions.get(at) else after)
    var release = differences_between(earlier, released, own)
    unfound = declarations.mark(edit release, own, edit effort)
    trail.follow(release, own)
    is_honest = is_honest and release.is_all_declared()
    if is_honest { remarks.append(changes.not_found(unfound)) }
  }

  trail.flag(edit found)
  Traced { found, effort, checked, is_honest, remarks }
}

// Whether the release's own declarations account for all that it did to the text just before it.
// That goes for one after an empty text too.
pub spec fn is_honest_release(
  at: Int,
  before: Document,
  after: Document,
  declared: [Statement],
  between: [Text],
) -> Bool {
  earlier = if between.get(at - 1) is some(text) { Document(text) } else { before }
  released = if between.get(at) is some(text) { Document(text) } else { after }
  own = made_at(declared, between.size - at)
  declarations.account_for_all(own, differences_between(earlier, released, own))
}

// One release's statements, as they'd be in an account of it alone.
fn made_at(declared: [Statement], age: Int) -> List<Statement> {
  declared.filter(it => it.age == age).map(it => Statement { declaration: it.declaration })
}

fn differences_between(before: Document, after: Document, declared: [Statement]) -> Comparison {
  from before, after

  comparison.compare(before, after, declarations.hints(declared, after.clauses))
}
