// The account of what changed from one version of a contract to another.
part script

import ./changes { Change }
import ./comparison { Comparison, Version }
import ./covering { Effort }
import ./declarations { Declaration, Statement }
import ./edits { Edit }
import ./folding
import ./ordering
import ./speech
import ./tracing { Trail }

// `remarks` are about the declarations, such as one that wasn't made as declared.
pub data Account { changes: List<Change>, remarks: List<Text> }

// The account of one release.
pub fn of_changes(earlier: Str, released: Str, declared: [Declaration]) -> Account {
  claim edits.apply(earlier, all_edits(result.changes)) is some(text) and text == released
  claim ordering.is_in_tiers(result.changes)

  of_releases(earlier, released, declared.map(declaration => Statement { declaration }))
}

// The account of any number of releases, whose statements are given oldest first. So are the texts
// that were released `between` the two that are compared.
pub fn of_releases(
  earlier: Str,
  released: Str,
  declared: [Statement],
  between: [Text] = [],
  max_word_comparisons: Int = declarations.max_word_comparisons,
) -> Account {
  claim edits.apply(earlier, all_edits(result.changes)) is some(text) and text == released
  claim ordering.is_in_tiers(result.changes)

  // A change says "everywhere" just when its edits replace every occurrence of the old words, and
  // there was room to search for them.
  spec old_version = Version(earlier)
  spec new_version = Version(released)
  spec differences = examine(old_version, new_version, declared, between, max_word_comparisons).0
  spec folds = folding.fold(differences, old_version.clauses, new_version.clauses)
  claim every change in result.changes {
    if change.is_everywhere or change.kind is :reworded {
      any fold in folds {
        changes.tells_of(change, fold)
          and change.is_everywhere
            == (folding.replace_every_occurrence(
              fold.places, differences, old_version.clauses, new_version.clauses,
            )
              and folding.can_search(
                fold.places, differences, old_version.clauses, new_version.clauses,
              ))
      }
    }
  }

  // After the first version, a change is called undeclared unless each of its edits was declared or
  // is one of spacing, or else every release declared all that it did.
  spec checked = checkable(declared, between)
  spec traced = trace_releases(old_version, new_version, declared, between, max_word_comparisons)
  claim earlier.is_empty() or traced.is_honest or every change in result.changes {
    change.is_undeclared or every made in change.edits {
      declarations.account_for(checked, traced.found, made) or traced.found.spacing.has(made)
    }
  }

  claim if traced.is_honest {
    every at in 0..=between.size {
      is_honest_release(at, old_version, new_version, declared, between)
    }
  }

  claim if traced.is_honest {
    every change in result.changes { not change.is_undeclared }
  }

  (before, after) = (Version(earlier), Version(released))
  (found, remarks) = examine(before, after, declared, between, max_word_comparisons)
  is_first = earlier.is_empty() and not released.is_empty()
  listed = ordering.urgent_first(
    if is_first {
      [changes.first_version(found)]
    } else {
      changes.describe(found, folding.fold(found, before.clauses, after.clauses))
    }
  )

  // The comparison is full of guesses, so its answer is checked before anyone hears it.
  if not (edits.apply(earlier, all_edits(listed)) is some(text) and text == released) {
    panic("the changes don't make the released text")
  }

  Account { changes: listed, remarks: if is_first { [] } else { remarks } }
}

// Returns the differences, with the declared ones marked, and the remarks on the declarations.
fn examine(
  before: Version,
  after: Version,
  declared: [Statement],
  between: [Text],
  max_word_comparisons: Int,
) -> (Comparison, List<Text>) {
  from before, after

  traced = trace_releases(before, after, declared, between, max_word_comparisons)
  var found = take traced.found, effort = take traced.effort
  if traced.is_honest {
    found.declare_all()
    return (found, if effort.is_spent() { [unchecked_remark] } else { traced.remarks })
  }

  checked = checkable(declared, between)
  unfound = declarations.mark(edit found, checked, edit effort)
  is_checked = checked.size == declared.size and not effort.is_spent()
  excuse = if tracing.can_follow(between) { unchecked_remark } else { untraced_remark }
  (found, if is_checked { changes.not_found(unfound) } else { [excuse] })
}

fn checkable(declared: [Statement], between: [Text]) -> [Statement] {
  from declared

  if tracing.can_follow(between) { declarations.checkable(declared) } else { declared[..0] }
}

// The differences, with the silent ones flagged, and the effort that's left. It `is_honest` if
// there were several releases and each declared all its edits. The `remarks` are then theirs.
data Traced { found: Comparison, effort: Effort, is_honest: Bool = false, remarks: List<Text> = [] }

fn trace_releases(
  before: Version,
  after: Version,
  declared: [Statement],
  between: [Text],
  max_word_comparisons: Int,
) -> Traced {
  from before, after
  claim if result.is_honest {
    every at in 0..=between.size { is_honest_release(at, before, after, declared, between) }
  }

  checked = checkable(declared, between)
  var found = differences_between(before, after, checked), effort = Effort(max_word_comparisons)

  // With nothing declared, there's nothing to trace, and only changes of spacing are honest.
  is_silent = declared.is_empty() and not before.has_words_of(after)
  if between.is_empty() or not tracing.can_follow(between) or is_silent {
    return Traced { found, effort }
  }

  versions = between.map(text => Version(text))
  var trail = Trail(before.clauses), remarks = List<Text>()
  var is_honest = declarations.can_check_each_release(declared)
  for at in 0..versions.size + 1 {
    invariant if is_honest {
      every done in 0..at { is_honest_release(done, before, after, declared, between) }
    }

    own = made_at(if is_honest { declared } else { checked }, versions.size - at)
    (earlier, released) = (versions.get(at - 1) else before, versions.get(at) else after)
    var release = differences_between(earlier, released, own)
    unfound = declarations.mark(edit release, own, edit effort)
    trail.follow(release, own)
    is_honest = is_honest and release.is_all_declared()
    if is_honest { remarks.append(changes.not_found(unfound)) }
  }

  trail.flag(edit found)
  Traced { found, effort, is_honest, remarks }
}

// Whether the release's own declarations account for all that it did to the text just before it.
// That goes for one after an empty text too.
spec fn is_honest_release(
  at: Int,
  before: Version,
  after: Version,
  declared: [Statement],
  between: [Text],
) -> Bool {
  earlier = if between.get(at - 1) is some(text) { Version(text) } else { before }
  released = if between.get(at) is some(text) { Version(text) } else { after }
  own = made_at(declared, between.size - at)
  declarations.account_for_all(own, differences_between(earlier, released, own))
}

// One release's statements, as they'd be in an account of it alone.
fn made_at(declared: [Statement], age: Int) -> List<Statement> {
  declared.filter(it => it.age == age).map(it => Statement { declaration: it.declaration })
}

fn differences_between(before: Version, after: Version, declared: [Statement]) -> Comparison {
  from before, after

  comparison.compare(before, after, declarations.hints(declared, after.clauses))
}

const unchecked_remark = "There was too much declared to check it all, so some changes called undeclared may have been declared."
const untraced_remark = "There were too many releases to check their declarations, so changes called undeclared may have been declared. Ask for fewer at a time."

pub fn all_edits(listed: [Change]) -> List<Edit> { listed.flat_map(change => change.edits) }

pub fn Account.is_only_announced(self) -> Bool { @changes.first()?.kind is some(:first_version) }
