// The account of what changed from one version of a contract to another.
part script

import ./changes { Change }
import ./comparison { Document }
import ./declarations { Declaration, Statement }
import ./edits { Edit }
import ./folding
import ./following
import ./ordering
import ./speech

// `remarks` are about the declarations, such as one that wasn't made as declared.
pub data Account { changes: List<Change>, remarks: List<Text> }

// The account of one release.
pub fn of_changes(earlier: Str, released: Str, declared: [Declaration]) -> Account {
  claim edits.apply(earlier, all_edits(result.changes)) is some(text) and text == released
  claim ordering.is_in_tiers(result.changes)

  of_releases(earlier, released, declared.map(declaration => Statement { declaration }))
}

// The account of any number of releases, whose statements are given oldest first. So are the texts
// that were released `between` the two that are compared.
pub fn of_releases(
  earlier: Str,
  released: Str,
  declared: [Statement],
  between: [Text] = [],
  max_word_comparisons: Int = declarations.max_word_comparisons,
) -> Account {
  claim edits.apply(earlier, all_edits(result.changes)) is some(text) and text == released
  claim ordering.is_in_tiers(result.changes)

  // A change says "everywhere" just when its edits replace every occurrence of the old words, and
  // there was room to search for them.
  spec old_version = Document(earlier)
  spec new_version = Document(released)
  spec differences =
    following.examine(old_version, new_version, declared, between, max_word_comparisons).0
  spec folds = folding.fold(differences, old_version.clauses, new_version.clauses)
  claim every change in result.changes {
    if change.is_everywhere or change.kind is :reworded {
      any fold in folds {
        changes.tells_of(change, fold)
          and change.is_everywhere
            == (folding.replace_every_occurrence(
              fold.places, differences, old_version.clauses, new_version.clauses,
            )
              and folding.can_search(
                fold.places, differences, old_version.clauses, new_version.clauses,
              ))
      }
    }
  }

  // After the first version, a change is called undeclared unless each of its edits was declared or
  // is one of spacing, or else every release declared all that it did.
  spec checked = following.checkable(declared, between)
  spec traced =
    following.trace_releases(old_version, new_version, declared, between, max_word_comparisons)
  claim earlier.is_empty() or traced.is_honest or every change in result.changes {
    change.is_undeclared or every made in change.edits {
      declarations.account_for(checked, traced.found, made) or traced.found.spacing.has(made)
    }
  }

  claim if traced.is_honest {
    every at in 0..=between.size {
      following.is_honest_release(at, old_version, new_version, declared, between)
    }
  }

  claim if traced.is_honest {
    every change in result.changes { not change.is_undeclared }
  }

  (before, after) = (Document(earlier), Document(released))
  (found, remarks) = following.examine(before, after, declared, between, max_word_comparisons)
  is_first = earlier.is_empty() and not released.is_empty()
  listed = ordering.urgent_first(
    if is_first {
      [changes.first_version(found)]
    } else {
      changes.describe(found, folding.fold(found, before.clauses, after.clauses))
    }
  )

  // The comparison is full of guesses, so its answer is checked before anyone hears it.
  if not (edits.apply(earlier, all_edits(listed)) is some(text) and text == released) {
    panic("the changes don't make the released text")
  }

  Account { changes: listed, remarks: if is_first { [] } else { remarks } }
}

pub fn all_edits(listed: [Change]) -> List<Edit> { listed.flat_map(change => change.edits) }

pub fn Account.is_only_announced(self) -> Bool { @changes.first()?.kind is some(:first_version) }
