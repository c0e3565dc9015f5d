// The account of what changed from one version of a contract to another.
import ./changes { Change }
import ./comparison { Comparison, Version }
import ./covering { Effort }
import ./declarations { Declaration, Statement }
import ./edits { Edit }
import ./folding
import ./speech
import ./tracing { Trail }

// `remarks` are about the declarations, such as one that wasn't made as declared.
pub data Account { changes: List<Change>, remarks: List<Text> }

// The account of one release.
pub fn of_changes(earlier: Str, released: Str, declared: [Declaration]) -> Account {
  claim edits.apply(earlier, all_edits(result.changes)) is some(text) and text == released
  claim has_urgent_first(result.changes)

  of_releases(earlier, released, declared.map(declaration => Statement { declaration }))
}

// The account of any number of releases, whose statements are given oldest first. So are the texts
// that were released `between` the two that are compared.
pub fn of_releases(
  earlier: Str,
  released: Str,
  declared: [Statement],
  between: [Text] = [],
  max_word_comparisons: Int = declarations.max_word_comparisons,
) -> Account {
  claim edits.apply(earlier, all_edits(result.changes)) is some(text) and text == released
  claim has_urgent_first(result.changes) and is_in_tiers(result.changes)

  // A change says "everywhere" just when its edits replace every occurrence of the old words, and
  // there was room to search for them.
  spec old_version = Version(earlier)
  spec new_version = Version(released)
  spec differences = examine(old_version, new_version, declared, between, max_word_comparisons).0
  spec folds = folding.fold(differences, old_version.clauses, new_version.clauses)
  claim every change in result.changes {
    if change.is_everywhere or change.kind is :reworded {
      any fold in folds {
        changes.tells_of(change, fold)
          and change.is_everywhere
            == (folding.replace_every_occurrence(
              fold.places, differences, old_version.clauses, new_version.clauses,
            )
              and folding.can_search(
                fold.places, differences, old_version.clauses, new_version.clauses,
              ))
      }
    }
  }

  // After the first version, a change is called undeclared unless each of its edits was declared or
  // is one of spacing, or else every release declared all that it did.
  spec checked = checkable(declared, between)
  spec traced = trace_releases(old_version, new_version, declared, between, max_word_comparisons)
  claim earlier.is_empty() or traced.is_honest or every change in result.changes {
    change.is_undeclared or every made in change.edits {
      declarations.account_for(checked, traced.found, made) or traced.found.spacing.has(made)
    }
  }

  claim if traced.is_honest {
    every at in 0..=between.size {
      is_honest_release(at, old_version, new_version, declared, between)
    }
  }

  claim if traced.is_honest {
    every change in result.changes { not change.is_undeclared }
  }

  (before, after) = (Version(earlier), Version(released))
  (found, remarks) = examine(before, after, declared, between, max_word_comparisons)
  is_first = earlier.is_empty() and not released.is_empty()
  listed = urgent_first(
    if is_first {
      [changes.first_version(found)]
    } else {
      changes.describe(found, folding.fold(found, before.clauses, after.clauses))
    }
  )

  // The comparison is full of guesses, so its answer is checked before anyone hears it.
  if not (edits.apply(earlier, all_edits(listed)) is some(text) and text == released) {
    panic("the changes don't make the released text")
  }

  Account { changes: listed, remarks: if is_first { [] } else { remarks } }
}

// Returns the differences, with the declared ones marked, and the remarks on the declarations.
fn examine(
  before: Version,
  after: Version,
  declared: [Statement],
  between: [Text],
  max_word_comparisons: Int,
) -> (Comparison, List<Text>) {
  from before, after

  traced = trace_releases(before, after, declared, between, max_word_comparisons)
  var found = take traced.found, effort = take traced.effort
  if traced.is_honest {
    found.declare_all()
    return (found, if effort.is_spent() { [unchecked_remark] } else { traced.remarks })
  }

  checked = checkable(declared, between)
  unfound = declarations.mark(edit found, checked, edit effort)
  is_checked = checked.size == declared.size and not effort.is_spent()
  excuse = if tracing.can_follow(between) { unchecked_remark } else { untraced_remark }
  (found, if is_checked { changes.not_found(unfound) } else { [excuse] })
}

fn checkable(declared: [Statement], between: [Text]) -> [Statement] {
  from declared

  if tracing.can_follow(between) { declarations.checkable(declared) } else { declared[..0] }
}

// The differences, with the silent ones flagged, and the effort that's left. It `is_honest` if
// there were several releases and each declared all its edits. The `remarks` are then theirs.
data Traced { found: Comparison, effort: Effort, is_honest: Bool = false, remarks: List<Text> = [] }

fn trace_releases(
  before: Version,
  after: Version,
  declared: [Statement],
  between: [Text],
  max_word_comparisons: Int,
) -> Traced {
  from before, after
  claim if result.is_honest {
    every at in 0..=between.size { is_honest_release(at, before, after, declared, between) }
  }

  checked = checkable(declared, between)
  var found = differences_between(before, after, checked), effort = Effort(max_word_comparisons)

  // With nothing declared, there's nothing to trace, and only changes of spacing are honest.
  is_silent = declared.is_empty() and not before.has_words_of(after)
  if between.is_empty() or not tracing.can_follow(between) or is_silent {
    return Traced { found, effort }
  }

  versions = between.map(text => Version(text))
  var trail = Trail(before.clauses), remarks = List<Text>()
  var is_honest = declarations.can_check_each_release(declared)
  for at in 0..versions.size + 1 {
    invariant if is_honest {
      every done in 0..at { is_honest_release(done, before, after, declared, between) }
    }

    own = made_at(if is_honest { declared } else { checked }, versions.size - at)
    (earlier, released) = (versions.get(at - 1) else before, versions.get(at) else after)
    var release = differences_between(earlier, released, own)
    unfound = declarations.mark(edit release, own, edit effort)
    trail.follow(release, own)
    is_honest = is_honest and release.is_all_declared()
    if is_honest { remarks.append(changes.not_found(unfound)) }
  }

  trail.flag(edit found)
  Traced { found, effort, is_honest, remarks }
}

// Whether the release's own declarations account for all that it did to the text just before it.
// That goes for one after an empty text too.
spec fn is_honest_release(
  at: Int,
  before: Version,
  after: Version,
  declared: [Statement],
  between: [Text],
) -> Bool {
  earlier = if between.get(at - 1) is some(text) { Version(text) } else { before }
  released = if between.get(at) is some(text) { Version(text) } else { after }
  own = made_at(declared, between.size - at)
  declarations.account_for_all(own, differences_between(earlier, released, own))
}

// One release's statements, as they'd be in an account of it alone.
fn made_at(declared: [Statement], age: Int) -> List<Statement> {
  declared.filter(it => it.age == age).map(it => Statement { declaration: it.declaration })
}

fn differences_between(before: Version, after: Version, declared: [Statement]) -> Comparison {
  from before, after

  comparison.compare(before, after, declarations.hints(declared, after.clauses))
}

const unchecked_remark = "There was too much declared to check it all, so some changes called undeclared may have been declared."
const untraced_remark = "There were too many releases to check their declarations, so changes called undeclared may have been declared. Ask for fewer at a time."

pub fn all_edits(listed: [Change]) -> List<Edit> { listed.flat_map(change => change.edits) }

spec fn is_urgent(change: Change) -> Bool { change.is_undeclared or change.topics.size > 0 }

spec fn has_urgent_first(listed: [Change]) -> Bool {
  every later in 0..listed.size {
    every sooner in 0..later {
      if is_urgent(listed[later]) { is_urgent(listed[sooner]) }
    }
  }
}

// Undeclared changes come before declared ones, and within each, those that have a topic are first.
spec fn may_precede(sooner: Change, later: Change) -> Bool {
  if sooner.is_undeclared != later.is_undeclared { return sooner.is_undeclared }
  sooner.topics.size > 0 or later.topics.size == 0
}

spec fn is_in_tiers(listed: [Change]) -> Bool {
  every later in 0..listed.size {
    every sooner in 0..later { may_precede(listed[sooner], listed[later]) }
  }
}

fn urgent_first(listed: [Change]) -> List<Change> {
  claim is_permutation(result, listed) and has_urgent_first(result) and is_in_tiers(result)

  listed.sorted_by(change => rank(change.is_undeclared, not change.topics.is_empty()))
}

table rank(is_undeclared: Bool, has_topic: Bool) -> Int {
  true  | true  => 0
  true  | false => 1
  false | true  => 2
  false | false => 3
}

pub fn Account.is_only_announced(self) -> Bool { @changes.first()?.kind is some(:first_version) }

// The account as it's read aloud, with a line for each change.
pub fn Account.script(self) -> List<Text> {
  // After the summary, the changes are all read in their order.
  claim @changes.first()?.kind is some(:first_version) or every at, change in @changes {
    at + 1 < result.size and reads_out(result[at + 1], at + 1, change)
  }

  if @changes.is_empty() { return ["Nothing has changed."] + @remarks }
  if @is_only_announced() { return [@changes[0].sentences.join(" ")] }

  var lines: List<Text> = [summary(@changes.size, @changes.count(change => change.is_undeclared))]
  for at, change in @changes {
    invariant lines.size == at + 1
    invariant every done in 0..at { reads_out(lines[done + 1], done + 1, @changes[done]) }

    lines.push(line_for(at + 1, change))
  }

  lines.extend(@remarks)
  lines.push("End of changes.")
  lines
}

// The same for one clause, whose changes are those that `touches` marks. Each keeps its number in
// the whole account, since that's what an answer rejects it by.
pub fn Account.script_of_clause(self, clause: Str, touches: [Bool]) -> List<Text> {
  require touches.size == @changes.size

  // The marked changes are read in their order, and there's no line for any other.
  claim every at, change in @changes {
    if touches[at] {
      reads_out(result[touches[..at].count(it => it) + 1], at + 1, change)
    }
  }

  claim result.size
    == touches.count(it => it) + @remarks.size + if touches.has(false) { 3 } else { 2 }

  var heard = List<Text>(), undeclared = 0, undeclared_elsewhere = 0
  for at, change in @changes {
    invariant heard.size == touches[..at].count(it => it)
    invariant every done in 0..at {
      if touches[done] {
        heard.get(touches[..done].count(it => it)) is some(line)
          and reads_out(line, done + 1, @changes[done])
      }
    }

    if touches[at] {
      heard.push(line_for(at + 1, change))
      undeclared += Int(change.is_undeclared)
    } else {
      undeclared_elsewhere += Int(change.is_undeclared)
    }
  }

  var lines: List<Text> = [
    if heard.is_empty() {
      "No changes in clause {clause}."
    } else {
      summary(heard.size, undeclared, " in clause {clause}")
    },
  ]

  elsewhere = @changes.size - heard.size
  lines.append(heard)
  if elsewhere > 0 {
    lines.push("Elsewhere, {summary(elsewhere, undeclared_elsewhere)}")
  }

  lines.extend(@remarks)
  lines.push("End of changes.")
  lines
}

fn summary(count: Int, undeclared: Int, whereabouts: Str = "") -> Text {
  how_many = if undeclared == 0 { "none" } else { undeclared.with_commas() }
  "{count.with_noun("change", "changes")}{whereabouts}, {how_many} undeclared."
}

fn line_for(number: Int, change: Change) -> Text {
  warning = if change.is_undeclared { "Undeclared. " } else { "" }
  "Change {number}. {warning}{topic_names(change)}{change.sentences.join(" ")}"
}

// A change's line says "Undeclared" just when it is, and before anything else about it.
spec fn reads_out(line: Str, number: Int, change: Change) -> Bool {
  if change.is_undeclared {
    line == "Change {number}. Undeclared. {topic_names(change)}{change.sentences.join(" ")}"
  } else {
    line == "Change {number}. {topic_names(change)}{change.sentences.join(" ")}"
  }
}

fn topic_names(change: Change) -> Text {
  if change.topics.is_empty() { return "" }
  "{speech.capitalized(speech.list(change.topics.map(topic => copy topic.name)))}. "
}
