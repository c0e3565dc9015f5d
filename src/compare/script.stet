// An account as it's read aloud, whole or for one clause.
part of account

// The whole account, with a line for each change.
pub fn Account.script(self) -> List<Text> {
  // After the summary, the changes are all read in their order.
  claim @changes.first()?.kind is some(:first_version) or every at, change in @changes {
    at + 1 < result.size and reads_out(result[at + 1], at + 1, change)
  }

  if @changes.is_empty() { return ["Nothing has changed."] + @remarks }
  if @is_only_announced() { return [@changes[0].sentences.join(" ")] }

  var lines: List<Text> = [summary(@changes.size, @changes.count(change => change.is_undeclared))]
  for at, change in @changes {
    invariant lines.size == at + 1
    invariant every done in 0..at { reads_out(lines[done + 1], done + 1, @changes[done]) }

    lines.push(line_for(at + 1, change))
  }

  lines.extend(@remarks)
  lines.push("End of changes.")
  lines
}

// The same for one clause, whose changes are those that `touches` marks. Each keeps its number in
// the whole account, since that's what an answer rejects it by.
pub fn Account.script_of_clause(self, clause: Str, touches: [Bool]) -> List<Text> {
  require touches.size == @changes.size

  // The marked changes are read in their order, and there's no line for any other.
  claim every at, change in @changes {
    if touches[at] {
      reads_out(result[touches[..at].count(it => it) + 1], at + 1, change)
    }
  }

  claim result.size
    == touches.count(it => it) + @remarks.size + if touches.has(false) { 3 } else { 2 }

  var heard = List<Text>(), undeclared = 0, undeclared_elsewhere = 0
  for at, change in @changes {
    invariant heard.size == touches[..at].count(it => it)
    invariant every done in 0..at {
      if touches[done] {
        heard.get(touches[..done].count(it => it)) is some(line)
          and reads_out(line, done + 1, @changes[done])
      }
    }

    if touches[at] {
      heard.push(line_for(at + 1, change))
      undeclared += Int(change.is_undeclared)
    } else {
      undeclared_elsewhere += Int(change.is_undeclared)
    }
  }

  var lines: List<Text> = [
    if heard.is_empty() {
      "No changes in clause {clause}."
    } else {
      summary(heard.size, undeclared, " in clause {clause}")
    },
  ]

  elsewhere = @changes.size - heard.size
  lines.append(heard)
  if elsewhere > 0 {
    lines.push("Elsewhere, {summary(elsewhere, undeclared_elsewhere)}")
  }

  lines.extend(@remarks)
  lines.push("End of changes.")
  lines
}

fn summary(count: Int, undeclared: Int, whereabouts: Str = "") -> Text {
  how_many = if undeclared == 0 { "none" } else { undeclared.with_commas() }
  "{count.with_noun("change", "changes")}{whereabouts}, {how_many} undeclared."
}

fn line_for(number: Int, change: Change) -> Text {
  warning = if change.is_undeclared { "Undeclared. " } else { "" }
  "Change {number}. {warning}{topic_names(change)}{change.sentences.join(" ")}"
}

// A change's line says "Undeclared" just when it is, and before anything else about it.
spec fn reads_out(line: Str, number: Int, change: Change) -> Bool {
  if change.is_undeclared {
    line == "Change {number}. Undeclared. {topic_names(change)}{change.sentences.join(" ")}"
  } else {
    line == "Change {number}. {topic_names(change)}{change.sentences.join(" ")}"
  }
}

fn topic_names(change: Change) -> Text {
  if change.topics.is_empty() { return "" }
  "{speech.capitalized(speech.list(change.topics.map(topic => copy topic.name)))}. "
}
