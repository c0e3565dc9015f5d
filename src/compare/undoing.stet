// Makes the text that has some of an account's edits, and not the others.
import ./edits { Edit, Rewrite }
import ./splicing

// One of an account's edits, and whether it stands.
pub data Decision { made: Edit, is_kept: Bool }

// For each of the earlier lines, the released line that it became, or none if it was removed.
pub fn released_lines(line_count: Size, all: [Edit]) -> List<Size?> {
  var leaving = Map<Size, Size?>(), arrived = Set<Size>()
  for made in all {
    match made {
      :rewrite(_) => {}
      :remove(it) => leaving[it.line] = none
      :add(it) => { arrived.add(it.to_line) }
      :move(it) => {
        leaving[it.line] = it.to_line
        arrived.add(it.to_line)
      }
    }
  }

  var found = List<Size?>(), next: Size = 0
  for line in 0..line_count {
    if leaving.get(line) is some(destination) {
      found.push(destination)
      continue
    }

    while arrived.has(next) { next += 1 }
    found.push(next)
    next += 1
  }

  found
}

// `decisions` are about all of the edits from `earlier` to some released text.
pub fn text_with(earlier: Str, decisions: [Decision]) -> Text {
  lines = reworded_lines(earlier, decisions)
  var leaving = Map<Size, Bool>(), arrivals = List<(Size, Str)>()
  for Decision { made, is_kept } in decisions {
    match made {
      :rewrite(_) => {}
      :remove(it) => leaving[it.line] = is_kept
      :add(it) => if is_kept { arrivals.push((it.to_line, it.text)) }
      :move(it) => {
        leaving[it.line] = is_kept
        if is_kept { arrivals.push((it.to_line, lines[it.line])) }
      }
    }
  }

  // An arrival waits for the next line that stayed put, so the lines that come back go before it.
  arrivals.sort_by(it => it.0)
  var result = List<Str>(), arrived = 0
  for line, destination in released_lines(lines.size, decisions.map(it => it.made)) {
    if leaving.get(line) is some(has_left) {
      if not has_left { result.push(lines[line]) }
      continue
    }

    to_line = destination else panic("a line that stayed is in the released text")
    while arrivals.get(arrived) is some((at, text)) and at < to_line {
      result.push(text)
      arrived += 1
    }

    result.push(lines[line])
  }

  (result + arrivals[arrived..].map(it => it.1)).join("\n")
}

// The earlier lines, each with the rewrites that are kept.
fn reworded_lines(earlier: Str, decisions: [Decision]) -> List<Text> {
  var by_line = Map<Size, List<(Rewrite, Bool)>>()
  for Decision { made, is_kept } in decisions {
    if made is :rewrite(it) { by_line.get_or_insert(it.line, []).push((it, is_kept)) }
  }

  var lines = earlier.split('\n').map(line => copy line)
  for line, rewrites in by_line {
    lines[line] = splicing.spliced(lines[line], rewrites.sorted_by(it => (it.0.at, it.0.to_at)))
  }

  lines
}
