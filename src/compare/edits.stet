// The exact form of a change, and what it means to apply one. Lines end at "\n", and both lines and
// bytes are counted from 0. `line` and `at` are places in the earlier text, and `to_line` and
// `to_at` are places in the released one, so the order of a list of edits doesn't matter.
import json { Json }

pub type Edit = rewrite(Rewrite) | remove(Removal) | add(Addition) | move(Move)
pub Edit is Json { tag = :member("type") }

pub data Rewrite { line: Size, at: Size, before: Text, after: Text, to_at: Size }
pub data Removal { line: Size, text: Text }
pub data Addition { to_line: Size, text: Text }
pub data Move { line: Size, to_line: Size }

// Returns none if an edit doesn't fit the text, or clashes with another.
pub fn apply(earlier: Str, edits: [Edit]) -> Text? {
  var rewrites = Map<Size, List<Rewrite>>()
  for each_edit in edits {
    if each_edit is :rewrite(rewrite) { rewrites.get_or_insert(rewrite.line, []).push(rewrite) }
  }

  var lines = earlier.split('\n').map(line => copy line)
  for line, in_line in rewrites { lines[line] = try rewritten(try lines.get(line), in_line) }

  var leaving = Set<Size>(), arriving = List<(Size, Text)>()
  for each_edit in edits {
    match each_edit {
      :rewrite(_) => {}
      :add(addition) => arriving.push((addition.to_line, addition.text))
      :remove(removal) => if lines.get(removal.line) != removal.text
          or not leaving.add(removal.line) {
        return none
      }
      :move(moved) => {
        arriving.push((moved.to_line, try lines.get(moved.line)))
        if not leaving.add(moved.line) { return none }
      }
    }
  }

  // The lines that stay fill the places that no other line arrives at.
  var staying = Deque<Text>(), released = List<Text>()
  for line, text in lines {
    if not leaving.has(line) { staying.push_back(text) }
  }

  for (to_line, text) in arriving.sorted_by(arrival => arrival.0) {
    if to_line < released.size { return none }
    while released.size < to_line { released.push(try staying.pop_front()) }
    released.push(text)
  }

  for text in staying { released.push(text) }
  released.join("\n")
}

pub fn rewritten(line: Str, rewrites: [Rewrite]) -> Text? {
  var text = "", done = 0
  for rewrite in rewrites.sorted_by(rewrite => (rewrite.at, rewrite.to_at)) {
    text.add(try line.slice(done, rewrite.at))
    done = rewrite.at + rewrite.before.size
    if line.slice(rewrite.at, done) != rewrite.before or text.size != rewrite.to_at { return none }
    text.add(rewrite.after)
  }

  text + (try line.slice(done, line.size))
}

test "a line can be rewritten and moved, while others come and go" {
  edits: List<Edit> = [
    :move(Move { line: 0, to_line: 2 }),
    :add(Addition { to_line: 0, text: "d" }),
    :rewrite(Rewrite { line: 0, at: 2, before: "1", after: "22", to_at: 2 }),
    :remove(Removal { line: 1, text: "b" }),
  ]

  expect apply("a 1\nb\nc", edits) == "d\nc\na 22"
}

test "an edit that doesn't fit is refused" {
  rewrite = Rewrite { line: 0, at: 0, before: "a", after: "x", to_at: 0 }
  expect apply("b", [:rewrite(rewrite)]) is none
  expect apply("a", [:rewrite(rewrite), :rewrite(rewrite)]) is none
  expect apply("a", [:remove(Removal { line: 0, text: "b" })]) is none
  expect apply("a", [:add(Addition { to_line: 2, text: "b" })]) is none
  expect apply("a", [:move(Move { line: 0, to_line: 0 }), :move(Move { line: 0, to_line: 1 })])
    is none
}
