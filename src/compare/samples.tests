// Pairs of texts for tests. They have few words, so their clauses are often alike or the same.
import random

const labels: List<Text> = ["", "", "1. ", "2. ", "3. ", "(a) ", "(b) ", "2(a) ", "2.1 ", "  "]

const vocabulary: List<Text> = [
  "Seller", "Vendor", "Buyer", "shall", "may", "not", "pay", "ship", "the", "goods", "30", "45",
  "days", "$", "5", "-", ",", ".", "(", ")",
]

const gaps: List<Text> = [" ", " ", " ", " ", " ", "", "  "]

fn pick(edit rng: random.Rng, choices: [Text]) -> Text { choices[rng.below(choices.size)] }

fn wording(edit rng: random.Rng) -> Text { pick(edit rng, vocabulary) + pick(edit rng, gaps) }

// A line is its label, and then its words, each with the spacing after it.
fn line(edit rng: random.Rng) -> List<Text> {
  var parts: List<Text> = [pick(edit rng, labels)]
  for _ in 0..rng.below(9) { parts.push(wording(edit rng)) }
  parts
}

fn revise(edit rng: random.Rng, edit lines: List<List<Text>>) {
  (at, place) = (rng.below(lines.size), rng.below(lines.size))
  word = rng.below(lines[at].size)
  match rng.below(10) {
    0 => lines.insert(place, line(edit rng))
    1 => lines.insert(place, copy lines[at])
    2 if lines.size > 1 => { _ = lines.remove(at) }
    3 => {
      moved = lines.remove(at)
      lines.insert(place, moved)
    }
    4 => lines[at][0] = pick(edit rng, labels)
    5 if word > 0 => { _ = lines[at].remove(word) }
    6 | 7 if word > 0 => lines[at][word] = wording(edit rng)
    8 if word > 0 => {
      (before, after) = (copy lines[at][word], wording(edit rng))
      for edit parts in lines {
        parts = parts.map(it => if it == before { after } else { it })
      }
    }
    else => lines[at].insert(word + 1, wording(edit rng))
  }
}

// An earlier text, and a revision of it.
pub fn pair(seed: u64) -> (Text, Text) {
  var rng = random.new(seed), lines = List<List<Text>>()
  for _ in 0..=rng.below(7) {
    is_copy = not lines.is_empty() and rng.below(4) == 0
    lines.push(if is_copy { copy lines[rng.below(lines.size)] } else { line(edit rng) })
  }

  earlier = lines.map(it => it.join("")).join("\n")
  for _ in 0..=rng.below(10) { revise(edit rng, edit lines) }
  (earlier, lines.map(it => it.join("")).join("\n"))
}
