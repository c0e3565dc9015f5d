// Finds the clauses that begin with some words, without trying each of them.
import ./words { Word }

// The clauses' whole phrases in order, each with its clause's position. A space ends the last word
// too.
pub type Beginnings { sorted: List<(Text, Size)> }

pub fn Beginnings.new(phrases: [List<Text>]) -> Beginnings {
  var sorted = List<(Text, Size)>()
  for at, of_clause in phrases { sorted.append(of_clause.map(phrase => ("{phrase} ", at))) }
  sorted.sort()
  Beginnings { sorted }
}

pub fn Beginnings.find(self, opening: [Word]) -> List<Size> { @matches(opening).map(it => it.1) }

// Whether just one clause begins so. It has two phrases, with its label and without.
pub fn Beginnings.has_one(self, opening: [Word]) -> Bool {
  Set.of(@matches(opening).first_items(3).map(it => it.1)).size == 1
}

fn Beginnings.matches(self, opening: [Word]) -> [(Text, Size)] {
  from self

  phrase = "{words.phrase(opening)} "
  rest = @sorted[@sorted.partition_point(it => it.0 < phrase)..]
  rest[..rest.partition_point(it => it.0.starts_with(phrase))]
}
