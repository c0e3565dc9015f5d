// Finds a list of declarations that admits to all of a draft's changes. What's declared steers the
// comparison, so a list is tried as the other side's account would try it, and mended until it
// fits.
import ./comparison { Comparison, Document }
import ./covering { Effort }
import ./declarations { Declaration, Statement, Unfound }
import ./quoting { Style }
import ./words

// How often a list is added to. Each time takes a comparison, so long texts get fewer.
const max_mendings = 8
const max_mendings_if_long = 3
const long_text_bytes = 100_000

// Returns the list that left the least undeclared, of those that were found in full.
pub fn declarations_for(earlier: Str, draft: Str) -> List<Declaration> {
  (before, after) = (Document(earlier), Document(draft))
  is_long = max(earlier.size, draft.size) > long_text_bytes
  mendings = if is_long { max_mendings_if_long } else { max_mendings }
  var declared = List<Declaration>(), best = List<Declaration>(), fewest_left = Int.max_value()
  var is_mending = true  // The later turns only drop what isn't found.
  for turn in 0..2 * mendings {
    var effort = Effort(declarations.max_word_comparisons)
    (found, fitting) = tried(before, after, declared, edit effort)
    is_all_found = fitting.size == declared.size
    if is_all_found and found.undeclared_count() < fewest_left {
      best = copy declared
      fewest_left = found.undeclared_count()
    }

    // If an account can't check this much, it's no use to declare more.
    if turn == mendings or effort.is_spent() { is_mending = false }
    style = Style { is_whole: turn >= 2, moves_neighbor: turn % 4 >= 2 }
    next = if is_mending {
      quoting.completed(fitting, found, after.clauses, style)
    } else {
      fitting
    }

    if is_all_found and next == declared { break }
    declared = next
  }

  best
}

// Returns the differences with the declared ones marked, and the declarations that were found.
fn tried(
  before: Document,
  after: Document,
  declared: [Declaration],
  edit effort: Effort,
) -> (Comparison, List<Declaration>) {
  from before, after

  statements = declared.map(declaration => Statement { declaration })
  var found = comparison.compare(before, after, declarations.hints(statements, after.clauses))
  unfound = declarations.mark(edit found, statements, edit effort)
  (found, without(unfound, declared))
}

// Of several that are the same, only as many go as weren't found.
fn without(unfound: Unfound, declared: [Declaration]) -> List<Declaration> {
  var strays = Map<(Text, Text?), Int>(), kept = List<Declaration>()
  for it in unfound.admissions {
    strays.increment((words.phrase(it.before), some(words.phrase(it.after))))
  }

  for opening in unfound.moves { strays.increment((words.phrase(opening), none)) }
  for declaration in declared {
    edit count = strays.get_or_insert(quotations(declaration), 0)
    if count > 0 { count -= 1 } else { kept.push(declaration) }
  }

  kept
}

// The old wording and the new, or else how a moved clause begins.
fn quotations(declaration: Declaration) -> (Text, Text?) {
  match declaration {
    :replace(it) => (spelled(it.before), spelled(it.after))
    :add(it) => ("", spelled(it.text))
    :remove(it) => (spelled(it.text), "")
    :move(it) => (spelled(it.text), none)
    :renumber => ("", none)
  }
}

fn spelled(quotation: Str) -> Text { words.phrase(words.split(quotation)) }
