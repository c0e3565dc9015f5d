// Finds a list of declarations that admits to all of a draft's changes.
import ./comparison { Version }
import ./declarations { Declaration }
import ./quoting

pub fn declarations_for(earlier: Str, draft: Str) -> List<Declaration> {
  (before, after) = (Version(earlier), Version(draft))
  found = comparison.compare(before, after, declarations.hints([], after.clauses))
  quoting.declare(found, after.clauses)
}
