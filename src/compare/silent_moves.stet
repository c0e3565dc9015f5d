// Follows each clause's place through several releases. A silent move is recorded once, here, but
// comparing the first text with the last can show it in three ways, which `Suspects` lists.
import ./comparison { Comparison, MovedClause }

// Where a clause first appeared, which names it in every later version. The first version is 0.
pub data Birth { version: Int = 0, line: Size }

// A clause that's declared to replace another whole takes on that one's `birth`. Where its own line
// was `written` tells the two apart.
pub data Identity { birth: Birth, written: Birth }

// A clause that's in both texts of a release, with its `line` in the earlier one.
data Kept { identity: Identity, line: Size, motion: Motion }

type Motion =
  | stayed
  | moved_openly
  | moved_silently(old_phrase: Text, new_phrase: Text)
  | swapped_silently  // It seems to have stayed, but changed places with one that moved silently.

fn Kept.is_silent(self) -> Bool { @motion is :moved_silently(_, _) | :swapped_silently }

// What each release kept, in its released order.
pub type MoveLog { releases: List<List<Kept>> }

pub fn MoveLog.new() -> MoveLog { MoveLog { releases: [] } }

// Takes the next release's differences, and the identity of each of its `kept_lines`.
pub fn MoveLog.record(edit self, release: Comparison, identities: [Identity]) {
  require identities.size == release.kept_lines.size

  moves =
    Map.of_pairs(List.filled_by(release.moves.size, at => (release.moves[at].before.line, at)))
  var kept = List.filled_by(identities.size, at => {
    line = release.kept_lines[at].0
    Kept {
      identity: identities[at],
      line,
      motion: moves.get(line).map(i => motion_of(release.moves[i])) else :stayed,
    }
  })

  // Where two neighbors changed places silently, either may be the one that was moved.
  earlier = kept.map(it => it.line).sorted()
  for at in 1..kept.size {
    next_line = earlier.get(earlier.partition_point(line => line <= kept[at].line))
    if next_line != kept[at - 1].line { continue }
    for (one, other) in [(at - 1, at), (at, at - 1)] {
      if kept[one].is_silent() and kept[other].motion is :stayed {
        kept[other].motion = :swapped_silently
      }
    }
  }

  @releases.push(kept)
}

fn motion_of(moved: MovedClause) -> Motion {
  if moved.is_declared { return :moved_openly }
  :moved_silently(moved.before.least_phrase(), moved.after.least_phrase())
}

// The clauses whose difference between the first text and the last may be a silent move's doing.
pub data Suspects {
  // 1. It's heard as a move, of the line that moved or of one that it passed. These are those
  //    lines,
  // by where they were `written`.
  displaced: Set<Birth> = Set(),

  // 2. It's heard as a clause that came, went or took another's place, because some release added,
  // removed or rewrote that clause openly. These are the ones that moved, by `birth`. Those that
  // one passed are here too if it seems to have stayed, since then nothing else shows the move.
  slipped: Set<Birth> = Set(),

  // 3. It's heard as the going or the coming of an identical clause, which was taken for the one
  //    that
  // moved. These are the words that each had when it did.
  old_phrases: Set<Str> = Set(),
  new_phrases: Set<Str> = Set(),
}

// `stayed` are the clauses that seem to have stayed put from the first text to the last.
pub fn MoveLog.suspects(self, stayed: Set<Birth>) -> Suspects {
  var found = Suspects {}
  for kept in @releases {
    for it in reordered(kept, it => it.is_silent()) { found.displaced.add(it.written) }

    for it in kept {
      if it.is_silent() { found.slipped.add(it.identity.birth) }
      if it.motion is :moved_silently(old_phrase, new_phrase) {
        found.old_phrases.add(old_phrase)
        found.new_phrases.add(new_phrase)
      }
    }

    for it in reordered(kept, it => it.is_silent() and stayed.has(it.identity.birth)) {
      found.slipped.add(it.birth)
    }
  }

  found
}

// The clauses that are movers, and those that they passed, since another comparison may take either
// for the one that moved. One whose own move was declared is let off.
fn reordered(kept: [Kept], is_mover: fn(Kept) -> Bool) -> List<Identity> {
  var is_passed = List.filled(kept.size, false), highest = -1, lowest = Int.max_value()
  for at, it in kept {
    if is_mover(it) { highest = max(highest, it.line) }
    is_passed[at] = it.line <= highest
  }

  var found = List<Identity>()
  for at, it in reverse kept {
    if is_mover(it) { lowest = min(lowest, it.line) }
    if (is_passed[at] or it.line >= lowest) and it.motion is not :moved_openly {
      found.push(it.identity)
    }
  }

  found
}
