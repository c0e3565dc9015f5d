// Picks out the changes that touch one clause.
import ./account
import ./changes { Change, Kind }
import ./edits { Edit }
import ./outline { Part, Place }
import ./undoing

// Says whether each of the changes from `earlier` to `released` touches the clause of this number.
// Returns none if that clause has no line in either version.
pub fn touching(earlier: Str, released: Str, listed: [Change], number: Str) -> List<Bool>? {
  spec compared = Versions(earlier, released, listed)
  claim (result is none)
    == every place in outline.read(earlier) + outline.read(released) { not place.is_in(number) }

  // No change to one of the clause's own lines is left out, and a change of spacing always is.
  claim if result is some(touches) {
    touches.size == listed.size and every at, change in listed {
      if change.kind is :respaced {
        not touches[at]
      } else {
        touches[at] or every made in change.edits { not compared.is_at(number, change.kind, made) }
      }
    }
  }

  versions = Versions(earlier, released, listed)
  if not versions.has_clause(number) { return none }

  scope = versions.scope_of(number)
  listed.map(change => change.edits.any(made => scope.has(change.kind, made)))
}

data Versions {
  before: List<Place>,
  after: List<Place>,
  became: List<Size?>,         // The released line of each earlier one, unless it was removed.
  came_from: Map<Size, Size>,  // The same the other way.

  // The earlier lines that are heard as moved, and as renumbered.
  moved: Set<Size>,
  renumbered: Set<Size>,
}

fn Versions.new(earlier: Str, released: Str, listed: [Change]) -> Versions {
  before = outline.read(earlier)
  became = undoing.released_lines(before.size, account.all_edits(listed))
  var came_from = Map<Size, Size>(), moved = Set<Size>(), renumbered = Set<Size>()
  for line, destination in became { came_from[destination else continue] = line }
  for change in listed {
    for made in change.edits {
      if made is :move(it) { moved.add(it.line) }
      if made is :rewrite(it) and change.kind is :renumbered { renumbered.add(it.line) }
    }
  }

  Versions { before, after: outline.read(released), became, came_from, moved, renumbered }
}

fn Versions.has_clause(self, number: Str) -> Bool {
  @before.any(it => it.is_in(number)) or @after.any(it => it.is_in(number))
}

// Whether the edit is to a line that's in the clause now, or removes, moves or renumbers one that
// was.
spec fn Versions.is_at(self, number: Str, kind: Kind, made: Edit) -> Bool {
  match made {
    :add(it) => is_line_of(number, @after, it.to_line)
    :remove(it) => is_line_of(number, @before, it.line)
    :move(it) => is_line_of(number, @before, it.line) or is_line_of(number, @after, it.to_line)
    :rewrite(it) => (kind is :renumbered and is_line_of(number, @before, it.line))
      or (it.line < @before.size
        and @became.get(it.line) is some(some(to_line))
        and is_line_of(number, @after, to_line))
  }
}

spec fn is_line_of(number: Str, places: [Place], line: Int) -> Bool {
  places.get(line) is some(place) and any nesting in place.nestings {
    any part in nesting.parts { part.number == number }
  }
}

// The lines at which each kind of edit touches a clause. `arriving` are lines of the released text,
// and the rest are lines of the earlier one.
data Scope {
  reworded: Set<Size> = Set(),
  renumbered: Set<Size> = Set(),
  leaving: Set<Size> = Set(),
  arriving: Set<Size> = Set(),
}

fn Scope.has(self, kind: Kind, made: Edit) -> Bool {
  if kind is :respaced { return false }

  match made {
    :rewrite(it) => @reworded.has(it.line) or (kind is :renumbered and @renumbered.has(it.line))
    :remove(it) => @leaving.has(it.line)
    :add(it) => @arriving.has(it.to_line)
    :move(it) => @leaving.has(it.line) or @arriving.has(it.to_line)
  }
}

spec fn Scope.includes(self, other: Scope) -> Bool {
  (every line in other.reworded { @reworded.has(line) })
    and (every line in other.renumbered { @renumbered.has(line) })
    and (every line in other.leaving { @leaving.has(line) })
    and (every line in other.arriving { @arriving.has(line) })
}

fn Versions.scope_of(self, number: Str) -> Scope {
  claim every to_line in 0..@after.size {
    if is_line_of(number, @after, to_line) { result.arriving.has(to_line) }
  }

  claim every line in 0..@before.size { @is_covered(result, number, line) }

  var scope = Scope {}
  for to_line, place in @after {
    invariant every done in 0..to_line {
      if is_line_of(number, @after, done) { scope.arriving.has(done) }
    }

    if place.is_in(number) { scope.arriving.add(to_line) }
  }

  // The second loop only adds to the scope, so the lines that arrive stay in it.
  spec own = scope
  former = @renumbered_as(number).union(@carried_over_to(number))
  for line, place in @before {
    invariant scope.includes(own)
    invariant every done in 0..line { @is_covered(scope, number, done) }

    old_rung = place.find(it => it.number == number or former.has(it))
    if old_rung is not none {
      scope.renumbered.add(line)
      scope.leaving.add(line)
    }

    to_line = @became[line] else continue
    new_rung = @after[to_line].find(it => it.number == number)
    if new_rung is not none { scope.reworded.add(line) }

    keeps_number = new_rung is not none and place.is_in(number)
    if keeps_number { continue }

    nesting = [old_rung, new_rung].filter_map(it => it?.nesting).min() else continue
    @add_causes(edit scope, line, to_line, nesting)
  }

  // A new number that could be a quantity, or isn't the first on its line, is heard as a rewording.
  for line in scope.renumbered {
    has_new_label = @after[@became[line] else continue].label != @before[line].label
    if has_new_label and not @renumbered.has(line) { scope.reworded.add(line) }
  }

  scope
}

spec fn Versions.is_covered(self, scope: Scope, number: Str, line: Size) -> Bool {
  is_in = @became.get(line) is some(some(to_line)) and is_line_of(number, @after, to_line)
  (not is_in or scope.reworded.has(line))
    and (not is_line_of(number, @before, line)
      or (scope.renumbered.has(line) and scope.leaving.has(line)))
}

// A line can pass into or out of a clause with no edit of its own, when a line that it's under is
// renumbered, or comes or goes. One that moved is under other lines just because of that. Only
// the outermost `nesting` that has it in the clause, in either version, decides.
fn Versions.add_causes(self, edit scope: Scope, line: Size, to_line: Size, nesting: Size) {
  claim scope.includes(old scope)

  old_lines = @before[line].nestings[nesting].under
  new_lines = @after[to_line].nestings[nesting].under
  has_stayed = not @moved.has(line)
  for above in old_lines {
    is_still_above = @became[above] is some(now) and new_lines.has(now)
    if is_still_above or has_stayed { scope.renumbered.add(above) }
    if has_stayed and not is_still_above { scope.leaving.add(above) }
  }

  for above in new_lines {
    origin = @came_from.get(above)
    if not has_stayed or (origin is some(it) and old_lines.has(it)) { continue }
    scope.arriving.add(above)
    if origin is some(it) { scope.renumbered.add(it) }
  }
}

// The earlier clauses whose first line now begins a clause of this number.
fn Versions.renumbered_as(self, number: Str) -> Set<Part> {
  var found = Set<Part>()
  for line, place in @before {
    to_line = @became[line] else continue
    depth = @after[to_line].begun(to_line).find_where(it => it.number == number) else continue
    if place.begun(line).get(depth) is some(part) { found.add(part) }
  }

  found
}

// Where there's no such line, as with 2.1 and 2.2 under no "2.", an earlier clause has taken the
// number if the two have most of their remaining lines in common.
fn Versions.carried_over_to(self, number: Str) -> Set<Part> {
  var old_sizes = Map<Part, Int>(), new_sizes = Map<Part, Int>(), shared = Map<(Part, Part), Int>()
  for line, place in @before {
    now = @after[@became[line] else continue]
    for part in place.parts() { old_sizes.increment(part) }

    rung = now.find(it => it.number == number) else continue
    taken = now.nestings[rung.nesting].parts[rung.depth]
    new_sizes.increment(taken)
    if place.part_at(rung) is some(part) { shared.increment((part, taken)) }
  }

  var found = Set<Part>()
  for (before, after), count in shared {
    has_first_line = (before.start is some(line) and @became[line] is not none)
      or (after.start is some(to_line) and @came_from.has(to_line))
    is_most = 2 * count > old_sizes[before] and 2 * count > new_sizes[after]
    if is_most and not has_first_line { found.add(before) }
  }

  found
}
