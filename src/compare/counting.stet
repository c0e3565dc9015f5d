// Tells whether a number belongs to a contract's numbering, by the ones above it.

// A drafter may repeat a number, or skip a couple.
const max_step = 3

// The parts of the latest clause's number, and of the latest that fit.
pub type Count { latest: List<Int>, fitting: List<Int> }

pub fn Count.new() -> Count { Count { latest: [], fitting: [] } }

// A Roman numeral leaves the count alone, since "4.1" can follow "3.7" and "Article IV".
pub fn Count.enter(edit self, number: Str) {
  parts = parts_of(number)
  if parts.is_empty() { return }
  if parts.size == 1 or @fits(number) { @fitting = parts }
  @latest = parts
}

// A numbering can start again from 1.1, as in a schedule, and an extract can start from 3.1.
pub fn Count.fits(self, number: Str) -> Bool {
  parts = parts_of(number)
  start = if @latest.is_empty() { parts.first_items(1) } else { parts[..0] }
  is_near(start, parts) or @goes_on_to(number)
}

pub fn Count.goes_on_to(self, number: Str) -> Bool {
  parts = parts_of(number)
  is_near(@latest, parts) or is_near(@fitting, parts)
}

pub fn Count.is_next(self, number: Str) -> Bool {
  parts = parts_of(number)
  step(@latest, parts)?.by == 1 or step(@fitting, parts)?.by == 1
}

fn parts_of(number: Str) -> List<Int> { number.split('.').filter_map(part => part.to_int()) }

pub fn is_near(previous: [Int], next: [Int]) -> Bool {
  step(previous, next) is some(it) and 0 <= it.by <= max_step
}

// Whether a listener who counts on from `previous` would get to `next`. A drafter can go from 1.1
// to 2.0, so that fits a numbering, but a listener would expect 2 or 2.1.
pub fn counts_on(previous: [Int], next: [Int]) -> Bool {
  step(previous, next) is some(it) and it.by == 1 and not it.starts_from_zero
}

// One level of a number goes up `by` so much, and those below it start afresh, from 1 or from 0.
data Step { by: Int, starts_from_zero: Bool }

// From 3.2, each of 3.3, 3.2.1, 4, 4.0 and 4.1 is a step of 1. There's none to 4.2, whose lower
// level doesn't start afresh.
fn step(previous: [Int], next: [Int]) -> Step? {
  require not next.is_empty()

  var shared = 0
  while shared < next.size - 1 and previous.get(shared) == next[shared] { shared += 1 }
  lower = next[shared + 1..]
  if lower.any(part => part > 1) { return none }
  Step { by: next[shared] - (previous.get(shared) else 0), starts_from_zero: lower.has(0) }
}
