// These tests break each rule in `State.rules` on purpose. The routes never do, so nothing else
// would notice if a rule were weakened or removed.

// Returns a State in which Ann and Bo share the contract "lease".
fn with_lease() -> State {
  var state = State {}
  open_contract(edit state, "lease")
  for member in ["ann", "bo"] {
    add_draft(edit state, member, "lease", "")
    add_comment(edit state, member, "0")
  }

  add_release(edit state, 1, "Rent is $900.")
  state
}

fn is_allowed(user_id: Str, make_edit: fn(edit State)) -> Bool {
  is_allowed_in(with_lease(), user_id, make_edit)
}

fn is_allowed_in(before: State, user_id: Str, make_edit: fn(edit State)) -> Bool {
  var after = copy before, tx = saved_state.fake_tx(user_id, Moment.epoch())
  make_edit(edit after)
  saved_state.run_rules(before, after, edit tx)
  tx.broken_rule is none
}

fn add_seat(edit state: State, member: Str, contract: Str, other: Str) {
  seat = Seat { title: "Lease", opened_by: "ann", other_id: other, other_name: other }
  state.seats.put((member, contract), Private(member, seat))
}

fn open_contract(edit state: State, contract: Str) {
  add_seat(edit state, "ann", contract, "bo")
  add_seat(edit state, "bo", contract, "ann")
}

fn add_draft(edit state: State, member: Str, contract: Str, text: Str) {
  state.drafts.put((member, contract), Private(member, Draft { revision: 1, text }))
}

fn add_comment(edit state: State, member: Str, id: Str) {
  comment = Comment { text: "Hold firm.", written_at: Moment.epoch() }
  state.comments.put((member, "lease", id), Private(member, comment))
}

fn add_release(edit state: State, version: Int, text: Str) {
  release = Release { author: "bo", text, declared: [], released_at: Moment.epoch() }
  state.releases.put(("lease", version), Private("lease", release))
}

test "only a side can release, and a release never changes" {
  expect is_allowed("bo", state => add_release(edit state, 2, "Rent is $950."))
  expect not is_allowed("cy", state => add_release(edit state, 2, "Rent is $950."))
  expect not is_allowed("bo", state => add_release(edit state, 1, "Rent is $950."))
  expect not is_allowed("bo", state => state.releases.remove(("lease", 1)))
}

test "drafts and comments belong to whoever writes them" {
  expect is_allowed("ann", state => add_draft(edit state, "ann", "lease", "new"))
  expect not is_allowed("bo", state => add_draft(edit state, "ann", "lease", "new"))
  expect not is_allowed("bo", state => state.comments.remove(("ann", "lease", "0")))

  readable_by_bo = Private("bo", Draft { revision: 2, text: "" })
  expect not is_allowed("ann", state => state.drafts.put(("ann", "lease"), readable_by_bo))
}

test "saving a draft or a comment changes no seat or release" {
  expect not is_allowed("ann", state => {
    add_comment(edit state, "ann", "1")
    add_release(edit state, 2, "Hold firm.")
  })

  expect not is_allowed("ann", state => {
    add_draft(edit state, "ann", "lease", "new")
    open_contract(edit state, "new")
  })
}

test "a member has at most 10,000 comments and 100 MB of text" {
  expect is_allowed("ann", state => for i in 1..10_000 { add_comment(edit state, "ann", "{i}") })
  expect not is_allowed(
    "ann",
    state => for i in 1..10_001 { add_comment(edit state, "ann", "{i}") },
  )

  text = "a".repeat(500_000)
  expect is_allowed("ann", state => for i in 0..200 { add_draft(edit state, "ann", "{i}", text) })
  expect not is_allowed(
    "ann",
    state => for i in 0..201 { add_draft(edit state, "ann", "{i}", text) },
  )
}

test "the other side's comments and drafts use none of a member's quota" {
  var full = with_lease()
  text = "a".repeat(500_000)
  for i in 1..10_000 { add_comment(edit full, "ann", "{i}") }
  for i in 0..200 { add_draft(edit full, "ann", "{i}", text) }

  expect not is_allowed_in(full, "ann", state => add_comment(edit state, "ann", "new"))
  expect is_allowed_in(full, "bo", state => add_comment(edit state, "bo", "new"))
  expect is_allowed_in(full, "bo", state => add_draft(edit state, "bo", "lease", text))
}

test "nobody can seat a third member, or unseat the other side" {
  expect is_allowed("ann", state => open_contract(edit state, "sale"))
  expect is_allowed("ann", state => state.seats.remove(("ann", "lease")))
  expect not is_allowed("ann", state => add_seat(edit state, "cy", "lease", "ann"))
  expect not is_allowed("cy", state => add_seat(edit state, "cy", "lease", "ann"))
  expect not is_allowed("ann", state => state.seats.remove(("bo", "lease")))
}

test "a contract can't be opened with three sides, for others, or over old releases" {
  expect not is_allowed("ann", state => {
    open_contract(edit state, "sale")
    add_seat(edit state, "cy", "sale", "ann")
  })

  expect not is_allowed("cy", state => open_contract(edit state, "sale"))

  var abandoned = State {}
  add_release(edit abandoned, 1, "Rent is $900.")
  expect not is_allowed_in(abandoned, "ann", state => open_contract(edit state, "lease"))
}

test "a member opens at most 5,000 contracts" {
  expect is_allowed("ann", state => for i in 1..5_000 { open_contract(edit state, "{i}") })
  expect not is_allowed("ann", state => for i in 0..5_000 { open_contract(edit state, "{i}") })
}

test "a removed member's rows are deleted, and nobody else's are" {
  var state = with_lease(), tx = saved_state.fake_tx("ann", Moment.epoch())
  state.remove_member(edit tx, "ann")
  expect state.seats.all().keys() == [("bo", "lease")]
  expect state.drafts.all().keys() == [("bo", "lease")]
  expect state.comments.all().keys() == [("bo", "lease", "0")]
  expect state.releases.size() == 1

  state.leave("bo", "lease")
  expect state.releases.size() == 0
}
