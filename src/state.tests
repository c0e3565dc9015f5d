// These tests break each rule in `State.rules` on purpose. The routes never do, so nothing else
// would notice if a rule were weakened or removed.

// Returns a State in which Ann and Bo share the contract "lease".
fn with_lease() -> State {
  var state = State {}
  open_contract(edit state, "lease")
  state
}

fn is_allowed(user_id: Str, make_edit: fn(edit State)) -> Bool {
  before = with_lease()
  var after = copy before, tx = saved_state.fake_tx(user_id, Moment.epoch())
  make_edit(edit after)
  saved_state.run_rules(before, after, edit tx)
  tx.broken_rule is none
}

fn add_seat(edit state: State, member: Str, contract: Str, other: Str) {
  seat = Seat { title: "Lease", opened_by: "ann", other_id: other, other_name: other }
  state.seats.put((member, contract), Private(member, seat))
}

fn open_contract(edit state: State, contract: Str) {
  add_seat(edit state, "ann", contract, "bo")
  add_seat(edit state, "bo", contract, "ann")
}

test "a side can't seat a third member, or unseat the other side" {
  expect is_allowed("ann", state => open_contract(edit state, "sale"))
  expect is_allowed("ann", state => state.seats.remove(("ann", "lease")))
  expect not is_allowed("ann", state => add_seat(edit state, "cy", "lease", "ann"))
  expect not is_allowed("ann", state => state.seats.remove(("bo", "lease")))
}

test "a member opens at most 5,000 contracts" {
  expect is_allowed("ann", state => for i in 1..5_000 { open_contract(edit state, "{i}") })
  expect not is_allowed("ann", state => for i in 0..5_000 { open_contract(edit state, "{i}") })
}

test "a removed member's rows are deleted, and nobody else's are" {
  var state = with_lease(), tx = saved_state.fake_tx("ann", Moment.epoch())
  state.remove_member(edit tx, "ann")
  expect state.seats.all().keys() == [("bo", "lease")]
}
