// These tests try every route of the real server, on a simulated network, disk and clock. The tests
// of each subject are in scenes/.
import server/access_test { Customer }
import server/request_search
import server/scenarios
import ./scenes/steps {
  add_comment, adding, answer, log_in, mark_read, moving, open, preview, release, removing,
  renumbering, replacing, save_draft, sign_up,
}

pub fn with_server(scenario: fn()) { scenarios.run(main, scenario) }

// A customer is a member, who negotiates with a partner of their own.
fn set_up_customer(name: Str) -> Customer {
  (owner, partner, spare) = (sign_up(name), sign_up("{name}-partner"), log_in(name))
  lease = open(owner, partner)
  _ = release(partner, lease, "{name} pays $950.\n1. Title passes to {name}.")
  _ = mark_read(owner, lease, 1)
  _ = release(owner, lease, "{name} pays $900.\n1. Title passes to {name}.", [
    replacing("950", "900", everywhere: true),
    renumbering(),
    adding("900"),
    removing("950"),
    moving("pays"),
  ])
  _ = save_draft(owner, lease, "{name} pays $925.")
  _ = preview(owner, lease)
  _ = answer(partner, lease, `[{"change":1,"in":"paragraph 1"},{"change":1}]`)
  for route in ["changes", "changes/spoken"] { _ = owner.get("{lease}/{route}?from=1&to=2") }
  expect owner.get("{lease}/changes/spoken?from=1&to=2&clause=1").status() == 200
  _ = add_comment(owner, lease, "{name} would pay more.")
  Customer {
    people: [owner, partner],
    leavers: [(spare, spare.new_request("POST", "/logout", ""))],
  }
}

// This finds every route by itself, and fails if one customer can see or change another's data.
test "each route keeps customers apart" with scenarios {
  set_time_limit(5m)

  // A member may open a contract with anyone whose name they know.
  access_test.run(with_server, set_up_customer, [:shared_input("POST /contracts", "other_side")])
}

// This sends thousands of generated requests, and fails if one breaks a rule in state.stet, causes
// a panic or gets a 500.
test "no sequence of requests breaks a rule" (seed: request_search.Seed) with scenarios {
  request_search.run(with_server, seed, set_up_customer)
}
