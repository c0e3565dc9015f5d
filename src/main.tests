// These tests run the real server on a simulated network, disk and clock.
import json
import server/access_test { Customer }
import server/request_search
import server/scenarios { Reply, TestClient, anonymous, as_user, day, kill, start, wait }

fn with_server(scenario: fn()) { scenarios.run(main, scenario) }

fn sign_up(name: Str) -> TestClient {
  as_user(name).with_login(anonymous().post("/join", "name={name}&password={name}+password", :form))
}

fn log_in(name: Str) -> TestClient {
  as_user(name)
    .with_login(anonymous().post("/login", "name={name}&password={name}+password", :form))
}

fn try_to_open(opener: TestClient, other_side: Str) -> Reply {
  title = "Lease of {opener.name}"
  opener.post(
    "/contracts",
    json.object().put("title", title).put("other_side", other_side).finish(),
  )
}

// Returns the new contract's path.
fn open(opener: TestClient, other: TestClient) -> Text {
  "/contracts/{try_to_open(opener, other.name).text_at("id")}"
}

test "a contract is seen by its two sides alone, and survives a crash" with scenarios {
  with_server(() => {
    (ann, bo, cy) = (sign_up("ann"), sign_up("bo"), sign_up("cy"))
    lease = open(ann, bo)
    kill()
    start([])
    expect ann.get(lease).text_at("other_side") == "bo"
    expect bo.get("/contracts").text_at("contracts.0.other_side") == "ann"
    expect cy.get(lease).status() == 404 and cy.get("/contracts").int_at("contracts.size") == 0
    expect try_to_open(ann, "ann").status() == 400 and try_to_open(ann, "nobody").status() == 400
  })
}

// A customer is a member, who negotiates with a partner of their own.
fn set_up_customer(name: Str) -> Customer {
  (owner, partner, spare) = (sign_up(name), sign_up("{name}-partner"), log_in(name))
  _ = open(owner, partner)
  Customer {
    people: [owner, partner],
    leavers: [(spare, spare.new_request("POST", "/logout", ""))],
  }
}

// This finds every route by itself, and fails if one customer can see or change another's data.
test "each route keeps customers apart" with scenarios {
  set_time_limit(5m)

  // A member may open a contract with anyone whose name they know.
  access_test.run(with_server, set_up_customer, [:shared_input("POST /contracts", "other_side")])
}

// This sends thousands of generated requests, and fails if one breaks a rule in state.stet, causes
// a panic or gets a 500.
test "no sequence of requests breaks a rule" (seed: request_search.Seed) with scenarios {
  request_search.run(with_server, seed, set_up_customer)
}

test "an old session needs the password to delete the account" with scenarios {
  with_server(() => {
    ann = sign_up("ann")
    wait(day)
    expect ann.delete("/me").status() == 403
    expect ann.call("DELETE", "/me", `{"password":"ann password"}`).status() == 204
  })
}
