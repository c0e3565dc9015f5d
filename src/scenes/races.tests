// Requests that race with each other, or meet a crash and are retried.
import tasks
import server/scenarios { day, wait }
import ../main { with_server }
import ./steps {
  add_comment, after_offer, answer, draft_of, numbers, open, refusal, release_revision,
  revised_offer, save_draft, sign_up, try_to_open,
}

test "when both sides release at once, only one succeeds" with scenarios {
  with_server(() => {
    sides = [sign_up("ann"), sign_up("bo")]
    lease = open(sides[0], sides[1])
    for side in sides { _ = save_draft(side, lease, "{side.name} pays nothing.") }
    statuses = simulate(
      only: [],
      () => tasks.map_index(2, i => release_revision(sides[i], lease, 1).status()),
    )
    expect statuses.sorted() == [201, 409]
  })
}

test "a member who leaves just as a contract is opened with them keeps no seat in it"
    with scenarios {
  with_server(() => {
    (ann, bo) = (sign_up("ann"), sign_up("bo"))
    replies = simulate(only: [], () => tasks.map_index(2, i => if i == 0 {
      bo.delete("/me")
    } else {
      try_to_open(ann, "bo")
    }))

    wait(day)
    expect replies[0].status() == 204
    expect replies[1].status() == 400
      or ann.get("/contracts").json_at("contracts.0.other_side_left") == "true"
  })
}

// While an earlier write waits for a slow disk, the deletion and then the opening line up behind
// it.
test "a member who is deleted while an opening waits its turn keeps no seat" with scenarios {
  with_server(() => {
    (ann, bo, cy) = (sign_up("ann"), sign_up("bo"), sign_up("cy"))
    scenarios.set_disk_fault(:slow(1s))
    replies = tasks.map_index(3, i => {
      wait(100ms * i)
      match i {
        0 => cy.post("/logout", "")
        1 => bo.delete("/me")
        else => try_to_open(ann, "bo")
      }
    })

    scenarios.set_disk_fault(:ok)
    wait(day)
    expect replies[1].status() == 204
    expect replies[2].status() == 400
      or ann.get("/contracts").json_at("contracts.0.other_side_left") == "true"
  })
}

// This runs many times, each with a different crash, power loss or disk fault.
test "whatever fails, an acknowledged release is kept and a retry doesn't repeat it"
    with scenarios {
  with_server(() => {
    (ann, bo) = (sign_up("ann"), sign_up("bo"))
    lease = open(ann, bo)
    _ = save_draft(ann, lease, "Rent is $900.")
    sender = ann.with_header("idempotency-key", "first")
    reply = simulate(() => release_revision(sender, lease, 1))
    if reply.end is :status(201) { expect bo.get(lease).int_at("latest") == 1 }
    expect release_revision(sender, lease, 1).int_at("version") == 1
    expect bo.get(lease).int_at("latest") == 1
  })
}

test "wording that's saved while an answer is worked out isn't lost" with scenarios {
  after_offer((_, bo, sale) => {
    replies = simulate(only: [], () => tasks.map_index(2, i => if i == 0 {
      answer(bo, sale, numbers([2]))
    } else {
      save_draft(bo, sale, "1. Buyer pays $1.")
    }))

    expect draft_of(bo, sale) == "1. Buyer pays $1."
    expect replies[1].int_at("revision") == 2 or refusal(replies[0]) == "409 draft_in_use"
  })
}

test "of two answers at once, only one is saved" with scenarios {
  after_offer((_, bo, sale) => {
    statuses =
      simulate(only: [], () => tasks.map_index(2, i => answer(bo, sale, numbers([i + 1])).status()))
    expect statuses.sorted() == [200, 409]
  })
}

// While an earlier write waits for a slow disk, the release and then the answer line up behind it.
test "a release that arrives while an answer waits its turn stops the answer" with scenarios {
  after_offer((ann, bo, sale) => {
    revision = save_draft(ann, sale, "1. Buyer pays $999.").int_at("revision")
    scenarios.set_disk_fault(:slow(1s))
    replies = tasks.map_index(3, i => {
      wait(100ms * i)
      match i {
        0 => add_comment(ann, sale, "Raise it.")
        1 => release_revision(ann, sale, revision)
        else => answer(bo, sale, "[]")
      }
    })

    expect replies[1].status() == 201 and refusal(replies[2]) == "409 not_latest"
  })
}

test "whatever fails, an answer that's retried is saved once" with scenarios {
  after_offer((_, bo, sale) => {
    sender = bo.with_header("idempotency-key", "answer")
    _ = simulate(() => answer(sender, sale, numbers([2])))
    expect answer(sender, sale, numbers([2])).int_at("revision") == 1
    expect draft_of(bo, sale) == revised_offer.replace("950", "900")
  })
}
