// What each member can see or do, and what the other side can't tell.
import server/scenarios { anonymous, day, kill, start, wait }
import server/two_worlds
import ../main { with_server }
import ./steps {
  add_comment, adding, answer, mark_read, negotiate, numbers, open, preview, release, replacing,
  save_draft, sign_up, try_to_open,
}

test "a contract is seen by its two sides alone, and survives a crash" with scenarios {
  with_server(() => {
    (ann, bo, cy) = (sign_up("ann"), sign_up("bo"), sign_up("cy"))
    lease = open(ann, bo)
    kill()
    start([])
    expect ann.get(lease).text_at("other_side") == "bo"
    expect bo.get("/contracts").text_at("contracts.0.other_side") == "ann"
    expect cy.get(lease).status() == 404 and cy.get("/contracts").int_at("contracts.size") == 0
    expect try_to_open(ann, "ann").status() == 400 and try_to_open(ann, "nobody").status() == 400
  })
}

test "each side has its own draft and comments" with scenarios {
  with_server(() => {
    (ann, bo) = (sign_up("ann"), sign_up("bo"))
    lease = open(ann, bo)
    expect save_draft(ann, lease, "Rent is $900.").int_at("revision") == 1
    expect save_draft(ann, lease, "Rent is $950.").int_at("revision") == 2
    expect bo.get("{lease}/draft").status() == 404
    expect save_draft(bo, lease, "Rent is $700.").int_at("revision") == 1
    expect ann.get("{lease}/draft").text_at("text") == "Rent is $950."
    expect save_draft(ann, lease, "\n".repeat(20_000)).status() == 400

    comment = "{lease}/comments/{add_comment(ann, lease, "We'd take $800.").text_at("id")}"
    expect bo.get("{lease}/comments").int_at("comments.size") == 0
    expect bo.delete(comment).status() == 404
    expect ann.get("{lease}/comments").text_at("comments.0.text") == "We'd take $800."
    expect ann.delete(comment).status() == 204 and ann.delete(comment).status() == 404
  })
}

// This runs in two worlds, and Ann does her private work in only one. Then Bo and a guest try every
// route, and the test fails if they're sent anything different.
test "the other side can't tell that there's a draft or a comment" with scenarios {
  set_time_limit(3m)
  two_worlds.run(with_server, worlds => {
    (ann, bo) = (sign_up("ann"), sign_up("bo"))
    lease = open(ann, bo)
    _ = release(ann, lease, "Rent is $900.")

    // With no preview to copy, the test makes up more lists of declarations than it can send.
    _ = preview(ann, lease)
    _ = worlds.secretly(owner: ann, outsiders: [bo, anonymous()], () => {
      _ = add_comment(ann, lease, "We'd take $800.")
      save_draft(ann, lease, "Rent is $850.")
    })
  })
}

// The proofs in privacy.stet leave out a page's cursor, the read mark and the account routes.
test "a side's own comments and draft don't show what the other has written or read"
    with scenarios {
  set_time_limit(3m)
  two_worlds.run(with_server, worlds => {
    (ann, bo) = (sign_up("ann"), sign_up("bo"))
    lease = open(ann, bo)
    _ = release(bo, lease, "Rent is $700.")
    _ = add_comment(bo, lease, "We'd pay $750.")
    _ = preview(bo, lease)
    _ = worlds.secretly(owner: ann, outsiders: [bo], () => {
      _ = mark_read(ann, lease, 1)
      for text in ["Too low.", "We'd take $800."] { _ = add_comment(ann, lease, text) }
      save_draft(ann, lease, "Rent is $850.")
    })

    _ = add_comment(bo, lease, "Or even $850.")

    // Bo guesses Ann's wording, in a declaration and then in a release.
    expect release(bo, lease, "Rent is $750.", [replacing("700", "850")]).status() == 422
    expect bo.post("{lease}/draft/preview", "\{\}").status() == 200
    expect release(bo, lease, "Rent is $850.", [replacing("700", "850")]).status() == 201
    worlds.also_get(["{lease}/comments?limit=1", "{lease}/comments?limit=2"])
  })
}

test "the other side can't tell that there's an answer" with scenarios {
  set_time_limit(3m)
  two_worlds.run(with_server, worlds => {
    (ann, bo) = (sign_up("ann"), sign_up("bo"))
    lease = negotiate(ann, bo, "Rent is $900.", "Rent is $950.", [])
    _ = preview(ann, lease)
    _ = worlds.secretly(owner: bo, outsiders: [ann], () => answer(bo, lease, numbers([1])))
    expect answer(ann, lease, numbers([1])).status() == 200
  })
}

test "a declaration can't give away wording that wasn't released" with scenarios {
  with_server(() => {
    (ann, bo) = (sign_up("ann"), sign_up("bo"))
    lease = open(ann, bo)
    _ = release(ann, lease, "Rent is $900.")
    for stale in [replacing("900", "910"), replacing("910", "950"), adding("95")] {
      expect release(ann, lease, "Rent is $950.", [stale]).text_at("error") == "misquoted"
    }

    expect release(ann, lease, "Rent is $950.", [adding(" ")]).status() == 400
    expect bo.get(lease).int_at("latest") == 1
  })
}

test "an old session needs the password to delete the account" with scenarios {
  with_server(() => {
    ann = sign_up("ann")
    wait(day)
    expect ann.delete("/me").status() == 403
    expect ann.call("DELETE", "/me", `{"password":"ann password"}`).status() == 204
  })
}
