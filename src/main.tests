// These tests run the real server on a simulated network, disk and clock.
import tasks
import server/access_test { Customer }
import server/request_search
import server/scenarios { Reply, TestClient, anonymous, as_user, day, kill, start, wait }
import server/two_worlds
import ./scenes/steps {
  add_comment, adding, after_offer, after_two_releases, all_but_the_negation, answer, draft_of,
  expect_heard_as, heard, heard_of, in_lines, log_in, mark_read, moving, negotiate, numbers, offer,
  open, preview, refusal, release, release_revision, removing, renumbering, replacing,
  revised_offer, save_draft, second_heading, sign_up, texts_at, try_to_open,
}

pub fn with_server(scenario: fn()) { scenarios.run(main, scenario) }

test "a contract is seen by its two sides alone, and survives a crash" with scenarios {
  with_server(() => {
    (ann, bo, cy) = (sign_up("ann"), sign_up("bo"), sign_up("cy"))
    lease = open(ann, bo)
    kill()
    start([])
    expect ann.get(lease).text_at("other_side") == "bo"
    expect bo.get("/contracts").text_at("contracts.0.other_side") == "ann"
    expect cy.get(lease).status() == 404 and cy.get("/contracts").int_at("contracts.size") == 0
    expect try_to_open(ann, "ann").status() == 400 and try_to_open(ann, "nobody").status() == 400
  })
}

test "each side has its own draft and comments" with scenarios {
  with_server(() => {
    (ann, bo) = (sign_up("ann"), sign_up("bo"))
    lease = open(ann, bo)
    expect save_draft(ann, lease, "Rent is $900.").int_at("revision") == 1
    expect save_draft(ann, lease, "Rent is $950.").int_at("revision") == 2
    expect bo.get("{lease}/draft").status() == 404
    expect save_draft(bo, lease, "Rent is $700.").int_at("revision") == 1
    expect ann.get("{lease}/draft").text_at("text") == "Rent is $950."
    expect save_draft(ann, lease, "\n".repeat(20_000)).status() == 400

    comment = "{lease}/comments/{add_comment(ann, lease, "We'd take $800.").text_at("id")}"
    expect bo.get("{lease}/comments").int_at("comments.size") == 0
    expect bo.delete(comment).status() == 404
    expect ann.get("{lease}/comments").text_at("comments.0.text") == "We'd take $800."
    expect ann.delete(comment).status() == 204 and ann.delete(comment).status() == 404
  })
}

// This runs in two worlds, and Ann does her private work in only one. Then Bo and a guest try every
// route, and the test fails if they're sent anything different.
test "the other side can't tell that there's a draft or a comment" with scenarios {
  set_time_limit(3m)
  two_worlds.run(with_server, worlds => {
    (ann, bo) = (sign_up("ann"), sign_up("bo"))
    lease = open(ann, bo)
    _ = release(ann, lease, "Rent is $900.")

    // With no preview to copy, the test makes up more lists of declarations than it can send.
    _ = preview(ann, lease)
    _ = worlds.secretly(owner: ann, outsiders: [bo, anonymous()], () => {
      _ = add_comment(ann, lease, "We'd take $800.")
      save_draft(ann, lease, "Rent is $850.")
    })
  })
}

// The proofs in privacy.stet leave out a page's cursor, the read mark and the account routes.
test "a side's own comments and draft don't show what the other has written or read"
    with scenarios {
  set_time_limit(3m)
  two_worlds.run(with_server, worlds => {
    (ann, bo) = (sign_up("ann"), sign_up("bo"))
    lease = open(ann, bo)
    _ = release(bo, lease, "Rent is $700.")
    _ = add_comment(bo, lease, "We'd pay $750.")
    _ = preview(bo, lease)
    _ = worlds.secretly(owner: ann, outsiders: [bo], () => {
      _ = mark_read(ann, lease, 1)
      for text in ["Too low.", "We'd take $800."] { _ = add_comment(ann, lease, text) }
      save_draft(ann, lease, "Rent is $850.")
    })

    _ = add_comment(bo, lease, "Or even $850.")

    // Bo guesses Ann's wording, in a declaration and then in a release.
    expect release(bo, lease, "Rent is $750.", [replacing("700", "850")]).status() == 422
    expect bo.post("{lease}/draft/preview", "\{\}").status() == 200
    expect release(bo, lease, "Rent is $850.", [replacing("700", "850")]).status() == 201
    worlds.also_get(["{lease}/comments?limit=1", "{lease}/comments?limit=2"])
  })
}

test "a release has the wording that its author approved, and no later one" with scenarios {
  with_server(() => {
    (ann, bo) = (sign_up("ann"), sign_up("bo"))
    lease = open(ann, bo)
    expect release_revision(ann, lease, 1).text_at("error") == "no_draft"
    expect release(ann, lease, "Rent is $900.").int_at("version") == 1
    expect release_revision(ann, lease, 1).text_at("error") == "unchanged"

    _ = save_draft(ann, lease, "Rent is $800.")
    expect release_revision(ann, lease, 1).text_at("error") == "draft_changed"
    expect bo.get("{lease}/versions/1").text_at("text") == "Rent is $900."
    expect bo.get("{lease}/versions/2").status() == 404
  })
}

test "a side reads the latest version before it releases its own" with scenarios {
  with_server(() => {
    (ann, bo) = (sign_up("ann"), sign_up("bo"))
    lease = open(ann, bo)
    _ = release(ann, lease, "Rent is $900.")
    _ = bo.get("{lease}/versions/1")
    expect release(bo, lease, "Rent is $700.").text_at("error") == "unread_version"
    expect mark_read(bo, lease, 2).status() == 404 and mark_read(bo, lease, 1).status() == 200
    expect release(bo, lease, "Rent is $700.").int_at("version") == 2
    expect mark_read(bo, lease, 1).int_at("version") == 2
    expect ann.get(lease).int_at("last_read") == 1 and ann.get(lease).int_at("latest") == 2
  })
}

test "when both sides release at once, only one succeeds" with scenarios {
  with_server(() => {
    sides = [sign_up("ann"), sign_up("bo")]
    lease = open(sides[0], sides[1])
    for side in sides { _ = save_draft(side, lease, "{side.name} pays nothing.") }
    statuses = simulate(
      only: [],
      () => tasks.map_index(2, i => release_revision(sides[i], lease, 1).status()),
    )
    expect statuses.sorted() == [201, 409]
  })
}

test "a member who leaves just as a contract is opened with them keeps no seat in it"
    with scenarios {
  with_server(() => {
    (ann, bo) = (sign_up("ann"), sign_up("bo"))
    replies = simulate(only: [], () => tasks.map_index(2, i => if i == 0 {
      bo.delete("/me")
    } else {
      try_to_open(ann, "bo")
    }))

    wait(day)
    expect replies[0].status() == 204
    expect replies[1].status() == 400
      or ann.get("/contracts").json_at("contracts.0.other_side_left") == "true"
  })
}

// While an earlier write waits for a slow disk, the deletion and then the opening line up behind
// it.
test "a member who is deleted while an opening waits its turn keeps no seat" with scenarios {
  with_server(() => {
    (ann, bo, cy) = (sign_up("ann"), sign_up("bo"), sign_up("cy"))
    scenarios.set_disk_fault(:slow(1s))
    replies = tasks.map_index(3, i => {
      wait(100ms * i)
      match i {
        0 => cy.post("/logout", "")
        1 => bo.delete("/me")
        else => try_to_open(ann, "bo")
      }
    })

    scenarios.set_disk_fault(:ok)
    wait(day)
    expect replies[1].status() == 204
    expect replies[2].status() == 400
      or ann.get("/contracts").json_at("contracts.0.other_side_left") == "true"
  })
}

// This runs many times, each with a different crash, power loss or disk fault.
test "whatever fails, an acknowledged release is kept and a retry doesn't repeat it"
    with scenarios {
  with_server(() => {
    (ann, bo) = (sign_up("ann"), sign_up("bo"))
    lease = open(ann, bo)
    _ = save_draft(ann, lease, "Rent is $900.")
    sender = ann.with_header("idempotency-key", "first")
    reply = simulate(() => release_revision(sender, lease, 1))
    if reply.end is :status(201) { expect bo.get(lease).int_at("latest") == 1 }
    expect release_revision(sender, lease, 1).int_at("version") == 1
    expect bo.get(lease).int_at("latest") == 1
  })
}

test "a side that leaves can't take back what it released" with scenarios {
  with_server(() => {
    (ann, bo) = (sign_up("ann"), sign_up("bo"))
    lease = open(ann, bo)
    _ = release(ann, lease, "Rent is $900.")
    expect ann.delete(lease).status() == 204 and ann.get("{lease}/versions/1").status() == 404
    expect bo.get("{lease}/versions/1").text_at("text") == "Rent is $900."
    _ = mark_read(bo, lease, 1)
    expect release(bo, lease, "Rent is $700.").text_at("error") == "other_side_left"
  })
}

test "the changes are counted from the version that the recipient last read" with scenarios {
  with_server(() => {
    (ann, bo) = (sign_up("ann"), sign_up("bo"))
    lease = open(ann, bo)
    expect heard(bo, lease) == ["Nothing has been released yet."]
    _ = release(ann, lease, "Rent is $900.")
    _ = mark_read(bo, lease, 1)
    for rent in ["925", "950"] { _ = release(ann, lease, "Rent is ${rent}.") }
    _ = save_draft(ann, lease, "Rent is $800.")

    expect heard(bo, lease) == [
      "Version 3, compared with version 1.",
      "1 change, 1 undeclared.",
      "Change 1. Undeclared. Amount. In paragraph 1, “900” becomes “950”. It now reads “Rent is $950.”",
      "End of changes.",
    ]

    expect bo.get("{lease}/changes").json_at("changes.0.edits")
      == `[{"type":"rewrite","line":0,"at":9,"before":"900","after":"950","to_at":9}]`
    expect bo.get("{lease}/changes?from=2").text_at("changes.0.edits.0.before") == "925"
    expect bo.get("{lease}/changes?to=4").status() == 404
    expect bo.get("{lease}/changes?from=3&to=2").status() == 400

    _ = mark_read(bo, lease, 3)
    expect heard(bo, lease) == ["Version 3, compared with version 3.", "Nothing has changed."]
  })
}

test "what was declared in each unread release counts, and nothing older does" with scenarios {
  with_server(() => {
    (ann, bo) = (sign_up("ann"), sign_up("bo"))
    lease = open(ann, bo)
    _ = release(ann, lease, "Rent is $900.")
    _ = release(ann, lease, "Rent is $925.", [replacing("$900", "$925")])
    _ = release(ann, lease, "Rent is $950.", [replacing("$925", "$950")])
    _ = mark_read(bo, lease, 1)
    expect heard(bo, lease)[1] == "1 change, none undeclared."

    _ = release(ann, lease, "Rent is $925.", [replacing("$950", "$925")])
    _ = mark_read(bo, lease, 4)
    _ = release(ann, lease, "Rent is $950.")
    expect heard(bo, lease)[1] == "1 change, 1 undeclared."
  })
}

test "a rise that was declared and taken back is undeclared when it's slipped in again"
    with scenarios {
  with_server(() => {
    (ann, bo) = (sign_up("ann"), sign_up("bo"))
    lease = open(ann, bo)
    _ = release(ann, lease, "Rent is $900.")
    _ = mark_read(bo, lease, 1)
    _ = release(ann, lease, "Rent is $950.", [replacing("$900", "$950")])
    _ = release(ann, lease, "Rent is $900.", [replacing("$950", "$900")])
    _ = release(ann, lease, "Rent is $950.")
    expect heard(bo, lease)[1] == "1 change, 1 undeclared."
  })
}

test "a declaration in one unread release doesn't cover a silent edit in the next" with scenarios {
  with_server(() => {
    (ann, bo) = (sign_up("ann"), sign_up("bo"))
    sale = open(ann, bo)
    _ = release(ann, sale, "Seller is liable.\nGoods are not red.")
    _ = mark_read(bo, sale, 1)
    _ = release(ann, sale, "Seller is liable.\nGoods are  not red.", [adding("not")])
    _ = release(ann, sale, "Seller is not liable.\nGoods are not red.")
    expect heard(bo, sale)[1] == "1 change, 1 undeclared."
  })
}

// Each kind of edit. # is a number that keeps its clauses apart from others.
table Slip     | before: Str     | after: Str {
  replaced     | "a# b# old# c#" | "a# b# new# c#"
  inserted     | "a# b# c#"      | "a# b# new# c#"
  deleted      | "a# b# old# c#" | "a# b# c#"
  added        | "a# b#"         | "a# b#\nnew#"
  removed      | "a# b#\nold#"   | "a# b#"
  moved        | "old#\na#\nb#"  | "a#\nb#\nold#"
  swapped_down | "old#\na#"      | "a#\nold#"
  swapped_up   | "a#\nold#"      | "old#\na#"
  renumbered   | "1#. a# b#"     | "2#0. a# b#"
}

fn Slip.declaration(self, n: Int) -> Text {
  match self {
    :replaced => replacing("old{n}", "new{n}")
    :inserted | :added => adding("new{n}")
    :deleted | :removed => removing("old{n}")
    :moved | :swapped_down | :swapped_up => moving("old{n}")
    :renumbered => replacing("1{n}.", "2{n}0.")
  }
}

type Turn = Int where 0 <= it < 3
data Deed { slip: Slip, made_in: Turn, declared_in: Turn }
type Deeds = List<Deed> where it.size <= 4

// The last line of each part has all the wording that its declaration quotes.
fn text_after(deeds: [Deed], turn: Int) -> Text {
  var text = "Terms{" ".repeat(turn + 1)}"
  for at, deed in deeds {
    part = if deed.made_in <= turn { deed.slip.after } else { deed.slip.before }
    text.add("\n{part}\nSee old# or new# in 1#. or 2#0.".replace("#", "{at}"))
  }

  text
}

test "an edit of any kind is undeclared just when its own release didn't declare it" (deeds: Deeds)
    with scenarios {
  with_server(() => {
    (ann, bo) = (sign_up("ann"), sign_up("bo"))
    sale = open(ann, bo)
    _ = release(ann, sale, text_after(deeds, -1))
    for turn in 0..3 {
      var declared = List<Text>()
      for at, deed in deeds {
        if deed.declared_in == turn { declared.push(deed.slip.declaration(at)) }
      }

      expect release(ann, sale, text_after(deeds, turn), declared).status() == 201
    }

    // The one other change is the spacing, which makes each release differ.
    account = bo.get("{sale}/changes?from=1")
    expect account.int_at("changes.size") == deeds.size + 1
    expect account.body.count(`"is_undeclared":true`)
      == deeds.count(deed => deed.made_in != deed.declared_in)
  })
}

test "a declaration can't give away wording that wasn't released" with scenarios {
  with_server(() => {
    (ann, bo) = (sign_up("ann"), sign_up("bo"))
    lease = open(ann, bo)
    _ = release(ann, lease, "Rent is $900.")
    for stale in [replacing("900", "910"), replacing("910", "950"), adding("95")] {
      expect release(ann, lease, "Rent is $950.", [stale]).text_at("error") == "misquoted"
    }

    expect release(ann, lease, "Rent is $950.", [adding(" ")]).status() == 400
    expect bo.get(lease).int_at("latest") == 1
  })
}

test "a side can hear its draft before it releases it" with scenarios {
  with_server(() => {
    (ann, bo) = (sign_up("ann"), sign_up("bo"))
    lease = open(ann, bo)
    _ = release(ann, lease, "Rent is $900.")
    _ = save_draft(ann, lease, "Rent is $950.")
    declared = [replacing("900", "950")]
    expect preview(ann, lease, declared).text_at("script.0") == "1 change, none undeclared."
    expect preview(bo, lease, declared).status() == 404
  })
}

test "a preview that leaves out the declarations has them written, ready to release"
    with scenarios {
  with_server(() => {
    (ann, bo) = (sign_up("ann"), sign_up("bo"))
    sale = negotiate(ann, bo, offer, revised_offer, all_but_the_negation)
    _ = save_draft(
      bo,
      sale,
      in_lines(
        "1. Buyer pays Vendor $925. / 2. Buyer may inspect the goods. / 3. Vendor is not liable for delay. / 4. Notices go by email."
      ),
    )

    silent = preview(bo, sale)
    expect silent.text_at("script.0") == "3 changes, 3 undeclared."
    expect not silent.body.contains(`"declared"`)
    expect bo.post("{sale}/draft/preview", `{"declared":null}`).status() == 400

    written = bo.post("{sale}/draft/preview", "\{\}")
    expect written.text_at("script.0") == "3 changes, none undeclared."
    expect_heard_as(written, ann, bo, sale)
  })
}

test "nothing is declared for a first version" with scenarios {
  with_server(() => {
    (ann, bo) = (sign_up("ann"), sign_up("bo"))
    sale = open(ann, bo)
    _ = save_draft(ann, sale, "Rent is $900.")
    written = ann.post("{sale}/draft/preview", "\{\}")
    expect written.json_at("declared") == "[]"
    expect written.text_at("script.0").starts_with("The whole text is new to you.")
  })
}

test "an answer undoes what's rejected, and is heard as it was previewed" with scenarios {
  after_offer((ann, bo, sale) => {
    reply = answer(bo, sale, numbers([2]), `,"reject_undeclared":true`)
    expect reply.status() == 200 and reply.json_at("warnings") == "[]"
    expect draft_of(bo, sale)
      == "1. Buyer pays Vendor $900. / 2. Vendor is liable for delay. / 3. Notices go by email."
    expect bo.get(sale).int_at("last_read") == 1 and bo.get(sale).int_at("latest") == 2

    previewed = bo.post("{sale}/draft/preview", "\{\}")
    for field in ["revision", "script", "changes", "declared"] {
      expect reply.json_at(field) == previewed.json_at(field)
    }

    expect reply.text_at("script.0") == "2 changes, none undeclared."
    expect_heard_as(reply, ann, bo, sale)
  })
}

test "rejecting nothing gives the later text, and rejecting everything the earlier" with scenarios {
  after_offer((_, bo, sale) => {
    expect refusal(answer(bo, sale, numbers([5]))) == "422 no_such_change"
    expect bo.get("{sale}/draft").status() == 404

    reply = answer(bo, sale, "[]")
    expect draft_of(bo, sale) == revised_offer and reply.json_at("declared") == "[]"
    expect texts_at(reply, "script") == ["Nothing has changed."]

    // Each of these drafts is the text of a released version, so the next answer can replace it.
    expect answer(bo, sale, numbers([4, 3, 2, 1, 1])).int_at("revision") == 2
    expect draft_of(bo, sale) == offer
    expect answer(bo, sale, "[]").int_at("revision") == 3
  })
}

test "a repeated change can be rejected in one clause" with scenarios {
  first = "1. Buyer pays in 30 days. / 2. Seller cures in 30 days."
  after_two_releases(first, first.replace("30", "45"), [], (_, bo, sale) => {
    expect refusal(answer(bo, sale, `[{"change":1,"in":"clause 3"}]`)) == "422 no_such_change"
    expect answer(bo, sale, `[{"change":1,"in":"clause 2"}]`).status() == 200
    expect draft_of(bo, sale) == "1. Buyer pays in 45 days. / 2. Seller cures in 30 days."
  })
}

test "a clause that comes back isn't renumbered, and the answer warns of its name" with scenarios {
  first = "1. Seller ships the goods. / 2. Seller insures the cargo. / 3. Ohio law applies."
  declared = [removing("2. Seller insures the cargo."), renumbering()]
  after_two_releases(
    first,
    "1. Seller ships the goods. / 2. Ohio law applies.",
    declared,
    (_, bo, sale) => {
      expect answer(bo, sale, numbers([1, 2])).json_at("warnings") == "[]"
        and draft_of(bo, sale) == first
      expect texts_at(answer(bo, sale, numbers([1])), "warnings")
        == ["More than one clause is now called clause 2."]
      expect draft_of(bo, sale) == first.replace("3.", "2.")
    },
  )
}

test "a clause that moves back goes before a new one that's kept" with scenarios {
  middle = "Seller ships by rail. / Title passes on delivery. / Ohio law applies."
  declared = [adding("Time is of the essence."), moving("Buyer pays"), replacing("$5", "$6")]
  second = "Time is of the essence. / {middle} / Buyer pays $6 for each crate."
  after_two_releases(
    "Buyer pays $5 for each crate. / {middle}",
    second,
    declared,
    (_, bo, sale) => {
      expect answer(bo, sale, numbers([3])).status() == 200
      expect draft_of(bo, sale)
        == "Buyer pays $6 for each crate. / Time is of the essence. / {middle}"
    },
  )
}

test "an answer replaces unreleased wording only by its revision, and answers only the latest"
    with scenarios {
  after_offer((ann, bo, sale) => {
    expect refusal(answer(bo, sale, "[]", `,"revision":0`)) == "409 draft_changed"
    _ = save_draft(bo, sale, "1. Buyer pays $1.")
    for reject in ["[]", "[\{\"change\":9\}]"] {
      expect refusal(answer(bo, sale, reject)) == "409 draft_in_use"
      expect refusal(answer(bo, sale, reject, `,"revision":7`)) == "409 draft_changed"
    }

    expect draft_of(bo, sale) == "1. Buyer pays $1."
    expect answer(bo, sale, "[]", `,"revision":1`).int_at("revision") == 2
    _ = save_draft(bo, sale, "")
    expect refusal(answer(bo, sale, "[]")) == "409 draft_in_use"

    _ = release(ann, sale, "1. Buyer pays $999.")
    expect refusal(answer(bo, sale, "[]")) == "409 not_latest"
    expect refusal(answer(bo, sale, numbers([9]), `,"revision":7`)) == "409 not_latest"
    expect answer(bo, sale, "[]", to: 4).status() == 404
    expect refusal(answer(bo, sale, "[]", to: 0)) == "400 versions_out_of_order"
    expect draft_of(bo, sale) == ""
  })
}

test "a renaming of 900 places is rejected, and declared, beside a new clause that has the name"
    with scenarios {
  first = List.filled_by(900, at => "{at + 1}. The Net Price of lot {at + 1} is fixed.").join(" / ")
  audit = "901. Buyer may audit the Total Fee."
  declared = [replacing("Net Price", "Total Fee", everywhere: true), adding(audit)]
  second = "{first.replace("Net Price", "Total Fee")} / {audit}"
  after_two_releases(first, second, declared, (ann, bo, sale) => {
    reply = answer(bo, sale, numbers([1]))
    expect draft_of(bo, sale) == "{first} / {audit}"
    expect reply.text_at("script.0") == "1 change, none undeclared."
    expect reply.text_at("script.1").ends_with("The old wording still appears in clause 901.")
    expect_heard_as(reply, ann, bo, sale)
  })
}

test "an answer goes by the numbers in the account of several releases" with scenarios {
  after_offer((ann, bo, sale) => {
    third = revised_offer.replace("950", "990")
    _ = release(ann, sale, in_lines(third), [replacing("$950", "$990")])
    expect bo.get("{sale}/changes")
      .text_at("script.3")
      .starts_with("Change 2. Amount. In clause 1, “900”")
    expect answer(bo, sale, numbers([2]), to: 3).text_at("script.0") == "1 change, none undeclared."
    expect draft_of(bo, sale) == third.replace("990", "900")
  })
}

test "an answer that's over a text's limits is refused" with scenarios {
  (first, second) = each(
    ("Terms / {"a".repeat(250_000)} / Law / End", "Terms / Law / End / {"b".repeat(250_000)}"),
    ("Terms / Rent is due. / Law / End", "Terms / Law / End{"\n".repeat(19_997)}"),
  )
  after_two_releases(first, second, [], (_, bo, sale) => {
    removal = if bo.get("{sale}/changes").text_at("changes.0.kind") == "removed" { 1 } else { 2 }
    expect refusal(answer(bo, sale, numbers([removal]))) == "422 too_large"
    expect refusal(answer(bo, sale, numbers([removal, 3]))) == "422 no_such_change"
    expect bo.get("{sale}/draft").status() == 404
  })
}

// The comparison reads a control character as a word of its own, so it can be heard as a change.
test "an answer whose two halves make a disguised word is refused" with scenarios {
  declared = [replacing("5", "Net")]
  after_two_releases("Pay 5\u{1}Price", "Pay Net\u{1}6", declared, (_, bo, sale) => {
    expect refusal(answer(bo, sale, numbers([1]))) == "422 disguised"
    expect bo.get("{sale}/draft").status() == 404
  })
}

test "wording that's saved while an answer is worked out isn't lost" with scenarios {
  after_offer((_, bo, sale) => {
    replies = simulate(only: [], () => tasks.map_index(2, i => if i == 0 {
      answer(bo, sale, numbers([2]))
    } else {
      save_draft(bo, sale, "1. Buyer pays $1.")
    }))

    expect draft_of(bo, sale) == "1. Buyer pays $1."
    expect replies[1].int_at("revision") == 2 or refusal(replies[0]) == "409 draft_in_use"
  })
}

test "of two answers at once, only one is saved" with scenarios {
  after_offer((_, bo, sale) => {
    statuses =
      simulate(only: [], () => tasks.map_index(2, i => answer(bo, sale, numbers([i + 1])).status()))
    expect statuses.sorted() == [200, 409]
  })
}

// While an earlier write waits for a slow disk, the release and then the answer line up behind it.
test "a release that arrives while an answer waits its turn stops the answer" with scenarios {
  after_offer((ann, bo, sale) => {
    revision = save_draft(ann, sale, "1. Buyer pays $999.").int_at("revision")
    scenarios.set_disk_fault(:slow(1s))
    replies = tasks.map_index(3, i => {
      wait(100ms * i)
      match i {
        0 => add_comment(ann, sale, "Raise it.")
        1 => release_revision(ann, sale, revision)
        else => answer(bo, sale, "[]")
      }
    })

    expect replies[1].status() == 201 and refusal(replies[2]) == "409 not_latest"
  })
}

test "whatever fails, an answer that's retried is saved once" with scenarios {
  after_offer((_, bo, sale) => {
    sender = bo.with_header("idempotency-key", "answer")
    _ = simulate(() => answer(sender, sale, numbers([2])))
    expect answer(sender, sale, numbers([2])).int_at("revision") == 1
    expect draft_of(bo, sale) == revised_offer.replace("950", "900")
  })
}

test "the other side can't tell that there's an answer" with scenarios {
  set_time_limit(3m)
  two_worlds.run(with_server, worlds => {
    (ann, bo) = (sign_up("ann"), sign_up("bo"))
    lease = negotiate(ann, bo, "Rent is $900.", "Rent is $950.", [])
    _ = preview(ann, lease)
    _ = worlds.secretly(owner: bo, outsiders: [ann], () => answer(bo, lease, numbers([1])))
    expect answer(ann, lease, numbers([1])).status() == 200
  })
}

const payment_terms = "1. Payment. / (a) Buyer pays $900 on delivery. / (b) Buyer may withhold disputed sums. / 2. Notices go by mail. / 3. Ohio law applies."

fn after_new_payment_terms(scene: fn(TestClient, TestClient, Text)) {
  revised = payment_terms.replace("900", "950").replace("may", "may not").replace("mail", "email")
  declared = [replacing("$900", "$950"), replacing("mail", "email")]
  after_two_releases(payment_terms, revised, declared, scene)
}

test "one clause's changes are heard, and the others are counted" with scenarios {
  after_new_payment_terms((_, bo, sale) => {
    negation = "Change 1. Undeclared. Negation. In clause 1(b), “not” is added. It now reads “(b) Buyer may not withhold disputed sums.”"
    expect heard(bo, sale, "?clause=1") == [
      second_heading,
      "2 changes in clause 1, 1 undeclared.",
      negation,
      "Change 2. Amount. In clause 1(a), “900” becomes “950”. It now reads “Buyer pays $950 on delivery.”",
      "Elsewhere, 1 change, none undeclared.",
      "End of changes.",
    ]

    expect heard(bo, sale, "?clause=1(b)") == [
      second_heading,
      "1 change in clause 1(b), 1 undeclared.",
      negation,
      "Elsewhere, 2 changes, none undeclared.",
      "End of changes.",
    ]

    expect heard(bo, sale, "?clause=3") == [
      second_heading,
      "No changes in clause 3.",
      "Elsewhere, 3 changes, 1 undeclared.",
      "End of changes.",
    ]

    for missing in ["4", ""] {
      expect refusal(bo.get("{sale}/changes/spoken?clause={missing}")) == "404 no_such_clause"
    }
  })
}

test "a clause has its paragraphs and dotted sub-clauses, but not a longer number" with scenarios {
  first = "1. Delivery. / Seller ships by rail. / 1.1 Buyer unloads at its dock. / 10. Notices go by mail."
  second = first.replace("rail", "road").replace("dock", "depot").replace("mail", "email")
  declared = [replacing("rail", "road"), replacing("dock", "depot"), replacing("mail", "email")]
  after_two_releases(first, second, declared, (_, bo, sale) => {
    expect heard(bo, sale, "?clause=1")[1..] == [
      "2 changes in clause 1, none undeclared.",
      "Change 1. In paragraph 2 of clause 1, “rail” becomes “road”. It now reads “Seller ships by road.”",
      "Change 2. In clause 1.1, “dock” becomes “depot”. It now reads “unloads at its depot.”",
      "Elsewhere, 1 change, none undeclared.",
      "End of changes.",
    ]
  })
}

test "a change that also touches other clauses is read whole" with scenarios {
  first = "1. Seller ships the goods. / 2. Seller insures the cargo. / 3. Notices go by mail."
  second = first.replace("Seller", "Vendor").replace("mail", "email")
  declared = [replacing("Seller", "Vendor", everywhere: true), replacing("mail", "email")]
  after_two_releases(first, second, declared, (_, bo, sale) => {
    expect heard(bo, sale, "?clause=2")[1..] == [
      "1 change in clause 2, none undeclared.",
      "Change 1. “Seller” becomes “Vendor” everywhere, 2 times.",
      "Elsewhere, 1 change, none undeclared.",
      "End of changes.",
    ]
  })
}

test "a renumbered clause is heard with what it lost under its old number" with scenarios {
  after_two_releases(
    "1. Seller ships the goods. / 2. Liability is as follows. / (a) Seller covers direct loss. / (b) Lost profit is recoverable too.",
    "1. Seller ships the goods. / 2. Buyer may inspect on arrival. / 3. Liability is as follows. / (a) Seller covers direct loss.",
    [adding("2. Buyer may inspect on arrival.")],
    (_, bo, sale) => {
      expect heard(bo, sale, "?clause=3") == [
        second_heading,
        "2 changes in clause 3, 2 undeclared.",
        "Change 1. Undeclared. The former clause 2(b) is removed. It read “(b) Lost profit is recoverable too.”",
        "Change 2. Undeclared. The former clause 2 is now numbered “3.”",
        "Elsewhere, 1 change, none undeclared.",
        "End of changes.",
      ]
    },
  )
}

test "a clause that was removed can be asked for" with scenarios {
  after_two_releases(
    "1. Seller ships the goods. / 2. Seller insures the cargo.",
    "1. Seller ships the goods.",
    [removing("2. Seller insures the cargo.")],
    (_, bo, sale) => {
      expect heard(bo, sale, "?clause=2") == [
        second_heading,
        "1 change in clause 2, none undeclared.",
        "Change 1. The former clause 2 is removed. It read “2. Seller insures the cargo.”",
        "End of changes.",
      ]
    },
  )
}

test "an answer undoes the change that was heard by that number in one clause" with scenarios {
  after_new_payment_terms((_, bo, sale) => {
    expect heard(bo, sale, "?clause=2")[2].starts_with("Change 3. In clause 2, “mail” becomes")
    expect answer(bo, sale, numbers([3])).status() == 200
    expect draft_of(bo, sale) == payment_terms.replace("900", "950").replace("may", "may not")
  })
}

test "spacing is counted as elsewhere, and the remarks come last" with scenarios {
  first = "1. Rent is due. / 2. No pets."
  declared = [removing("pets")]
  after_two_releases(first, first.replace("is ", "is  "), declared, (_, bo, sale) => {
    expect heard(bo, sale, "?clause=1")[1..] == [
      "No changes in clause 1.",
      "Elsewhere, 1 change, none undeclared.",
      "Declared, but not found: “pets” is removed.",
      "End of changes.",
    ]
  })
}

test "a clause is looked for in the versions asked for, once those are accepted" with scenarios {
  after_new_payment_terms((ann, bo, sale) => {
    _ = release(ann, sale, in_lines("{payment_terms} / 4. Title passes."))
    _ = save_draft(ann, sale, "5. Buyer waives all claims.")
    expect heard(bo, sale, "?clause=4&from=&to=")[..2]
      == ["Version 3, compared with version 1.", "1 change in clause 4, 1 undeclared."]
    expect heard(bo, sale, "?clause=1%28a%29&from=2")[1] == "1 change in clause 1(a), 1 undeclared."
    expect heard(bo, sale, "?clause=4&from=3")[1..]
      == ["No changes in clause 4.", "End of changes."]
    for query in ["clause=4&to=2", "clause=5"] {
      expect refusal(bo.get("{sale}/changes/spoken?{query}")) == "404 no_such_clause"
    }

    for bad in ["to=4", "from=3&to=2", "from=x"] {
      expect refusal(bo.get("{sale}/changes/spoken?clause=9&{bad}"))
        == refusal(bo.get("{sale}/changes/spoken?{bad}"))
    }

    expect bo.get("{sale}/changes?clause=9").body == bo.get("{sale}/changes").body
    expect refusal(sign_up("cy").get("{sale}/changes/spoken?clause=9")) == "404 not_found"
  })
}

test "a clause makes no difference to a text that's only announced, or to no release"
    with scenarios {
  with_server(() => {
    (ann, bo) = (sign_up("ann"), sign_up("bo"))
    sale = open(ann, bo)
    query = each("?clause=1", "?clause=9", "?clause=")
    expect heard(bo, sale, query) == ["Nothing has been released yet."]
    _ = release(ann, sale, "1. Rent is due.")
    expect heard(bo, sale, query) == heard(bo, sale)

    for text in ["", "1. No pets."] { _ = release(ann, sale, text) }
    expect heard(bo, sale, "{query}&from=2") == heard(bo, sale, "?from=2")
  })
}

const duties =
  "1. Seller shall: / Ship the goods. / 2. Buyer shall: / Unload them. / 3. Ohio law applies."

const import_duty = "Pay all import duty."

fn duties_with(line: Str, after: Str) -> Text { duties.replace(after, "{after} / {line}") }

test "a line that's added openly is undeclared once it has moved silently" with scenarios {
  (sellers, buyers) = (duties_with(import_duty, "goods."), duties_with(import_duty, "them."))
  after_two_releases(duties, sellers, [adding(import_duty)], (ann, bo, sale) => {
    _ = release(ann, sale, in_lines(buyers))
    expect heard(bo, sale)[1..] == [
      "1 change, 1 undeclared.",
      "Change 1. Undeclared. Paragraph 3 of clause 2 is new. It reads “Pay all import duty.”",
      "End of changes.",
    ]

    expect answer(bo, sale, "[]", `,"reject_undeclared":true`, to: 3).status() == 200
    expect draft_of(bo, sale) == duties
  })
}

test "a line that's added openly stays declared if it moves openly" with scenarios {
  (sellers, buyers) = (duties_with(import_duty, "goods."), duties_with(import_duty, "them."))
  after_two_releases(duties, sellers, [adding(import_duty)], (ann, bo, sale) => {
    _ = release(ann, sale, in_lines(buyers), [moving(import_duty)])
    expect heard(bo, sale)[1] == "1 change, none undeclared."
  })
}

test "a line that moved silently is undeclared after it's rewritten openly" with scenarios {
  (sellers, buyers) = (duties_with(import_duty, "goods."), duties_with(import_duty, "them."))
  after_two_releases(sellers, buyers, [], (ann, bo, sale) => {
    charges = "Bear every customs charge."
    _ = release(ann, sale, in_lines(duties_with(charges, "them.")), [
      replacing(import_duty, charges),
    ])
    expect heard(bo, sale)[1..] == [
      "2 changes, 2 undeclared.",
      "Change 1. Undeclared. Paragraph 3 of clause 2 is new. It reads “Bear every customs charge.”",
      "Change 2. Undeclared. The former paragraph 3 of clause 1 is removed. It read “Pay all import duty.”",
      "End of changes.",
    ]

    expect answer(bo, sale, "[]", `,"reject_undeclared":true`, to: 3).status() == 200
    expect draft_of(bo, sale) == sellers
  })
}

// Clauses 1 and 2 have `after` for `before`, declared with `everywhere`. Clause 3 keeps `left`.
fn after_renaming(before: Str, after: Str, left: Str, scene: fn(List<Text>)) {
  after_two_releases(
    "1. {before} ships. / 2. {before} insures. / 3. {left} pays.",
    "1. {after} ships. / 2. {after} insures. / 3. {left} pays.",
    [replacing(before, after, everywhere: true)],
    (_, bo, sale) => scene(heard(bo, sale)),
  )
}

test "a name that's left with other punctuation stops it from being everywhere" with scenarios {
  (before, after, left) = each(
    ("Acme Inc.", "Beta LLC", "Acme Inc"),
    ("Acme Inc.", "Beta LLC", "Acme, Inc."),
    ("Third Party", "Outside Firm", "Third-Party"),
    ("Seller", "Vendor", "Seller\u{2bc}s agent"),
  )
  remark = if before.ends_with(".") { " That drops a period." } else { "" }
  after_renaming(before, after, left, script => {
    expect script[1] == "1 change, none undeclared."
    expect script[2].contains(
      "“{before}” becomes “{after}” 2 times, in clause 1 and clause 2.{remark} The old wording still appears in clause 3."
    )
  })
}

test "a name with punctuation is replaced everywhere if it isn't left" with scenarios {
  after_renaming("Acme Inc.", "Beta LLC", "Buyer", script => {
    expect script[2]
      == "Change 1. “Acme Inc.” becomes “Beta LLC” everywhere, 2 times. That drops a period."
  })
}

test "a list that's numbered 1) and 2) stays in its clause" with scenarios {
  first = "1. Payment. / Buyer pays as follows: / 1) a deposit of $100; / 2) the balance of $900. / Late sums bear interest at 5%. / 2. Ohio law applies."
  second = first.replace("900", "950").replace("5%", "15%")
  after_two_releases(first, second, [], (_, bo, sale) => {
    expect heard_of(bo, sale, "2")
      == ["No changes in clause 2.", "Elsewhere, 2 changes, 2 undeclared."]
    expect heard_of(bo, sale, "1") == [
      "2 changes in clause 1, 2 undeclared.",
      "Change 1. Undeclared. Amount. In clause 1(2), “900” becomes “950”. It now reads “balance of $950.”",
      "Change 2. Undeclared. Amount. In paragraph 5 of clause 1, “5” becomes “15”. It now reads “bear interest at 15%.”",
    ]
  })
}

test "clauses can be numbered 1) and 2) if the first one is" with scenarios {
  first = "SALE / 1) Goods. / 1.1 Seller ships. / 2) Buyer pays $900."
  after_two_releases(first, first.replace("900", "950"), [], (_, bo, sale) => {
    expect heard(bo, sale)[2].starts_with("Change 1. Undeclared. Amount. In clause 2, “900”")
  })
}

test "a heading with a dash has the lines under it" with scenarios {
  heading = each("Article 2 - Price", "ARTICLE 2—PRICE")
  first =
    "Article 1 - Goods / 1.1 Seller ships. / {heading} / Prices include tax. / 2.1 Buyer pays $900."
  after_two_releases(first, first.replace("include", "exclude"), [], (_, bo, sale) => {
    expect heard_of(bo, sale, "1")
      == ["No changes in clause 1.", "Elsewhere, 1 change, 1 undeclared."]
    expect heard_of(bo, sale, "2") == [
      "1 change in clause 2, 1 undeclared.",
      "Change 1. Undeclared. Negation. In paragraph 2 of clause 2, “include” becomes “exclude”. It now reads “Prices exclude tax.”",
    ]
  })
}

test "an article with a Roman number has the clauses under it, which keep their names"
    with scenarios {
  first = "ARTICLE III / GOODS / 3.1 Seller ships by rail. / ARTICLE IV / LIABILITY / 4.1 Seller is liable for delay. / ARTICLE V / GENERAL / 5.1 Notices go by mail."
  second = first.replace("is liable", "is not liable").replace("mail", "email")
  after_two_releases(first, second, [replacing("mail", "email")], (_, bo, sale) => {
    expect heard_of(bo, sale, "III")
      == ["No changes in clause III.", "Elsewhere, 2 changes, 1 undeclared."]
    for clause in ["IV", "4", "4.1"] {
      expect heard_of(bo, sale, clause) == [
        "1 change in clause {clause}, 1 undeclared.",
        "Change 1. Undeclared. Negation. In clause 4.1, “not” is added. It now reads “4.1 Seller is not liable for delay.”",
        "Elsewhere, 1 change, none undeclared.",
      ]
    }
  })
}

test "a numbered clause can begin with a sum" with scenarios {
  first = "1. Goods. / 1.1 Seller ships. / 2. Price. / 2.1 Buyer pays on delivery. / 2.2 $500 is due on signing. / 2.3 Tax is extra."
  after_two_releases(first, first.replace("500", "700"), [], (_, bo, sale) => {
    expect heard_of(bo, sale, "2.1")
      == ["No changes in clause 2.1.", "Elsewhere, 1 change, 1 undeclared."]
    [summary, change] = heard_of(bo, sale, "2.2")[..] else panic("there's one change")
    expect summary == "1 change in clause 2.2, 1 undeclared."
    expect change.starts_with("Change 1. Undeclared. Amount. In clause 2.2, “500” becomes “700”.")
  })
}

test "a numbered clause can be the thousandth" with scenarios {
  first = "998. Goods. / 999. Seller ships. / 1000. Buyer pays $900."
  after_two_releases(first, first.replace("900", "950"), [], (_, bo, sale) => {
    expect heard(bo, sale)[2].starts_with("Change 1. Undeclared. Amount. In clause 1000, “900”")
  })
}

test "a numbered clause can be reserved, and those below it keep their numbers" with scenarios {
  first = "1. Goods. / 1.1 Seller ships. / 1.2 [Reserved] / 1.3 Third Party Claims. / (a) Seller pays up to $900."
  after_two_releases(first, first.replace("900", "90"), [], (_, bo, sale) => {
    expect heard_of(bo, sale, "1.2")
      == ["No changes in clause 1.2.", "Elsewhere, 1 change, 1 undeclared."]
    expect heard_of(bo, sale, "1.3") == [
      "1 change in clause 1.3, 1 undeclared.",
      "Change 1. Undeclared. Amount. In clause 1.3(a), “900” becomes “90”. It now reads “up to $90.”",
    ]
  })
}

test "a draft with a disguised word can be saved, but not previewed or released" with scenarios {
  with_server(() => {
    (ann, bo) = (sign_up("ann"), sign_up("bo"))
    sale = open(ann, bo)
    since = scenarios.checkpoint()
    for latest in 0..2 {
      for (written, quoted) in [
        ("S\u{435}ller", "“S\u{435}ller”"),
        ("Net\u{200b}Price", "“Net(invisible character)Price”"),
        ("Net\u{3164}Price", "“Net(invisible character)Price”"),
      ] {
        saved =
          save_draft(ann, sale, "1. Seller ships.\n2. Seller insures.\n3. {written} pays tax.")
        expect saved.status() == 200
        for reply in [preview(ann, sale), release_revision(ann, sale, saved.int_at("revision"))] {
          expect reply.status() == 422 and reply.text_at("error") == "disguised"
          expect reply.text_at("message").starts_with("clause 3, {quoted}: is disguised")
        }

        expect bo.get(sale).int_at("latest") == latest
      }

      honest = "{latest}. Продавец ships 5 μg of TNFα to the Café of Sel\u{ad}ler."
      expect release(ann, sale, honest).status() == 201 and preview(ann, sale).status() == 200
    }

    expect not since.was_logged("Price")
  })
}

// What a character can be to a reader, with some of each.
table Glyph   | examples: Str {
  latin       | "a Z é ß ｅ 𝐒"
  cyrillic    | "\u{435} \u{421} ж \u{456} \u{501}"
  greek_twin  | "\u{3bf} \u{3cc} \u{391} \u{39f} \u{3a7} \u{3aa} \u{3f9}"
  other_greek | "α μ µ Ω Δ Σ"
  digit       | "5"
  accent      | "\u{301} \u{308}"
  invisible   | "\u{200b} \u{3164} \u{2060} \u{feff} \u{202e} \u{fe0f} \u{1} \u{7f} \u{2800}"
  soft_hyphen | "\u{ad}"
  gap         | "- / \u{a0} 卖"
}

type Spelling = List<(Glyph, u8)> where it.size <= 6
type Spellings = List<Spelling> where it.size <= 20

// README.md's two rules on disguised words, tried on every stretch of the characters.
fn has_disguise(glyphs: [Glyph]) -> Bool {
  for end in 0..glyphs.size {
    for start in 0..end {
      (ends, inside) = ([glyphs[start], glyphs[end]], glyphs[start + 1..end])
      is_mixed = ends.has(:latin) and ends.any(it => it is :cyrillic | :greek_twin)
      is_parted = ends == [:latin, :latin]
        and inside.has(:invisible)
        and inside.all(it => it is :invisible | :soft_hyphen | :accent)
      if is_parted or (is_mixed and not inside.has(:gap)) { return true }
    }
  }

  false
}

test "a draft is refused just when it has a disguised word" (spellings: Spellings) with scenarios {
  with_server(() => {
    (ann, bo) = (sign_up("ann"), sign_up("bo"))
    sale = open(ann, bo)
    for at, spelling in spellings {
      var written = ""
      for (glyph, pick) in spelling {
        examples = glyph.examples.split(' ').list()
        written.add(examples[pick % examples.size])
      }

      for (frame, around) in [("#", Glyph.gap), ("Net#Price", :latin)] {
        glyphs = List.filled(1, around) + spelling.map(it => it.0) + [around]
        status = if has_disguise(glyphs) { 422 } else { 201 }
        reply = release(ann, sale, "1. Lot {at}\n(a) The {frame.replace("#", written)} is due.")
        expect reply.status() == status and (preview(ann, sale).status() == 422) == (status == 422)
        expect status == 201 or reply.text_at("message").starts_with("clause 1(a), ")
      }
    }
  })
}

// A customer is a member, who negotiates with a partner of their own.
fn set_up_customer(name: Str) -> Customer {
  (owner, partner, spare) = (sign_up(name), sign_up("{name}-partner"), log_in(name))
  lease = open(owner, partner)
  _ = release(partner, lease, "{name} pays $950.\n1. Title passes to {name}.")
  _ = mark_read(owner, lease, 1)
  _ = release(owner, lease, "{name} pays $900.\n1. Title passes to {name}.", [
    replacing("950", "900", everywhere: true),
    renumbering(),
    adding("900"),
    removing("950"),
    moving("pays"),
  ])
  _ = save_draft(owner, lease, "{name} pays $925.")
  _ = preview(owner, lease)
  _ = answer(partner, lease, `[{"change":1,"in":"paragraph 1"},{"change":1}]`)
  for route in ["changes", "changes/spoken"] { _ = owner.get("{lease}/{route}?from=1&to=2") }
  expect owner.get("{lease}/changes/spoken?from=1&to=2&clause=1").status() == 200
  _ = add_comment(owner, lease, "{name} would pay more.")
  Customer {
    people: [owner, partner],
    leavers: [(spare, spare.new_request("POST", "/logout", ""))],
  }
}

// This finds every route by itself, and fails if one customer can see or change another's data.
test "each route keeps customers apart" with scenarios {
  set_time_limit(5m)

  // A member may open a contract with anyone whose name they know.
  access_test.run(with_server, set_up_customer, [:shared_input("POST /contracts", "other_side")])
}

// This sends thousands of generated requests, and fails if one breaks a rule in state.stet, causes
// a panic or gets a 500.
test "no sequence of requests breaks a rule" (seed: request_search.Seed) with scenarios {
  request_search.run(with_server, seed, set_up_customer)
}

test "an old session needs the password to delete the account" with scenarios {
  with_server(() => {
    ann = sign_up("ann")
    wait(day)
    expect ann.delete("/me").status() == 403
    expect ann.call("DELETE", "/me", `{"password":"ann password"}`).status() == 204
  })
}
