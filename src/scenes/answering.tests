// Answering a release by rejecting some of its changes.
import server/scenarios
import ./steps {
  adding, after_offer, after_two_releases, answer, draft_of, expect_heard_as, in_lines, moving,
  numbers, offer, refusal, release, removing, renumbering, replacing, revised_offer, save_draft,
  texts_at,
}

test "an answer undoes what's rejected, and is heard as it was previewed" with scenarios {
  after_offer((ann, bo, sale) => {
    reply = answer(bo, sale, numbers([2]), `,"reject_undeclared":true`)
    expect reply.status() == 200 and reply.json_at("warnings") == "[]"
    expect draft_of(bo, sale)
      == "1. Buyer pays Vendor $900. / 2. Vendor is liable for delay. / 3. Notices go by email."
    expect bo.get(sale).int_at("last_read") == 1 and bo.get(sale).int_at("latest") == 2

    previewed = bo.post("{sale}/draft/preview", "\{\}")
    for field in ["revision", "script", "changes", "declared"] {
      expect reply.json_at(field) == previewed.json_at(field)
    }

    expect reply.text_at("script.0") == "2 changes, none undeclared."
    expect_heard_as(reply, ann, bo, sale)
  })
}

test "rejecting nothing gives the later text, and rejecting everything the earlier" with scenarios {
  after_offer((_, bo, sale) => {
    expect refusal(answer(bo, sale, numbers([5]))) == "422 no_such_change"
    expect bo.get("{sale}/draft").status() == 404

    reply = answer(bo, sale, "[]")
    expect draft_of(bo, sale) == revised_offer and reply.json_at("declared") == "[]"
    expect texts_at(reply, "script") == ["Nothing has changed."]

    // Each of these drafts is the text of a released version, so the next answer can replace it.
    expect answer(bo, sale, numbers([4, 3, 2, 1, 1])).int_at("revision") == 2
    expect draft_of(bo, sale) == offer
    expect answer(bo, sale, "[]").int_at("revision") == 3
  })
}

test "a repeated change can be rejected in one clause" with scenarios {
  first = "1. Buyer pays in 30 days. / 2. Seller cures in 30 days."
  after_two_releases(first, first.replace("30", "45"), [], (_, bo, sale) => {
    expect refusal(answer(bo, sale, `[{"change":1,"in":"clause 3"}]`)) == "422 no_such_change"
    expect answer(bo, sale, `[{"change":1,"in":"clause 2"}]`).status() == 200
    expect draft_of(bo, sale) == "1. Buyer pays in 45 days. / 2. Seller cures in 30 days."
  })
}

test "a clause that comes back isn't renumbered, and the answer warns of its name" with scenarios {
  first = "1. Seller ships the goods. / 2. Seller insures the cargo. / 3. Ohio law applies."
  declared = [removing("2. Seller insures the cargo."), renumbering()]
  after_two_releases(
    first,
    "1. Seller ships the goods. / 2. Ohio law applies.",
    declared,
    (_, bo, sale) => {
      expect answer(bo, sale, numbers([1, 2])).json_at("warnings") == "[]"
        and draft_of(bo, sale) == first
      expect texts_at(answer(bo, sale, numbers([1])), "warnings")
        == ["More than one clause is now called clause 2."]
      expect draft_of(bo, sale) == first.replace("3.", "2.")
    },
  )
}

test "a clause that moves back goes before a new one that's kept" with scenarios {
  middle = "Seller ships by rail. / Title passes on delivery. / Ohio law applies."
  declared = [adding("Time is of the essence."), moving("Buyer pays"), replacing("$5", "$6")]
  second = "Time is of the essence. / {middle} / Buyer pays $6 for each crate."
  after_two_releases(
    "Buyer pays $5 for each crate. / {middle}",
    second,
    declared,
    (_, bo, sale) => {
      expect answer(bo, sale, numbers([3])).status() == 200
      expect draft_of(bo, sale)
        == "Buyer pays $6 for each crate. / Time is of the essence. / {middle}"
    },
  )
}

test "an answer replaces unreleased wording only by its revision, and answers only the latest"
    with scenarios {
  after_offer((ann, bo, sale) => {
    expect refusal(answer(bo, sale, "[]", `,"revision":0`)) == "409 draft_changed"
    _ = save_draft(bo, sale, "1. Buyer pays $1.")
    for reject in ["[]", "[\{\"change\":9\}]"] {
      expect refusal(answer(bo, sale, reject)) == "409 draft_in_use"
      expect refusal(answer(bo, sale, reject, `,"revision":7`)) == "409 draft_changed"
    }

    expect draft_of(bo, sale) == "1. Buyer pays $1."
    expect answer(bo, sale, "[]", `,"revision":1`).int_at("revision") == 2
    _ = save_draft(bo, sale, "")
    expect refusal(answer(bo, sale, "[]")) == "409 draft_in_use"

    _ = release(ann, sale, "1. Buyer pays $999.")
    expect refusal(answer(bo, sale, "[]")) == "409 not_latest"
    expect refusal(answer(bo, sale, numbers([9]), `,"revision":7`)) == "409 not_latest"
    expect answer(bo, sale, "[]", to: 4).status() == 404
    expect refusal(answer(bo, sale, "[]", to: 0)) == "400 versions_out_of_order"
    expect draft_of(bo, sale) == ""
  })
}

test "a renaming of 900 places is rejected, and declared, beside a new clause that has the name"
    with scenarios {
  first = List.filled_by(900, at => "{at + 1}. The Net Price of lot {at + 1} is fixed.").join(" / ")
  audit = "901. Buyer may audit the Total Fee."
  declared = [replacing("Net Price", "Total Fee", everywhere: true), adding(audit)]
  second = "{first.replace("Net Price", "Total Fee")} / {audit}"
  after_two_releases(first, second, declared, (ann, bo, sale) => {
    reply = answer(bo, sale, numbers([1]))
    expect draft_of(bo, sale) == "{first} / {audit}"
    expect reply.text_at("script.0") == "1 change, none undeclared."
    expect reply.text_at("script.1").ends_with("The old wording still appears in clause 901.")
    expect_heard_as(reply, ann, bo, sale)
  })
}

test "an answer goes by the numbers in the account of several releases" with scenarios {
  after_offer((ann, bo, sale) => {
    third = revised_offer.replace("950", "990")
    _ = release(ann, sale, in_lines(third), [replacing("$950", "$990")])
    expect bo.get("{sale}/changes")
      .text_at("script.3")
      .starts_with("Change 2. Amount. In clause 1, “900”")
    expect answer(bo, sale, numbers([2]), to: 3).text_at("script.0") == "1 change, none undeclared."
    expect draft_of(bo, sale) == third.replace("990", "900")
  })
}

test "an answer that's over a text's limits is refused" with scenarios {
  (first, second) = each(
    ("Terms / {"a".repeat(250_000)} / Law / End", "Terms / Law / End / {"b".repeat(250_000)}"),
    ("Terms / Rent is due. / Law / End", "Terms / Law / End{"\n".repeat(19_997)}"),
  )
  after_two_releases(first, second, [], (_, bo, sale) => {
    removal = if bo.get("{sale}/changes").text_at("changes.0.kind") == "removed" { 1 } else { 2 }
    expect refusal(answer(bo, sale, numbers([removal]))) == "422 too_large"
    expect refusal(answer(bo, sale, numbers([removal, 3]))) == "422 no_such_change"
    expect bo.get("{sale}/draft").status() == 404
  })
}

// The comparison reads a control character as a word of its own, so it can be heard as a change.
test "an answer whose two halves make a disguised word is refused" with scenarios {
  declared = [replacing("5", "Net")]
  after_two_releases("Pay 5\u{1}Price", "Pay Net\u{1}6", declared, (_, bo, sale) => {
    expect refusal(answer(bo, sale, numbers([1]))) == "422 disguised"
    expect bo.get("{sale}/draft").status() == 404
  })
}
