// Previewing a draft, releasing it and reading a release.
import server/scenarios
import ../main { with_server }
import ./steps {
  all_but_the_negation, expect_heard_as, in_lines, mark_read, negotiate, offer, open, preview,
  release, release_revision, replacing, revised_offer, save_draft, sign_up,
}

test "a release has the wording that its author approved, and no later one" with scenarios {
  with_server(() => {
    (ann, bo) = (sign_up("ann"), sign_up("bo"))
    lease = open(ann, bo)
    expect release_revision(ann, lease, 1).text_at("error") == "no_draft"
    expect release(ann, lease, "Rent is $900.").int_at("version") == 1
    expect release_revision(ann, lease, 1).text_at("error") == "unchanged"

    _ = save_draft(ann, lease, "Rent is $800.")
    expect release_revision(ann, lease, 1).text_at("error") == "draft_changed"
    expect bo.get("{lease}/versions/1").text_at("text") == "Rent is $900."
    expect bo.get("{lease}/versions/2").status() == 404
  })
}

test "a side reads the latest version before it releases its own" with scenarios {
  with_server(() => {
    (ann, bo) = (sign_up("ann"), sign_up("bo"))
    lease = open(ann, bo)
    _ = release(ann, lease, "Rent is $900.")
    _ = bo.get("{lease}/versions/1")
    expect release(bo, lease, "Rent is $700.").text_at("error") == "unread_version"
    expect mark_read(bo, lease, 2).status() == 404 and mark_read(bo, lease, 1).status() == 200
    expect release(bo, lease, "Rent is $700.").int_at("version") == 2
    expect mark_read(bo, lease, 1).int_at("version") == 2
    expect ann.get(lease).int_at("last_read") == 1 and ann.get(lease).int_at("latest") == 2
  })
}

test "a side that leaves can't take back what it released" with scenarios {
  with_server(() => {
    (ann, bo) = (sign_up("ann"), sign_up("bo"))
    lease = open(ann, bo)
    _ = release(ann, lease, "Rent is $900.")
    expect ann.delete(lease).status() == 204 and ann.get("{lease}/versions/1").status() == 404
    expect bo.get("{lease}/versions/1").text_at("text") == "Rent is $900."
    _ = mark_read(bo, lease, 1)
    expect release(bo, lease, "Rent is $700.").text_at("error") == "other_side_left"
  })
}

test "a side can hear its draft before it releases it" with scenarios {
  with_server(() => {
    (ann, bo) = (sign_up("ann"), sign_up("bo"))
    lease = open(ann, bo)
    _ = release(ann, lease, "Rent is $900.")
    _ = save_draft(ann, lease, "Rent is $950.")
    declared = [replacing("900", "950")]
    expect preview(ann, lease, declared).text_at("script.0") == "1 change, none undeclared."
    expect preview(bo, lease, declared).status() == 404
  })
}

test "a preview that leaves out the declarations has them written, ready to release"
    with scenarios {
  with_server(() => {
    (ann, bo) = (sign_up("ann"), sign_up("bo"))
    sale = negotiate(ann, bo, offer, revised_offer, all_but_the_negation)
    _ = save_draft(
      bo,
      sale,
      in_lines(
        "1. Buyer pays Vendor $925. / 2. Buyer may inspect the goods. / 3. Vendor is not liable for delay. / 4. Notices go by email."
      ),
    )

    silent = preview(bo, sale)
    expect silent.text_at("script.0") == "3 changes, 3 undeclared."
    expect not silent.body.contains(`"declared"`)
    expect bo.post("{sale}/draft/preview", `{"declared":null}`).status() == 400

    written = bo.post("{sale}/draft/preview", "\{\}")
    expect written.text_at("script.0") == "3 changes, none undeclared."
    expect_heard_as(written, ann, bo, sale)
  })
}

test "nothing is declared for a first version" with scenarios {
  with_server(() => {
    (ann, bo) = (sign_up("ann"), sign_up("bo"))
    sale = open(ann, bo)
    _ = save_draft(ann, sale, "Rent is $900.")
    written = ann.post("{sale}/draft/preview", "\{\}")
    expect written.json_at("declared") == "[]"
    expect written.text_at("script.0").starts_with("The whole text is new to you.")
  })
}
