// Hearing just one clause's changes.
import server/scenarios { TestClient }
import ../main { with_server }
import ./steps {
  adding, after_two_releases, answer, draft_of, heard, in_lines, numbers, open, refusal, release,
  removing, replacing, save_draft, second_heading, sign_up,
}

const payment_terms = "1. Payment. / (a) Buyer pays $900 on delivery. / (b) Buyer may withhold disputed sums. / 2. Notices go by mail. / 3. Ohio law applies."

fn after_new_payment_terms(scene: fn(TestClient, TestClient, Text)) {
  revised = payment_terms.replace("900", "950").replace("may", "may not").replace("mail", "email")
  declared = [replacing("$900", "$950"), replacing("mail", "email")]
  after_two_releases(payment_terms, revised, declared, scene)
}

test "one clause's changes are heard, and the others are counted" with scenarios {
  after_new_payment_terms((_, bo, sale) => {
    negation = "Change 1. Undeclared. Negation. In clause 1(b), “not” is added. It now reads “(b) Buyer may not withhold disputed sums.”"
    expect heard(bo, sale, "?clause=1") == [
      second_heading,
      "2 changes in clause 1, 1 undeclared.",
      negation,
      "Change 2. Amount. In clause 1(a), “900” becomes “950”. It now reads “Buyer pays $950 on delivery.”",
      "Elsewhere, 1 change, none undeclared.",
      "End of changes.",
    ]

    expect heard(bo, sale, "?clause=1(b)") == [
      second_heading,
      "1 change in clause 1(b), 1 undeclared.",
      negation,
      "Elsewhere, 2 changes, none undeclared.",
      "End of changes.",
    ]

    expect heard(bo, sale, "?clause=3") == [
      second_heading,
      "No changes in clause 3.",
      "Elsewhere, 3 changes, 1 undeclared.",
      "End of changes.",
    ]

    for missing in ["4", ""] {
      expect refusal(bo.get("{sale}/changes/spoken?clause={missing}")) == "404 no_such_clause"
    }
  })
}

test "a clause has its paragraphs and dotted sub-clauses, but not a longer number" with scenarios {
  first = "1. Delivery. / Seller ships by rail. / 1.1 Buyer unloads at its dock. / 10. Notices go by mail."
  second = first.replace("rail", "road").replace("dock", "depot").replace("mail", "email")
  declared = [replacing("rail", "road"), replacing("dock", "depot"), replacing("mail", "email")]
  after_two_releases(first, second, declared, (_, bo, sale) => {
    expect heard(bo, sale, "?clause=1")[1..] == [
      "2 changes in clause 1, none undeclared.",
      "Change 1. In paragraph 2 of clause 1, “rail” becomes “road”. It now reads “Seller ships by road.”",
      "Change 2. In clause 1.1, “dock” becomes “depot”. It now reads “unloads at its depot.”",
      "Elsewhere, 1 change, none undeclared.",
      "End of changes.",
    ]
  })
}

test "a change that also touches other clauses is read whole" with scenarios {
  first = "1. Seller ships the goods. / 2. Seller insures the cargo. / 3. Notices go by mail."
  second = first.replace("Seller", "Vendor").replace("mail", "email")
  declared = [replacing("Seller", "Vendor", everywhere: true), replacing("mail", "email")]
  after_two_releases(first, second, declared, (_, bo, sale) => {
    expect heard(bo, sale, "?clause=2")[1..] == [
      "1 change in clause 2, none undeclared.",
      "Change 1. “Seller” becomes “Vendor” everywhere, 2 times.",
      "Elsewhere, 1 change, none undeclared.",
      "End of changes.",
    ]
  })
}

test "a renumbered clause is heard with what it lost under its old number" with scenarios {
  after_two_releases(
    "1. Seller ships the goods. / 2. Liability is as follows. / (a) Seller covers direct loss. / (b) Lost profit is recoverable too.",
    "1. Seller ships the goods. / 2. Buyer may inspect on arrival. / 3. Liability is as follows. / (a) Seller covers direct loss.",
    [adding("2. Buyer may inspect on arrival.")],
    (_, bo, sale) => {
      expect heard(bo, sale, "?clause=3") == [
        second_heading,
        "2 changes in clause 3, 2 undeclared.",
        "Change 1. Undeclared. The former clause 2(b) is removed. It read “(b) Lost profit is recoverable too.”",
        "Change 2. Undeclared. The former clause 2 is now numbered “3.”",
        "Elsewhere, 1 change, none undeclared.",
        "End of changes.",
      ]
    },
  )
}

test "a clause that was removed can be asked for" with scenarios {
  after_two_releases(
    "1. Seller ships the goods. / 2. Seller insures the cargo.",
    "1. Seller ships the goods.",
    [removing("2. Seller insures the cargo.")],
    (_, bo, sale) => {
      expect heard(bo, sale, "?clause=2") == [
        second_heading,
        "1 change in clause 2, none undeclared.",
        "Change 1. The former clause 2 is removed. It read “2. Seller insures the cargo.”",
        "End of changes.",
      ]
    },
  )
}

test "an answer undoes the change that was heard by that number in one clause" with scenarios {
  after_new_payment_terms((_, bo, sale) => {
    expect heard(bo, sale, "?clause=2")[2].starts_with("Change 3. In clause 2, “mail” becomes")
    expect answer(bo, sale, numbers([3])).status() == 200
    expect draft_of(bo, sale) == payment_terms.replace("900", "950").replace("may", "may not")
  })
}

test "spacing is counted as elsewhere, and the remarks come last" with scenarios {
  first = "1. Rent is due. / 2. No pets."
  declared = [removing("pets")]
  after_two_releases(first, first.replace("is ", "is  "), declared, (_, bo, sale) => {
    expect heard(bo, sale, "?clause=1")[1..] == [
      "No changes in clause 1.",
      "Elsewhere, 1 change, none undeclared.",
      "Declared, but not found: “pets” is removed.",
      "End of changes.",
    ]
  })
}

test "a clause is looked for in the versions asked for, once those are accepted" with scenarios {
  after_new_payment_terms((ann, bo, sale) => {
    _ = release(ann, sale, in_lines("{payment_terms} / 4. Title passes."))
    _ = save_draft(ann, sale, "5. Buyer waives all claims.")
    expect heard(bo, sale, "?clause=4&from=&to=")[..2]
      == ["Version 3, compared with version 1.", "1 change in clause 4, 1 undeclared."]
    expect heard(bo, sale, "?clause=1%28a%29&from=2")[1] == "1 change in clause 1(a), 1 undeclared."
    expect heard(bo, sale, "?clause=4&from=3")[1..]
      == ["No changes in clause 4.", "End of changes."]
    for query in ["clause=4&to=2", "clause=5"] {
      expect refusal(bo.get("{sale}/changes/spoken?{query}")) == "404 no_such_clause"
    }

    for bad in ["to=4", "from=3&to=2", "from=x"] {
      expect refusal(bo.get("{sale}/changes/spoken?clause=9&{bad}"))
        == refusal(bo.get("{sale}/changes/spoken?{bad}"))
    }

    expect bo.get("{sale}/changes?clause=9").body == bo.get("{sale}/changes").body
    expect refusal(sign_up("cy").get("{sale}/changes/spoken?clause=9")) == "404 not_found"
  })
}

test "a clause makes no difference to a text that's only announced, or to no release"
    with scenarios {
  with_server(() => {
    (ann, bo) = (sign_up("ann"), sign_up("bo"))
    sale = open(ann, bo)
    query = each("?clause=1", "?clause=9", "?clause=")
    expect heard(bo, sale, query) == ["Nothing has been released yet."]
    _ = release(ann, sale, "1. Rent is due.")
    expect heard(bo, sale, query) == heard(bo, sale)

    for text in ["", "1. No pets."] { _ = release(ann, sale, text) }
    expect heard(bo, sale, "{query}&from=2") == heard(bo, sale, "?from=2")
  })
}
