// The ways that a contract can be numbered, and which clause each change is heard under.
import server/scenarios
import ./steps { after_two_releases, heard, heard_of, replacing }

test "a list that's numbered 1) and 2) stays in its clause" with scenarios {
  first = "1. Payment. / Buyer pays as follows: / 1) a deposit of $100; / 2) the balance of $900. / Late sums bear interest at 5%. / 2. Ohio law applies."
  second = first.replace("900", "950").replace("5%", "15%")
  after_two_releases(first, second, [], (_, bo, sale) => {
    expect heard_of(bo, sale, "2")
      == ["No changes in clause 2.", "Elsewhere, 2 changes, 2 undeclared."]
    expect heard_of(bo, sale, "1") == [
      "2 changes in clause 1, 2 undeclared.",
      "Change 1. Undeclared. Amount. In clause 1(2), “900” becomes “950”. It now reads “balance of $950.”",
      "Change 2. Undeclared. Amount. In paragraph 5 of clause 1, “5” becomes “15”. It now reads “bear interest at 15%.”",
    ]
  })
}

test "clauses can be numbered 1) and 2) if the first one is" with scenarios {
  first = "SALE / 1) Goods. / 1.1 Seller ships. / 2) Buyer pays $900."
  after_two_releases(first, first.replace("900", "950"), [], (_, bo, sale) => {
    expect heard(bo, sale)[2].starts_with("Change 1. Undeclared. Amount. In clause 2, “900”")
  })
}

test "a heading with a dash has the lines under it" with scenarios {
  heading = each("Article 2 - Price", "ARTICLE 2—PRICE")
  first =
    "Article 1 - Goods / 1.1 Seller ships. / {heading} / Prices include tax. / 2.1 Buyer pays $900."
  after_two_releases(first, first.replace("include", "exclude"), [], (_, bo, sale) => {
    expect heard_of(bo, sale, "1")
      == ["No changes in clause 1.", "Elsewhere, 1 change, 1 undeclared."]
    expect heard_of(bo, sale, "2") == [
      "1 change in clause 2, 1 undeclared.",
      "Change 1. Undeclared. Negation. In paragraph 2 of clause 2, “include” becomes “exclude”. It now reads “Prices exclude tax.”",
    ]
  })
}

test "an article with a Roman number has the clauses under it, which keep their names"
    with scenarios {
  first = "ARTICLE III / GOODS / 3.1 Seller ships by rail. / ARTICLE IV / LIABILITY / 4.1 Seller is liable for delay. / ARTICLE V / GENERAL / 5.1 Notices go by mail."
  second = first.replace("is liable", "is not liable").replace("mail", "email")
  after_two_releases(first, second, [replacing("mail", "email")], (_, bo, sale) => {
    expect heard_of(bo, sale, "III")
      == ["No changes in clause III.", "Elsewhere, 2 changes, 1 undeclared."]
    for clause in ["IV", "4", "4.1"] {
      expect heard_of(bo, sale, clause) == [
        "1 change in clause {clause}, 1 undeclared.",
        "Change 1. Undeclared. Negation. In clause 4.1, “not” is added. It now reads “4.1 Seller is not liable for delay.”",
        "Elsewhere, 1 change, none undeclared.",
      ]
    }
  })
}

test "an article has its list, and the last one goes on through a schedule" with scenarios {
  first = "Article I / 1) Seller ships. / 2) Buyer pays $900. / Article II / 2.1 Ohio law applies. / SCHEDULE / The fee is $50."
  after_two_releases(
    first,
    first.replace("$900", "$950").replace("$50", "$60"),
    [],
    (_, bo, sale) => {
      price = "Change 1. Undeclared. Amount. In clause I(2), “900” becomes “950”. It now reads “Buyer pays $950.”"
      fee = "Change 2. Undeclared. Amount. In paragraph 3 of clause 2.1, “50” becomes “60”. It now reads “fee is $60.”"
      for (clause, change) in [("I", price), ("I(2)", price), ("II", fee), ("2", fee)] {
        expect heard_of(bo, sale, clause) == [
          "1 change in clause {clause}, 1 undeclared.",
          change,
          "Elsewhere, 1 change, 1 undeclared.",
        ]
      }
    },
  )
}

test "a bracketed label with a dot in it is one sub-clause" with scenarios {
  first = "3. Terms / {each("(1.2)", "3(1.2)")} Buyer pays $900."
  after_two_releases(first, first.replace("900", "950"), [], (_, bo, sale) => {
    for clause in ["3", "3(1.2)"] {
      expect heard_of(bo, sale, clause) == [
        "1 change in clause {clause}, 1 undeclared.",
        "Change 1. Undeclared. Amount. In clause 3(1.2), “900” becomes “950”. It now reads “Buyer pays $950.”",
      ]
    }

    expect bo.get("{sale}/changes/spoken?clause=3(1").status() == 404
  })
}

test "a numbered clause can begin with a sum" with scenarios {
  first = "1. Goods. / 1.1 Seller ships. / 2. Price. / 2.1 Buyer pays on delivery. / 2.2 $500 is due on signing. / 2.3 Tax is extra."
  after_two_releases(first, first.replace("500", "700"), [], (_, bo, sale) => {
    expect heard_of(bo, sale, "2.1")
      == ["No changes in clause 2.1.", "Elsewhere, 1 change, 1 undeclared."]
    [summary, change] = heard_of(bo, sale, "2.2")[..] else panic("there's one change")
    expect summary == "1 change in clause 2.2, 1 undeclared."
    expect change.starts_with("Change 1. Undeclared. Amount. In clause 2.2, “500” becomes “700”.")
  })
}

test "a numbered clause can be the thousandth" with scenarios {
  first = "998. Goods. / 999. Seller ships. / 1000. Buyer pays $900."
  after_two_releases(first, first.replace("900", "950"), [], (_, bo, sale) => {
    expect heard(bo, sale)[2].starts_with("Change 1. Undeclared. Amount. In clause 1000, “900”")
  })
}

test "a numbered clause can be reserved, and those below it keep their numbers" with scenarios {
  first = "1. Goods. / 1.1 Seller ships. / 1.2 [Reserved] / 1.3 Third Party Claims. / (a) Seller pays up to $900."
  after_two_releases(first, first.replace("900", "90"), [], (_, bo, sale) => {
    expect heard_of(bo, sale, "1.2")
      == ["No changes in clause 1.2.", "Elsewhere, 1 change, 1 undeclared."]
    expect heard_of(bo, sale, "1.3") == [
      "1 change in clause 1.3, 1 undeclared.",
      "Change 1. Undeclared. Amount. In clause 1.3(a), “900” becomes “90”. It now reads “up to $90.”",
    ]
  })
}
