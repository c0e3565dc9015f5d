// The account since the version that was last read, which may span several releases.
import server/scenarios
import ../main { with_server }
import ./steps {
  adding, after_two_releases, answer, draft_of, heard, in_lines, mark_read, moving, open, release,
  removing, replacing, save_draft, sign_up,
}

test "the changes are counted from the version that the recipient last read" with scenarios {
  with_server(() => {
    (ann, bo) = (sign_up("ann"), sign_up("bo"))
    lease = open(ann, bo)
    expect heard(bo, lease) == ["Nothing has been released yet."]
    _ = release(ann, lease, "Rent is $900.")
    _ = mark_read(bo, lease, 1)
    for rent in ["925", "950"] { _ = release(ann, lease, "Rent is ${rent}.") }
    _ = save_draft(ann, lease, "Rent is $800.")

    expect heard(bo, lease) == [
      "Version 3, compared with version 1.",
      "1 change, 1 undeclared.",
      "Change 1. Undeclared. Amount. In paragraph 1, “900” becomes “950”. It now reads “Rent is $950.”",
      "End of changes.",
    ]

    expect bo.get("{lease}/changes").json_at("changes.0.edits")
      == `[{"type":"rewrite","line":0,"at":9,"before":"900","after":"950","to_at":9}]`
    expect bo.get("{lease}/changes?from=2").text_at("changes.0.edits.0.before") == "925"
    expect bo.get("{lease}/changes?to=4").status() == 404
    expect bo.get("{lease}/changes?from=3&to=2").status() == 400

    _ = mark_read(bo, lease, 3)
    expect heard(bo, lease) == ["Version 3, compared with version 3.", "Nothing has changed."]
  })
}

test "what was declared in each unread release counts, and nothing older does" with scenarios {
  with_server(() => {
    (ann, bo) = (sign_up("ann"), sign_up("bo"))
    lease = open(ann, bo)
    _ = release(ann, lease, "Rent is $900.")
    _ = release(ann, lease, "Rent is $925.", [replacing("$900", "$925")])
    _ = release(ann, lease, "Rent is $950.", [replacing("$925", "$950")])
    _ = mark_read(bo, lease, 1)
    expect heard(bo, lease)[1] == "1 change, none undeclared."

    _ = release(ann, lease, "Rent is $925.", [replacing("$950", "$925")])
    _ = mark_read(bo, lease, 4)
    _ = release(ann, lease, "Rent is $950.")
    expect heard(bo, lease)[1] == "1 change, 1 undeclared."
  })
}

test "a rise that was declared and taken back is undeclared when it's slipped in again"
    with scenarios {
  with_server(() => {
    (ann, bo) = (sign_up("ann"), sign_up("bo"))
    lease = open(ann, bo)
    _ = release(ann, lease, "Rent is $900.")
    _ = mark_read(bo, lease, 1)
    _ = release(ann, lease, "Rent is $950.", [replacing("$900", "$950")])
    _ = release(ann, lease, "Rent is $900.", [replacing("$950", "$900")])
    _ = release(ann, lease, "Rent is $950.")
    expect heard(bo, lease)[1] == "1 change, 1 undeclared."
  })
}

test "a declaration in one unread release doesn't cover a silent edit in the next" with scenarios {
  with_server(() => {
    (ann, bo) = (sign_up("ann"), sign_up("bo"))
    sale = open(ann, bo)
    _ = release(ann, sale, "Seller is liable.\nGoods are not red.")
    _ = mark_read(bo, sale, 1)
    _ = release(ann, sale, "Seller is liable.\nGoods are  not red.", [adding("not")])
    _ = release(ann, sale, "Seller is not liable.\nGoods are not red.")
    expect heard(bo, sale)[1] == "1 change, 1 undeclared."
  })
}

// Each kind of edit. # is a number that keeps its clauses apart from others.
table Slip     | before: Str     | after: Str {
  replaced     | "a# b# old# c#" | "a# b# new# c#"
  inserted     | "a# b# c#"      | "a# b# new# c#"
  deleted      | "a# b# old# c#" | "a# b# c#"
  added        | "a# b#"         | "a# b#\nnew#"
  removed      | "a# b#\nold#"   | "a# b#"
  moved        | "old#\na#\nb#"  | "a#\nb#\nold#"
  swapped_down | "old#\na#"      | "a#\nold#"
  swapped_up   | "a#\nold#"      | "old#\na#"
  renumbered   | "1#. a# b#"     | "2#0. a# b#"
}

fn Slip.declaration(self, n: Int) -> Text {
  match self {
    :replaced => replacing("old{n}", "new{n}")
    :inserted | :added => adding("new{n}")
    :deleted | :removed => removing("old{n}")
    :moved | :swapped_down | :swapped_up => moving("old{n}")
    :renumbered => replacing("1{n}.", "2{n}0.")
  }
}

type Turn = Int where 0 <= it < 3
data Deed { slip: Slip, made_in: Turn, declared_in: Turn }
type Deeds = List<Deed> where it.size <= 4

// The last line of each part has all the wording that its declaration quotes.
fn text_after(deeds: [Deed], turn: Int) -> Text {
  var text = "Terms{" ".repeat(turn + 1)}"
  for at, deed in deeds {
    part = if deed.made_in <= turn { deed.slip.after } else { deed.slip.before }
    text.add("\n{part}\nSee old# or new# in 1#. or 2#0.".replace("#", "{at}"))
  }

  text
}

test "an edit of any kind is undeclared just when its own release didn't declare it" (deeds: Deeds)
    with scenarios {
  with_server(() => {
    (ann, bo) = (sign_up("ann"), sign_up("bo"))
    sale = open(ann, bo)
    _ = release(ann, sale, text_after(deeds, -1))
    for turn in 0..3 {
      var declared = List<Text>()
      for at, deed in deeds {
        if deed.declared_in == turn { declared.push(deed.slip.declaration(at)) }
      }

      expect release(ann, sale, text_after(deeds, turn), declared).status() == 201
    }

    // The one other change is the spacing, which makes each release differ.
    account = bo.get("{sale}/changes?from=1")
    expect account.int_at("changes.size") == deeds.size + 1
    expect account.body.count(`"is_undeclared":true`)
      == deeds.count(deed => deed.made_in != deed.declared_in)
  })
}

const duties =
  "1. Seller shall: / Ship the goods. / 2. Buyer shall: / Unload them. / 3. Ohio law applies."

const import_duty = "Pay all import duty."

fn duties_with(line: Str, after: Str) -> Text { duties.replace(after, "{after} / {line}") }

test "a line that's added openly is undeclared once it has moved silently" with scenarios {
  (sellers, buyers) = (duties_with(import_duty, "goods."), duties_with(import_duty, "them."))
  after_two_releases(duties, sellers, [adding(import_duty)], (ann, bo, sale) => {
    _ = release(ann, sale, in_lines(buyers))
    expect heard(bo, sale)[1..] == [
      "1 change, 1 undeclared.",
      "Change 1. Undeclared. Paragraph 3 of clause 2 is new. It reads “Pay all import duty.”",
      "End of changes.",
    ]

    expect answer(bo, sale, "[]", `,"reject_undeclared":true`, to: 3).status() == 200
    expect draft_of(bo, sale) == duties
  })
}

test "a line that's added openly stays declared if it moves openly" with scenarios {
  (sellers, buyers) = (duties_with(import_duty, "goods."), duties_with(import_duty, "them."))
  after_two_releases(duties, sellers, [adding(import_duty)], (ann, bo, sale) => {
    _ = release(ann, sale, in_lines(buyers), [moving(import_duty)])
    expect heard(bo, sale)[1] == "1 change, none undeclared."
  })
}

test "a line that moved silently is undeclared after it's rewritten openly" with scenarios {
  (sellers, buyers) = (duties_with(import_duty, "goods."), duties_with(import_duty, "them."))
  after_two_releases(sellers, buyers, [], (ann, bo, sale) => {
    charges = "Bear every customs charge."
    _ = release(ann, sale, in_lines(duties_with(charges, "them.")), [
      replacing(import_duty, charges),
    ])
    expect heard(bo, sale)[1..] == [
      "2 changes, 2 undeclared.",
      "Change 1. Undeclared. Paragraph 3 of clause 2 is new. It reads “Bear every customs charge.”",
      "Change 2. Undeclared. The former paragraph 3 of clause 1 is removed. It read “Pay all import duty.”",
      "End of changes.",
    ]

    expect answer(bo, sale, "[]", `,"reject_undeclared":true`, to: 3).status() == 200
    expect draft_of(bo, sale) == sellers
  })
}
