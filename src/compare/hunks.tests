fn changes_between(old_text: Str, new_text: Str) -> List<Text> {
  (before, after) = (clauses.read(old_text)[0], clauses.read(new_text)[0])
  hunks = find(before, after)
  all_edits = rewrites(before, after, hunks) + respacings(before, after, hunks)
  expect edits.apply(old_text, all_edits) == new_text
  all_edits.filter_map(each_edit => {
    :rewrite(it) = each_edit else return none
    "{it.before}>{it.after}"
  })
}

expect changes_between("1. Buyer is liable  now.", "2. Buyer is not liable now.")
  == ["1.>2.", ">not ", " >"]

expect changes_between("in thirty (30) days", "in sixty (60) days") == ["thirty (30>sixty (60"]

type Piece = Int where 0 <= it < 8

test "the edits of a clause make its new text" (before: List<Piece>, after: List<Piece>) {
  pieces: List<Text> = ["1. ", "a", "b ", " ", "\t", ",", "é ", "(a) "]
  _ = changes_between(
    before.map(i => pieces[i][..]).join("") + "z",
    after.map(i => pieces[i][..]).join("") + "y ",
  )
}
