# Notes

## What must always hold
1. The changes that I'm given, applied to the version that I last read, make the released text
   exactly.
2. I'm told that a replacement happened everywhere only when no occurrence was left alone, in the
   singular or in a regular plural, however it's punctuated.
3. The other side never sees my comments or wording that I haven't released, and learns nothing of my
   answer until I release it.
4. An edit that the other side didn't admit to is called undeclared, whatever their other releases
   declared, and that goes for a move too. A declaration counts only for its own release.
5. When the other side declared every edit in every release that an account follows, nothing in it is
   called undeclared, within the limits on declarations and work that README.md gives.
6. I hear changed amounts, dates, negations and undeclared edits before anything else, even right after
   a list of references. A number with a currency, a percent or a unit of time is never taken for a reference.
7. A release never changes, and only the contract's two sides can see it.
8. A sub-clause that begins a line is named by its whole path, even when a level above it shares a line
   with its own parent, and when that line, or one above it, repeats the clause's number.
9. When like clauses keep their order and each gets a new figure, I hear each one's own old and new
   figure, even if the new figure used to be its neighbor's. README.md says which clauses are alike.
10. No new release has a word that's disguised by mixing alphabets, or by an invisible character between
    its Latin letters. README.md says just which.
11. A deleted member keeps no seat, even in a contract that was being opened with them.
12. An answer undoes just the changes that I rejected, and keeps all the others.
13. An answer never replaces unreleased wording of mine, unless I name its revision.
14. I can release the declarations that were written for me unchanged, and the other side then hears just
    the script that came with them.
15. I hear every change to the wording, number or place of the clause that I ask for, and none that doesn't
    touch it, in each way of numbering that README.md gives.

## Other rules
- Each side is one account.
- A version is read when its recipient marks it. Fetching it isn't enough.
- Any member can open a contract with any other, who sees its title at once.
- A side has to mark the latest version as read before it releases, and its own release counts as
  read. The mark never moves back, and the other side isn't shown it.
- A release that changes nothing is refused, as is one after the other side has left.
- A release is refused if a declaration quotes old wording that isn't in the latest version, or new
  wording that isn't in the draft. One that quotes truly but fits no change is read out as not found.
- If one of an account's releases made an undeclared edit, all their declarations have to fit the
  first and last texts. A to B and then B to C cover A to C, if B is quoted alike in both and the second
  is in a later release. So B to A takes back A to B, and a removal and an addition of the same words
  cancel. Two that each cover an edit aren't joined. Where unrelated ones are joined by mistake, a
  declared edit is called undeclared.
- Clauses that differ by more than 300 words all count as equally far apart.
- Clauses that are renumbered by the same step are one change, which is undeclared if any of them is.
  It names the first, the last, and each other one whose neighbors in the run don't count straight
  through it.
- If one of several identical clauses came, went or moved silently in a release, all that came or went in the
  account are called undeclared.
- A length of time counts as a date.
- A bracketed number that's alone on its line, or before an amount or a date, begins a sub-clause only
  if it's (1) or the next in its list. So "(2) $500" can, and "(30) days" seldom does.
- A new or removed clause is read in full, however long.
- Leaving a contract, or deleting an account, deletes that side's draft and comments. Releases stay
  until both sides have left.
- An answer needs `reject`, even if it's empty. An `in` has to be the clause's name exactly, as in "clause
  9(a)", and is refused for any change but a rewording, so a run of renumberings is rejected whole.
- An answer that names a `revision` when there's no draft gets `draft_changed`. An empty draft is in use,
  unless an empty text was released.
- A blank line that stayed put is a line like any other, when an answer places those that come back.
- Where an answer keeps one change and undoes the one beside it, their words never run together, even if
  that takes a space that neither version had.
- An answer's warnings go by where each name first appears in the draft.
- A written declaration says `everywhere` for any change that's made in several places, even if the old
  wording is left somewhere. The account works out its own "everywhere".
- No declarations are written for a contract's first version, which is only announced.
- An answer that's repeated with its `idempotency-key` gets a 409 `already_done` if its reply was over 1 MB.
  The draft was saved once, and a preview gives its script and declarations again.
- A `clause` has to be the number exactly as it's spoken, so "3.", "clause 3" and "3(A)" don't find 3 or 3(a).
  If several clauses have that number, it means them all. A bad `from` or `to` is refused first. A `clause`
  that's sent twice, or isn't UTF-8, gets a 400.
- A line such as "2. Fees. (a) Rent" is wholly in 2(a), as well as in 2.
- A clause has taken a number if the line that began it now begins the clause of that number. If neither has
  such a line in both versions, as with 2.1 and 2.2 under no "2.", they have to be at the same level, and each
  has to have over half of the other's remaining lines.
