# Notes

## Open questions about the spec
- **What form does a list of admitted changes take?** Prose can't be checked, so each entry quotes
  the wording that it replaces, adds, removes or moves.
- **When has a version been read?** When its recipient says so. Fetching it isn't enough, since a
  listener can be interrupted.
- **Can a side be several people?** Here each side is one account.

## What must always hold
1. The changes that I'm given, applied to the version that I last read, make the released text
   exactly.
2. I'm told that a replacement happened everywhere only when no occurrence was left alone.
3. The other side never sees my comments, or wording that I haven't released.
4. An edit that the other side didn't admit to is called undeclared.
5. I hear changed amounts, dates, negations and undeclared edits before anything else.
6. A release never changes, and only the contract's two sides can see it.
