# Contract Changes Read Aloud

This is an HTTP service for negotiating a contract by ear, since colored strikeouts are little help to a
lawyer who uses a screen reader. Each side drafts in private, and releases a version with a list of the changes
that it admits to, which are its *declarations*. The other side gets an *account*, which says in short
sentences what changed since the version that it last read.

Undeclared edits, amounts, dates and negations are heard first. Moved clauses are recognized, and repeated
replacements are folded together. The listener can hear just one clause's changes, answer by rejecting changes
by their numbers, and have the declarations for that answer written.

This page shows how to [run it](#running-it) and [use it](#using-it). It then says [what's
proved](#whats-proved-and-whats-tested), and ends with the [detailed rules and limits](#rules-and-limits).

## Running it

Build the server and start it:

    stet build
    tmp/main

It listens on 127.0.0.1:8080 and keeps its data in data/. `HOST`, `PORT` and `DATA` change those, and
`HOSTS` lists the names that it answers to. In another terminal, have Ann release a contract to Bo, and
then a revision with one edit that she doesn't declare:

```sh
at=127.0.0.1:8080
field() { sed "s/.*\"$1\":\"\([^\"]*\)\".*/\1/"; }
join() { curl -s $at/join --json "{\"name\": \"$1\", \"password\": \"a long password\"}" | field token; }
ann="Authorization: Bearer $(join ann)"
bo="Authorization: Bearer $(join bo)"
sale=$at/contracts/$(curl -s $at/contracts -H "$ann" --json '{"title": "Sale", "other_side": "bo"}' | field id)

curl -s -X PUT $sale/draft -H "$ann" --json '{"text": "1. Buyer pays Seller $900.\n2. Seller is liable for delay."}'
curl -s $sale/versions -H "$ann" --json '{"revision": 1, "declared": []}'
curl -s -X PUT $sale/last-read -H "$bo" --json '{"version": 1}'

curl -s -X PUT $sale/draft -H "$ann" --json '{"text": "1. Buyer pays Vendor $950.\n2. Vendor is not liable for delay."}'
curl -s $sale/versions -H "$ann" --json '{"revision": 2, "declared": [
  {"type": "replace", "before": "Seller", "after": "Vendor", "everywhere": true},
  {"type": "replace", "before": "$900", "after": "$950"}]}'
echo; curl -s $sale/changes/spoken -H "$bo"
```

The last command prints what Bo hears:

    Version 2, compared with version 1.
    3 changes, 1 undeclared.
    Change 1. Undeclared. Negation. In clause 2, “not” is added. It now reads “2. Vendor is not liable for delay.”
    Change 2. Amount. In clause 1, “900” becomes “950”. It now reads “pays Vendor $950.”
    Change 3. “Seller” becomes “Vendor” everywhere, 2 times.
    End of changes.

He can also ask for one clause:

```sh
curl -s "$sale/changes/spoken?clause=1" -H "$bo"
```

He then hears only what touched it:

    Version 2, compared with version 1.
    2 changes in clause 1, none undeclared.
    Change 2. Amount. In clause 1, “900” becomes “950”. It now reads “pays Vendor $950.”
    Change 3. “Seller” becomes “Vendor” everywhere, 2 times.
    Elsewhere, 1 change, 1 undeclared.
    End of changes.

He rejects the new price, and whatever was undeclared. That saves his draft, which he releases with the
declarations that came in the reply:

```sh
answer=$(curl -s $sale/draft/answer -H "$bo" --json '{"from": 1, "to": 2,
  "reject": [{"change": 2}], "reject_undeclared": true}')
declared=$(printf '%s' "$answer" | sed 's/.*"declared":\(.*\),"warnings".*/\1/')

curl -s -X PUT $sale/last-read -H "$bo" --json '{"version": 2}'
curl -s $sale/versions -H "$bo" --json "{\"revision\": 1, \"declared\": $declared}"
echo; curl -s $sale/changes/spoken -H "$ann"
```

Ann hears the heading, and then the `script` from that reply:

    Version 3, compared with version 2.
    2 changes, none undeclared.
    Change 1. Amount. In clause 1, “950” becomes “900”. It now reads “pays Vendor $900.”
    Change 2. Negation. In clause 2, “not” is removed. It now reads “2. Vendor is liable for delay.”
    End of changes.

## Using it

A contract is plain text with **one clause on each line**, so don't wrap its lines. You save a private draft,
preview it if you like, and release it with your declarations. The other side hears the account and marks that
version as read. It can then release a draft of its own, which it writes by hand or gets by answering yours.

### Routes

Bodies are JSON. After you join or log in, send your token as `Authorization: Bearer TOKEN`. A write that
repeats an `idempotency-key` header is made once. A list takes `limit`, and `from` with the last page's `next`.

| Route | What it does |
|-|-|
| `POST /join`, `POST /login` | Take a `name` and a `password`, and return a `token` |
| `POST /logout`, `DELETE /me` | End the session, or the account |
| `POST /contracts` | Opens a contract with a `title` and the name of the `other_side` |
| `GET /contracts`, `GET /contracts/:id` | Show each contract's `latest` version and your `last_read` |
| `DELETE /contracts/:id` | Leaves the contract |
| `PUT`, `GET /contracts/:id/draft` | Your private `text`. Each save has a new `revision` |
| `POST`, `GET /contracts/:id/comments` | Your private comments, each a `text` |
| `DELETE /contracts/:id/comments/:comment` | Deletes one |
| `POST /contracts/:id/draft/preview` | Gives the account that your draft would have with what's `declared`. Leave that out to have it written |
| `POST /contracts/:id/draft/answer` | Saves as your draft the version `to`, without the changes since `from` that you `reject` |
| `POST /contracts/:id/versions` | Releases the draft's `revision`, with what's `declared` |
| `GET /contracts/:id/versions/:version` | A released text, and what was declared with it |
| `PUT /contracts/:id/last-read` | Records the `version` that you've read |
| `GET /contracts/:id/changes/spoken` | The account as plain text, from your last read version to the latest, or `?from=1&to=2`. `?clause=3` reads one clause's changes |
| `GET /contracts/:id/changes` | The whole account as JSON: the `script`, and the `changes` with their `edits` |

### Declaring changes

Each entry of `declared` quotes from one clause, and covers one place. To say which place, quote
some of the words around it too.

| `type` | Fields | Covers |
|-|-|-|
| `replace` | `before`, `after` | That change. With `"everywhere": true`, each place where it was made |
| `add`, `remove` | `text` | Some words, or a clause that's quoted whole |
| `move` | `text` | The move of the clause that now begins so, but no edit inside it |
| `renumber` | | Every change to a clause's number |

You can have the list written for you. A preview that leaves out `declared` has it in its reply,
and you can release it unchanged with that `revision`. The `script` is what the other side would hear of that
release, after the heading. With that list, nothing is "Declared, but not found", and usually nothing is
undeclared. It [can fall short](#written-declarations), so listen to the script's first line.

### Hearing one clause

The spoken account takes a `clause`, as in `?clause=3` or `?clause=3(a)`, with or without `from` and `to`.
The JSON account and previews ignore it. A clause takes in its sub-clauses and paragraphs, so 3 has 3(a), 3.1
and paragraph 2 of clause 3, but not 30. That goes by [the clauses' names](#names-of-clauses).

Each change that [touches the clause](#which-changes-touch-a-clause) is read once, even if it also touches
others. It has the order, the sentences and the number that it has in the whole account. So the numbers can
skip, and an answer rejects a change by the one that you heard.

The heading is followed by "2 changes in clause 3, 1 undeclared." or "No changes in clause 3." After the
changes, "Elsewhere, 1 change, none undeclared." counts any that were left out, as a change of spacing always
is. The remarks on the declarations are those of the whole account.

A clause that has no line in either version gets a 404 `no_such_clause`, as does an empty `clause`. A text
that's only announced, or a contract with no release, sounds the same whatever the `clause`.

### Answering a release

An answer takes `from`, `to` and `reject`, a list such as `[{"change": 2}]`, whose numbers are those
spoken in the account from `from` to `to`. It saves the text of `to`, with those changes undone, as your
draft's next revision. It releases nothing, and marks nothing as read.

- Rejecting nothing gives the text of `to`, and rejecting every change gives that of `from`. Order and
  repeats don't matter.
- A repeated change is undone in all its places. `{"change": 2, "in": "clause 9"}` undoes a rewording
  only in the clauses that have that name in `to`.
- `"reject_undeclared": true` also rejects, whole, every change that's called undeclared.
- A clause's move, its renumbering and its rewordings are each rejected separately. Nothing is
  renumbered for you.
- Between two lines that stayed put, or at either end, lines that come back or move back go first, in
  their earlier order. Those whose arrival you kept follow, in their released order.

The reply has the `revision`, `script`, `changes` and `declared` of a preview, and `warnings`. Those say
"More than one clause is now called clause 2." of each name that's shared in the draft, but in neither
version.

A refusal leaves your draft as it was. Versions that don't exist get a 404, and those out of order a
400. Then the first of these applies:

| Status | `error` | When |
|-|-|-|
| 409 | `not_latest` | `to` isn't the latest version |
| 409 | `draft_changed` | You gave the optional `revision`, and it isn't your draft's |
| 409 | `draft_in_use` | You gave none, and your draft isn't exactly the text of any released version |
| 422 | `no_such_change` | The account speaks no such number, or an `in` names no clause that its change rewords |
| 422 | `too_large` | The result is over a text's limits |
| 422 | `disguised` | The result has a disguised word |

### Applying the edits

A client can make the released text from the JSON account. Split the earlier text at each `\n`. Lines and
UTF-8 bytes count from 0. Take all the changes' `edits`:

1. For each `rewrite`, replace `before` with `after` at byte `at` of the original `line`. Within a
   line, they go in the order of `at` and then `to_at`, which is where `after` ends up.
2. Take out the `line` of each `remove` and `move`.
3. In the order of `to_line`, insert there each moved line, and the `text` of each `add`.

## What's proved, and what's tested

### Proved

The rules on accounts and answers are proved of the functions that work them out. That each route gives those
functions the right texts and declarations, and sends on their result, is only tested unless it's stated here.

- **Order.** Undeclared amounts, dates and negations come first, then other undeclared edits, then
  declared amounts, dates and negations, then the rest. The script reads every change in that order, and
  starts with "Undeclared" for just those that are. Recognizing an amount, a date or a negation is only tested.
- **Everywhere.** A repeated replacement says "everywhere", and has `is_everywhere`, just when neither
  version has the old words outside the replaced places, in the singular or a regular plural, either as
  written or with any punctuation within a line. [Its rules](#everywhere) give two exceptions, and a limit
  on the search, past which it's never said. Only whole words count, so the 500 in "500kg" is missed.
  Splitting the text into words, telling which are punctuation, ignoring case and typography, finding the
  replaced places among the words and counting toward the limit are only tested.
- **Undeclared.** A change is called undeclared if any of its edits has no declaration behind it. The
  exceptions are spacing, a text that follows an empty one, and the honest releases of the next rule.
  - A rewording needs a declaration that quotes its old and new words at that place, with no other edit
    mixed in, or else both versions of its clause quoted whole.
  - A new or removed clause has to be quoted whole, and a moved one by its start.
  - A new number needs `renumber`, or to be declared as a rewording is.
  - "A to B" and "B to C" cover A to C only if the second is from a later release.
  - No declaration covers an edit that was traced to a release which didn't declare it.

  Finding the edits, tracing them and splitting a declaration into words are only tested. So is telling a
  clause's number from its wording, and a quantity or a reference that begins a line can pass as a renumbering.
- **Honest releases.** Several releases count as honest only if each one's own declarations cover all that
  it changed, in the ways above. Nothing in their account is then called undeclared. That honest releases
  always count as such is only tested, as are the remarks on their declarations.
- **One clause.** You hear every change that rewords, adds, moves or renumbers a line that was found to be in
  the clause in `to`. You also hear every removal, move or renumbering of a line that was found in it in
  `from`. Each is read once, in order, with its words and number from the whole account, and a change of
  spacing never is. Without `clause`, you hear the whole account.

  Finding a clause's lines is only tested, and can go wrong, as with a line that begins "4.5 Acres". So "No
  changes in clause 3" doesn't prove that it's unchanged, and the known cases are [listed
  below](#which-changes-touch-a-clause). Also only tested are following a line or a clause to its new
  number, hearing the changes to lines above it, hearing nothing unrelated, and the counts.
- **Privacy.** Saving, changing or deleting a draft or a comment makes no difference to another member's
  reply or refusal on any route under /contracts, or to what their writes store. The exception is their
  list of comments: it's proved to ignore drafts and to hold only their own comments, but its paging is
  only tested. src/privacy.stet proves this of the function behind each route, so it trusts sign-in and
  the few lines that call that function and send its answer. It leaves out quotas, new ids and timing.
- **Access.** A stored draft or comment can be opened only for the member who owns it, and a release
  only for a member with a seat in its contract, which means one of its two sides.
- **Releasing.** A release stores its author's draft, at the revision that they named, and the
  declarations that they sent. It's refused if the search of that revision found a disguised word. The
  search itself is only tested, as are handing its answer on and refusing a preview.
- **Answering.** An answer replaces a draft only if it names that draft's revision, or the draft is the
  text of a release. It's saved only while `to` is the latest version, and changes no seat, mark or
  release. A refused one changes nothing. An edit is chosen to be undone just when you rejected its change:
  by number, by number `in` that edit's clause, or as undeclared. That the numbers are those you heard is
  only tested, as are finding the clauses' names and making the text from those choices.
- **Written declarations.** The script that comes with a written list is the account of the draft with
  that very list. That the list covers anything, and that a release accepts it, are only tested.
- **Deleted members.** A route under /contracts can look a member up only as part of the write that it
  saves, and not beforehand, when one who is being deleted could still be found. That a deleted member is
  then a side in no contract is only tested.
- **Stored data.** No route, including any that's added later, can:
  - alter a release, remove one while either side remains, or add one without a seat
  - write another member's draft or comment, or change a seat or a release while it saves one
  - add a seat to an existing contract, open one with more than two, or change the other side's seat

### Checked at run time

- Every account is applied to the earlier text before it's sent, and is sent only if that makes the
  released text exactly. It's proved that those are the versions asked for, which by default are the
  one that you last read and the latest.
- A written list is checked against a release's limits before it's sent.
- A declared move is found by an index, and every call checks that its clause begins as quoted.
- The quotas are checked at every write. So are the rules on stored data, though they're proved too.

### Only tested

Tests check the following, and nothing proves it.

- That an edit which was declared truly is called declared, that a declaration covers only one place,
  that one which was taken back covers none, and that each counts only for its own release. Drawn releases
  check that a line which moved silently is undeclared, however it's heard.
- That a change of spacing touches no word and is heard last.
- That the other sentences are right, and that every word that comes or goes is spoken, apart from the
  numbers that a renumbering counts straight through.
- That clauses are named and paired rightly, references are told from amounts and dates, and units are
  recognized. Drawn outlines, numberings and articles check the names, and drawn runs and figures check that
  clauses stay in place.
- That an answer has just the words that were kept or brought back, with its lines in the order above. Drawn
  texts check that against a plain model. Its warnings and the order of its refusals are tested by example.
- That the steps under "Applying the edits" make the released text.
- That the other side can't learn of a draft or a comment from a page's cursor, a quota or the routes
  for accounts, or learn how far you've read, and that a declaration can't quote unreleased wording.
- That valid requests are accepted, and that releases and answers stay right when they race, crash or are
  retried.
- That the largest texts can be compared and answered, in about [the times below](#sizes-and-times).

To run the proofs and the tests, use `stet prove --thorough` and `stet test --thorough --scripts`.

## Rules and limits

Each subject gives its rules, and then any known limits. Some of those are bugs that could mislead a listener.
In the examples, a slash stands for a line break.

### Sizes and times

A text has at most 500,000 bytes and 20,000 lines, and a comment at most 8,000 bytes. A release has at most 500
declarations, which quote at most 500,000 bytes in all. A contract has at most 1,000 versions. A member can open
5,000 contracts, and keep 10,000 comments and 100 MB of drafts and releases.

An account of one release of the largest texts has to take at most 10 seconds, and the scripts in test/ fail
one that takes longer. These times were measured on four cores, with the program that `stet build` makes.
Each answer rejected every change but the second. The slowest of 18 kinds of large input was the random
marks, and the server used up to 450 MB. The longest times varied by about 15% from run to run.

| Texts of about 500,000 bytes | Account | Answer |
|-|-|-|
| One release renames a party in 20,000 lines | 0.1 s | 0.4 s |
| One release wholly rewrites a Chinese text | 0.4 s | 1.4 s |
| One release wholly rewrites a line of random marks | 1.4 s | 7 s |
| Five releases each wholly rewrite a Chinese text | 2.2 s | 3.5 s |
| Five releases each wholly rewrite a line of random marks | 4.5 s | 10 s |

### Names of clauses

**A sub-clause** is named by its whole path, as in "clause 4(a)(i)(A)". A bracketed label is a small or
capital letter, a small or capital Roman numeral, or a number. A kind that isn't in the path goes a
level deeper, and one that is replaces that level and ends those below. A numbered clause begins a new
path. (i), (v) and (x) are letters just when the path holds (h), (u) or (w), and capitals go likewise.
So a Roman (i) under 1(h) is misnamed "clause 1(i)".

**A heading** is "Section", "Clause" or "Article" and a number. A colon, a full stop, a hyphen or a dash can
come before its title, with or without spaces, as in "Article 2 - Price". So "Section 2-related costs" is
taken for one too. A range isn't, as in "Section 2-5" or "Article II - IV apply". A second number of the same
kind ends a range, unless there's a space before it and a capital after it, as in "Article 2 - 30 Day Notice".
So the title in "Article 2—30 Day Notice" or "Article 2 - 30 days' notice" hides its heading.

**A number such as "2)"** is a sub-clause's label just as "(2)" is, and is named so, as in "clause 1(2)". That
begins below a text's first numbered clause. If that clause is itself written like "1)", such lines are all
clauses, even in a list. So the first numbered clause decides for the whole text, and a heading "Article I"
makes sub-clauses of a "1)" and "2)" below it. "2.1)" is always a clause, and "a)" is wording.

**A doubled letter** is a label when it's the next after the path's letter: (aa) after (z), (bb) after
(aa), and so on to (zz). It takes that letter's place, a change to it is a renumbering, and capitals go
likewise. That goes for "3(aa)" within clause 3 too, and for "3(aa)(i)" under it. (ii), (vv) and (xx) are
letters just when they're next, so a Roman (ii) under 1(hh) is misnamed "clause 1(ii)". Any other doubled
letter is wording, and so is "(aaa)". So a list that skips one loses its names from there on.

**A sub-clause can repeat its clause's number.** A line that begins with a number and a bracketed label
touching it is that sub-clause, as in "clause 3(a)" or "clause 3.2(b)(ii)", with up to five labels. The
lines below go on from that path, and a change to the number or a label is a renumbering. A number with
no dot counts only if it has one or two digits, so "401(k)" is wording, and so is "100(a)". Nor is the
quantity in "30(30) days" a label. With a space, as in "3.2 (a)", the next rule applies instead.
"Section 3(b)" is named in the same way within clause 3, if its wording begins with a capital.

**A sub-clause can share its parent's line,** as in "3.2 (a)", "(b)(i)" or "Section 2.1 Payment. (a)".
Its label has to come directly after the number or label that begins the line, or directly after the
first full stop that follows, where a heading ends. It joins the path, one level deeper, only if it's
(a), (i), (A), (I) or (1) and its kind isn't there yet. Several in a row can, as in "1. (a)(i)". Here
(i) and (I) are always Roman. The lines below go on from that path, and the shared line is named by
what it begins with, as in "clause 2.1". A label anywhere else in a line leaves the path alone. So a
heading with a full stop inside it hides the label after it, as in "2. U.S. Taxes. (a)", and a label
after a second heading doesn't join, like the (i) in "2. Fees. (a) Rent. (i) Cash".

A number such as "3.2" that begins a line is the clause's number when one of those five labels
follows after a space, and a change to it is a renumbering. "Section 3.2(a) applies" only cites a clause.
So does "Section 3.2 (a) applies", unless its number fits the numbering, as below.

### Numbers that may be wording

**A quantity can look like a clause's number,** as in a line that begins "2.5 Acres" or "(500) shares".
A change to such a number is a renumbering only if it fits the numbering in both versions: it starts a
list, or repeats or goes on from the number above, skipping two at most. Otherwise it's heard as an
amount, though the line is still named by it. So a quantity that happens to fit both times, as when "(2)
shares" becomes "(3) shares", is heard as a renumbering, with none of its wording. The very next number
in a list is a label even before wording that sounds like an amount or a date, as in "3.2 Annual Fee" or
"(2) $500", but not in "3.2 Million" or "(2) days". Before a small letter, a dotted number needs three
parts, as in "3.2.1 if".

**A number that fits** in that way, such as "2.2", "Section 2.2" or "Section 2", is also its clause's before a
currency sign, a figure, an opening bracket or any quotation mark. So "2.2 $500", "1.3 30 days", "1.3 thirty
days", "1.2 [Reserved]" and "1.7 ‘Goods’" are clauses, and "2.2 million" is wording. A number from 1000 up, as
in "1000.", "1000.1" or "Section 1000", is a clause's only if it repeats or goes on from the one above.
Numbering can't always be told from wording, so these rules have limits:

- Wording that happens to fit is taken for a clause, and the lines below go with it. That includes "Section 2
  (Price) applies" and a table's row "1.1 2.5". A list can start anywhere at 1, 2 or 3, and the text's first
  number can be any below 1000. "1.2 € per unit" is named as a clause, but a change to its number is an amount.
- Such a clause that skips three numbers or more is wording, and so are those like it that go on from it. So
  is a text's first "1000.", a "1000(a)", and "Article IV [Reserved]", since a Roman number isn't counted.
- A round bracket or an apostrophe that touches the number doesn't count, as in "Section 2.2's terms".
- A line that begins with a quantity or is just a reference, such as "4.5 Acres are leased" or "Section 3.", is
  put in the clause of that number. It takes the lines below it out of their real clause.
- A change to such a reference passes as a declared renumbering, as when "These survive: / Section 3." becomes
  "Section 2." So does a date that begins its line, as when "15. March 2027" becomes "31. March 2027".
- An invisible character before a clause's number, such as the byte order mark of a file from Windows, hides
  the number. The line is then outside its clause, and the text is released without complaint.

### Which changes touch a clause

An article with a Roman number, up to XCIX, also takes in every line below it, up to the next article,
however that one is numbered. Those lines keep their names, so 4.1 is found by `IV`, `4` and `4.1`. The last
article goes on to the end, through any signatures and schedules. "Section IV" takes in only what's named
after it, and "Article 4.1" doesn't end an article. A line that only cites one does, if it reads as a
heading, like "Article V."

With `clause`, a change is read if it:

- rewords, adds, moves or renumbers a line that's in the clause in `to`.
- removes, moves or renumbers a line that, in `from`, was in the clause of that number, or in the clause
  that has since taken that number.
- brings a line into the clause, or takes one out, by changing a line above it. So 3(a) has the renumbering
  of clause 2 as 3, and clause 1 has the removal of "2. Fees" if the lines below that now fall under it.
  Likewise IV has the removal of "Article V".

You can hear "No changes" of a clause whose terms did change. That happens when a line is misnamed, as above,
and in these ways:

- A line whose label depends on its neighbors, such as "(i)" after "(h)" or "3.2 Annual Fee" after 3.1, can be
  named differently once a neighbor goes. So can every "2)", if the text's first numbered clause changes its
  form. That alone isn't read as a change to it, and a rewording is read only under its new name. So if (h) is
  removed, a new amount in (i) is heard under 1(g), and not under 1(i).
- A line with no label is a paragraph of the numbered clause, and isn't in the sub-clause above it. So `1(a)`
  misses a change to the last line of "(a) Seller is liable as follows: / It pays up to $900."
- A Roman (i) under (h) is taken for the next letter, so `1(h)` misses a change to it.
- A sub-clause doesn't take in the line that leads into it. So `2(a)` misses a "not" that's added to the first
  line of "2. Seller is liable for: / (a) lost profit."

### Pairing old clauses with new ones

**Clauses that stay in place.** Take a run of clauses that stays where it was, and has the same length in
both versions. If none of them is closer to some other clause of the other version than to the one at
its own position in the run, each is heard as changed in place. Closer means fewer words replaced, added
or removed, leaving out the clause's number or label and its punctuation, so a tie goes to the position.
That holds for a run of any length, with labels or without, declared or not, and when a clause above it
was added, reworded or renumbered. A clause that moved with its wording unchanged is heard as moved.

The rule asks for no likeness, so a clause that's replaced by an unrelated one can be heard as changed in
place. That's mostly in short texts, and in very large rewritten ones, where the search for a closer
clause is cut short. A different number then needs `renumber`, even if both clauses were declared whole.

**Like clauses** differ only in their figures, and in an ending such as "; and". A figure says how much, as
in "$30", "thirty days", "1,000" or "30 units", and not which, as in "lot 30" or "the third year". If both
versions have as many like clauses, in the same order and as far apart, and none has more than one new
figure, each is heard with its own old and new figure, even when that makes it identical to its former
neighbor. But they aren't if the sender declared that one of them came, went or moved, or if one unchanged
wording passed another. So "Pay $100 / Pay $200" becoming "Pay $200 / Pay $300" is two new figures, unless
it's declared otherwise.

**Anywhere else, the matching is a best guess.** That includes which clause is the new one, when it's as
close as the run's own. In a very large text, it includes a run that has many clauses added or removed
both above and below it, with no unchanged clause in between. A poor guess makes the account longer, and
can call a declared edit undeclared, but every edit is still read out.

Two like clauses that swap their figures can be heard as moves, with no figure spoken. So if Seller's cap and
Buyer's cap change places, the listener may never hear the new sums.

### Amounts, dates and negations

These three *topics* are recognized by the English words listed in src/compare/topics.stet.
Other changes of meaning, such as "before" to "after", get no topic. They're still read out, and have to
be declared.

**A changed unit** is an amount when the unit follows a number or "per". A hyphen, a slash or a closing
bracket may come between, as in "500-ton", "$40/ton" or "five (5) tons". These count, in any case, in the
singular or the plural, and spelled with "-re" or "-mme" too:

| | Units | Short forms |
|-|-|-|
| Weight | microgram, milligram, gram, kilogram, kilo, tonne, ton, ounce, pound, hundredweight, carat | μg, mcg, mg, g, kg(s), t, mt, oz, lb(s), cwt |
| Length | millimeter, centimeter, meter, kilometer, inch, foot, yard, mile | mm, cm, m, km, ft, yd(s), mi |
| Area | acre, hectare | ac, ha, sqft, sqm |
| Volume | milliliter, centiliter, liter, hectoliter, kiloliter, pint, quart, gallon, barrel, bushel | ml, cl, l, hl, cc, pt, qt, gal(s), bbl(s), bu |

"Square", "sq", "cubic", "cu", "metric", "fluid", "fl", "short", "long", "troy", "imperial", "nautical" and
"linear" are part of the unit that they come before. Any other word in between hides it, as in "500 net
tons", and "in" isn't read as inches. A capitalized singular after a clause's number or a reference is a
title, as in "3.2 Yard Rules". A unit doesn't stop its number from being a reference, so a change to the
500 in "Schedule 500 tons" gets no topic. "Pound" is a currency too, so it's an amount anywhere.

**A list of references** follows "Sections", "Clauses", "Articles", "Paragraphs", "Schedules" or
"Exhibits", and its numbers aren't called amounts. They're joined by commas, up to the one after the
first "and", "or", "to" or "through". A number with a currency, a percent or a unit of time stays an
amount or a date, as do "5 million" and "15 May". Any other quantity where the list could go on, as in
"Sections 2, 3, 500 units", is taken for a reference. Anything else ends the list, so the 5 in
"Sections 2(a), 5" or "Sections 2-5" is called an amount. Either way, the change is read out and has
to be declared.

**After a singular,** such as "Schedule" or "§", a number with a measure of its own is likewise an
amount or a date, and any other is a reference. A clause's own number, as in a line that begins
"Section 5 Hours of Work", takes no measure from its title. But the 5 in "see Section 5 (Hours of
Work)" or "Schedule 5 Hours of Work" is called a date. After a singular or a plural, the 30 in "30 to
60 days" has no measure of its own, and is taken for a reference. In "30–60 days" it's a date.

**A topic can be wrong.** "2000 units" to "2100 units" is called a date. "The 1st" to "the 15th" is called an
amount, and so is a renamed "Third Party". "5 p.m. EST" to "5 p.m. PST" gets no topic. A declared change with
no topic is heard among the last.

### Everywhere

"Everywhere" isn't said while the old wording remains, in any case, with any of its words in the
singular or the plural. A plural adds "s" or "es", or turns a final "y" into "ies". Two spellings of
one, in "os" and "oes" or in "ys" and "ies", count as each other too. Other plurals, such as
"Appendices" and "Monies", aren't recognized. The rule goes by spelling, so "as" counts for "a". Any
dash counts for any other, a curly quote for a straight one, and "1,500.00" or "-1500" for "1500", and so
"1.10" for "1.1" too.

Within a line, the old words count whatever punctuation comes before, between or after them. So "Acme Inc"
and "Acme, Inc." count for "Acme Inc.", "Third-Party" for "Third Party", and "Sellerʼs" for "Seller", since
U+02BC is an apostrophe. Across a line break, the punctuation has to be the same. A currency sign and
% ‰ & § ° + ± = < > ≤ ≥ are words, and any other mark is punctuation. The words have to be the same ones, so
"1.5" doesn't count for "15", nor "L.L.C." for "LLC", nor "Sub-Lease" for "Sublease".

It needs two places or more. The old words stop it even in a new clause, or if they were changed another way.
There are two exceptions. A removed clause doesn't stop it. Nor, when only a word's case, number, typography or
punctuation was changed, does a place that already has the new words.

Only whole words count. So 500 can be replaced "everywhere" while "500kg" or "USD500" is left, and ".5%" while
"+.5%" is.

A phrase isn't searched for if its rarest word's occurrences in both versions, times the old words of all the
repeated changes, come to over 200 million. The account then says that the old wording may still appear. A
single word is always searched for. A mark counts among the old words, but is the rarest only in a phrase
that's all punctuation.

### Disguised words and names

**A disguised word** wouldn't be found, so a draft that has one can be saved, but not previewed or
released. The refusal is a 422 with the error `disguised`, whose message names the first such clause and
word. Releases that were stored before this rule can still be read and compared. A word is disguised if:

- it mixes Latin letters with Cyrillic ones, an omicron, or one of the Greek capitals Α Β Ε Ζ Η Ι Κ Μ Ν Ο
  Ρ Τ Υ Χ Ϲ Ϝ Ϳ Ϻ, with or without accents. "Продавец", "IT-услуги", "μg" and "TNFα" don't.
- it has invisible characters between two Latin letters, unless they're all soft hyphens. The invisible
  ones are those that Unicode calls ignorable, control characters that aren't spacing, annotation marks
  and the blank Braille pattern.

Other disguises are released, and can still give a false "everywhere". They include a word that's wholly
in look-alike letters, a look-alike from any other alphabet or a small Greek one such as "ν", a soft
hyphen in place of a space, and an invisible character that stands alone between spaces.

A member's name isn't checked in this way, so "bo" with a Cyrillic "o" can join beside "bo". Anyone can also
take a deleted member's name. Neither gets an existing contract, but a name is all that says who the other side
of a new one is.

### Spacing, signs and quotations

Changes to spacing and blank lines are one last change, and never count as undeclared. That's so even where the
spacing has a meaning, as when a tab moves a sum to another column of a table.

A minus sign or a decimal point is part of the number that it touches, so ".5" to ". 5" is a changed amount.
But it isn't when it follows a symbol, other than a currency sign or "(". So "+.5%" to "+. 5%" is heard only as
spacing, and "+.5%" to "+5%" gets no topic.

A change of typography inside a word can be called one of case. When "can't" gets a curly apostrophe, the
account adds "It is now in lower case."

A quotation's ends are shown only by its marks, which a screen reader may skip. So a new clause that
says "End of changes." can sound like the account's own words.

### What a declaration covers

An edit that's declared word for word can still be called undeclared, and its declaration "not found". That
happens when the comparison draws the edit's edges elsewhere, as with long additions on both sides of one word,
or a new sentence that begins like the next one. `reject_undeclared` then undoes it.

A `move` covers one line, and not that clause's sub-clauses. If a clause moves with several of them, the clauses
that it passed can be called undeclared moves, and the true move "not found".

A text that follows an empty one is only announced, like a first version. So a listener who last read an empty
text hears nothing of how the new one differs from those before.

### Accounts of several releases

**A declaration counts only for its own release.** An account of several releases compares their first
and last texts, and also each release with the text just before it.

- If every release declared all its edits, nothing is undeclared, however they add up. "Declared, but
  not found" is then said only of a declaration that fitted nothing in its own release. A release after
  an empty text has to declare its clauses for this, though by itself it's only announced.
- Otherwise each word is followed through the releases, and a change is undeclared if any release had a
  part in it without declaring that, whatever the others declared. An honest correction in such an
  account can be called undeclared too, as when a clause is added and then edited.
- A line's place is followed too. After a silent move, the line is undeclared whether it's heard as moved,
  new, removed or in another's place, even if it was openly rewritten. Only an open rewording of it stays
  declared. A new or removed line that it passed is undeclared if the line that moved now seems to have
  stayed, or if the two just changed places, since either may have been the one that moved.

An account can follow 50 texts between its first and last, and 2 MB of them, which is 51 small releases
or 5 of the largest. Past that, it calls every edit undeclared, and says why. To hear each release
by itself, ask for `/contracts/:id/changes/spoken?from=1&to=2`, then `?from=2&to=3`, and so on.

An account finds out whether every release declared all its edits if they have at most 5 MB of declarations in
all. If they have more, or one didn't, it checks at most the latest 2,000 declarations and 2 MB of them. Either
way the work is bounded. Past that, changes stay undeclared and the account says so.

### Written declarations

In a list that's written for you, a replacement that's made in several places is declared once, with
`everywhere`. If there would be over
500 declarations, they're packed. Words that come or go repeatedly are quoted with a neighbor, the
changes in one clause share a quotation, and a removed clause and a new one become one `replace`.

**The list can fall short.** It then covers what it can, beginning with what's repeated most, and the
script calls the rest undeclared. So listen to its first line, and if need be release in several parts.
That happens when:

- it would still need over 500 declarations, as when over 500 clauses each move, come, go or change in
  their own way.
- it would quote over 500,000 bytes, as when most of a text of over 250,000 bytes is rewritten.
- the text is so repetitive that an account couldn't check the whole list. The script usually says so.
- the search for a list runs out of tries. What's declared affects how clauses are paired and split, so
  each list is tried and then mended: up to 8 times, or 3 if a text is over 100,000 bytes, and only
  while there's room. In tests of short texts, that fell short only where some clauses had identical
  wording.

### Answers

A rejected removal can come back under another clause, with no warning. If the other side moved a clause and
dropped one of its lines, rejecting just the removal puts that line back where the clause used to be.
