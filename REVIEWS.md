# Reviews

Since fixed: bugs 1, 4 and 5 of the first review, its gap on "Article IV", and bugs 2 and 4 of the second. The
"+.5%" in that last one is still missed, because of the second review's bug 1.

## 2027-01-08, at 0f3c044

A slash stands for a line break. Ann releases the first text and then the second, declaring nothing unless
that's stated. Bo asks for `GET /contracts/:id/changes/spoken?from=1`.

### What I tried

All of it ran against the program that `stet build` makes.

- About 90 pairs of texts by hand, mostly with `clause` and the ways that contracts are numbered. The bugs
  came from these. The whole account read every edit each time, though sometimes under the wrong name.
- 9,000 drawn negotiations of up to three releases. The edits made the released text, the written
  declarations were accepted and gave their script, rejecting everything gave the earlier text, and a clause's
  lines were those of the whole account. One written list fell short, among identical clauses, as README.md allows.
- A stranger on each route under a contract, `clause` as a probe of the other side's draft, an answer repeated
  eight times at once, both sides releasing at once, and a restart after `kill -9`. Nothing was wrong.
- Twelve kinds of very large text, over one release or five. The slowest account took 7 s, and the slowest
  answer 12.5 s, both across five wholly rewritten Chinese texts. Nothing panicked.

### Bugs, worst first

In the first four, Bo is told "No changes" of a clause that changed, against rule 17 in NOTES.md. His only hint
is the count after "Elsewhere".

1. **A list numbered "1)" and "2)" takes its lines, and those after it, out of their clause.**
   - Input: "1. Payment. / Buyer pays as follows: / 1) a deposit of $100; / 2) the balance of $900. / Late sums
     bear interest at 5%. / 2. Ohio law applies." $900 becomes $950, and 5% becomes 15%.
   - Right: `clause=1` reads both changes, and `clause=2` neither, since only the payment clause changed.
   - Got: "No changes in clause 1." and "2 changes in clause 2, 2 undeclared." The whole account also says "In
     clause 2" and "In paragraph 2 of clause 2".
   - A sender can use this. In "1. Goods. / 2. Price. / 3. Liability. / (a) Seller covers all loss. / 4. Ohio law
     applies.", add "1) That cover is capped at $1." after (a). `clause=3` says "No changes in clause 3.", and
     the whole account says "Clause 1 is new."
2. **A reworded (i) isn't heard if (h) was removed.**
   - Input: "1. Duties. / (g) Seller insures. / (h) Seller ships. / (i) Seller pays $900. / (j) Buyer unloads."
     The line (h) is removed, which is declared, and $900 becomes $90, which isn't.
   - Right: `clause=1(i)` reads the new amount. That line is (i), just before (j), in both versions. README.md
     excuses a new name alone, and not a rewording with it.
   - Got: "No changes in clause 1(i)." The change is read under 1(g), as "In clause 1(g)(i)".
3. **A line that begins with a quantity or a reference is put in the clause of that number.**
   - Input: "1. Goods. / 2. Land. / 4.5 Acres in Lot 7 are leased. / Rent is $900. / 3. Law. / 4. Notices go by
     mail." $900 becomes $9,000.
   - Right: `clause=2` reads the new rent, and `clause=4` reads nothing. README.md says that such a line is
     named by its quantity, but not that it and the lines below it leave their clause.
   - Got: "No changes in clause 2." and "1 change in clause 4, 1 undeclared."
   - Likewise, in "1. Goods. / 2. Price. / 3. Indemnity. / 4. These survive termination: / Section 3. / 5. Ohio law
     applies.", change "Section 3." to "Section 2." and declare only `renumber`. `clause=4` says "No changes in
     clause 4." The whole account says "none undeclared" and "The former clause 3 is now numbered “Section 2.”"
     But the indemnity kept its number, and has silently stopped surviving, which is against rule 4 too.
4. **A heading with a dash, and the lines under it, fall in the clause above.**
   - Input: "Article 1 - Goods / 1.1 Seller ships. / Article 2 - Price / Prices include tax. / 2.1 Buyer pays
     $900." "include" becomes "exclude".
   - Right: `clause=2` reads the change, and `clause=1` doesn't, since the line is directly under Article 2.
   - Got: "No changes in clause 2." It's read under clause 1, as "In paragraph 3 of clause 1.1". "ARTICLE 2 – PRICE"
     does the same.
5. **A numbered clause isn't one unless its wording begins with a capital or a double quotation mark.**
   - Input: "1. Goods. / 1.1 Seller ships. / 2. Price. / 2.1 Buyer pays on delivery. / 2.2 $500 is due on signing. /
     2.3 Tax is extra." $500 becomes $700.
   - Right: `clause=2.2` reads the change, and `clause=2.1` doesn't. Both versions have a 2.2, between 2.1 and 2.3.
   - Got: a 404 `no_such_clause` for 2.2. It's read under 2.1, as "In paragraph 2 of clause 2.1".
   - "1.2 [Reserved]", "1.3 30 days after" and "1.7 ‘Goods’ means" are lost too, and the loss can spread. In
     "1. Goods. / 1.1 Seller ships. / 1.2 [Reserved] / 1.3 Third Party Claims. / (a) Seller pays up to $900.", a new
     amount is "In clause 1.1(a)", and `clause=1.3` gets a 404.
6. **"Everywhere" is said though the old number is left, touching its unit.**
   - Input: "1. Each lot is 500kg. / 2. Each order is 500 kg. / 3. The cap is 500 kg." In clauses 2 and 3, 500
     becomes 600.
   - Right: "2 times", and that the old wording still appears in clause 1, by SPEC.md and rule 2. A listener
     can't hear that space, and README.md's exceptions don't include it.
   - Got: "“500” becomes “600” everywhere, 2 times." A "USD500" that's left beside two changed "$500" does the same.

### Known gaps, for the owner to decide

README.md or NOTES.md names each of these. I saw each one, and each could hurt a listener.

- **More ways to hear "No changes" of a clause whose terms changed.** Should these be read, or bring a warning?
  - "Article IV / 4.1 Buyer pays $900." gets a new price, and Bo asks for `IV`.
  - "1. Duties. / (a) Seller is liable as follows: / It pays up to $900." gets a new amount, and he asks for `1(a)`.
  - "1. Duties. / (h) Seller pays: / (i) loss up to $900." gets a new amount, and he asks for `1(h)`.
  - "2. Seller is liable for: / (a) lost profit." gains a "not" in its first line, and he asks for `2(a)`.
- **A quantity can pass as a declared renumbering.** "1. Buyer gets: / (2) shares of stock." becomes "(3) shares"
  with only `renumber` declared. Bo hears "none undeclared" and "The former clause 1(2) is now numbered “(3)”."
  "1.2 Acres" becoming "1.3 Acres" under clause 1 goes the same way.
- **Other false "everywhere"s.** "Appendix" becomes "Annex" "everywhere" while "The Appendices prevail." stays. So
  does "Buyer" become "Client", while a new clause has "Bսyer" with an Armenian letter.
- **Amounts that aren't called so,** and are heard last if they're declared: the 500 in "Sections 2, 3, 500 units",
  and "500 net tons" becoming "500 net kilos".
- **A text after an empty one is only announced.** Ann releases "1. Buyer pays $900.", then an empty text, which Bo
  marks as read, and then "1. Buyer pays $9." From that mark he hears nothing of an undeclared edit.
- **A quotation can sound like the account.** A new line "End of changes." is told from the real end only by its
  quotation marks.

## 2027-01-08, second review, at 64cd0f1

This one looked where the first didn't, and is written the same way. The code hasn't changed since, so the
bugs above still stand.

### What I tried

All of it ran against the program that `stet build` makes.

- About 80 cases by hand, mostly on signs, punctuation, typography, moves and declarations as a person writes them.
- About 4,200 drawn releases of real license text, with up to three edits in a clause, each declared by quoting
  it or left silent. Every release with a silent edit was exposed, but 18 of 2,738 honest ones were accused (bug 3).
- 3,000 drawn runs of two or three releases, of which one was silent (bug 2).
- Nothing was wrong with extreme numbers, malformed JSON, reused keys, another member's cursor, the quota on
  text, a deleted member's name taken again, or private wording in the log.
- Nor with the data folder reached through a link, opened by two servers or replaced while in use, or with a
  journal that was cut short or altered. The program either worked or refused, and lost nothing silently.
- Seventeen kinds of large input, including runs of 51 releases. The slowest account took 4 s, and the slowest
  answer 9.5 s. Nothing panicked.

### Bugs, worst first

1. **A decimal point or a minus sign that follows a symbol isn't part of its number.**
   - Input: "1. Interest is prime +.5%." becomes "1. Interest is prime +. 5%."
   - Right: an undeclared amount. NOTES.md says that ".5" to ". 5" is one.
   - Got: "1 change, none undeclared." and "The spacing has changed in clause 1." Bo hears no figure at all.
   - Also, in "1. Notices go by mail. / 2. Interest is prime +.5%.", change "mail" to "email" and "+.5%" to "+5%",
     both declared. The tenfold rate should come first, as an amount, by rule 5. It comes last, with no topic, as
     "a period is removed". "±5%" to "±.5%", "<.5%" to "<5%", "[.5]%" to "[5]%" and "≤-18°C" to "≤18°C" get no
     topic either.
2. **A silent move is hidden when another release adds or rewrites that clause openly.**
   - Input: "1. Seller shall: / Ship the goods. / 2. Buyer shall: / Unload them. / 3. Ohio law applies." Version 2
     adds "Pay all import duty." to clause 1, and declares the `add`. Version 3 moves it to clause 2, and declares
     nothing.
   - Right: the new line is undeclared, by rule 4. README.md says that a change is, "if any release had a part in
     it without declaring that", and `from=2` does call the move undeclared.
   - Got: "1 change, none undeclared." and "Paragraph 3 of clause 2 is new." An answer with `reject_undeclared`
     leaves the duty with Buyer.
   - It also happens in the other order. Start from that version 2, move the line silently, and then declare a
     `replace` of it with "Bear every customs charge." Bo hears "2 changes, none undeclared."
3. **An edit that's declared word for word is called undeclared, and its declaration "not found".**
   - Input: "1. Buyer may terminate on notice." becomes "1. Buyer may at any time and for any reason terminate
     this Agreement or any order under it on notice." Ann declares an `add` of "at any time and for any reason",
     and one of "this Agreement or any order under it".
   - Right: "none undeclared", by rule 10. There's one clause, so README.md's excuse about pairing doesn't apply.
     Adding just "at any time" and "this Agreement" is accepted.
   - Got: "1 change, 1 undeclared.", and "Declared, but not found" of both.
   - One edit is enough. In "1. If Seller fails to deliver the goods by the delivery date, Buyer may cancel.", put
     "If Seller fails to deliver the goods by the delivery date, Buyer may withhold payment." before that
     sentence, and declare that `add`. The same is said, and `reject_undeclared` takes the declared sentence out.
4. **"Everywhere" is said though the old wording is left, with other punctuation.**
   - Input: "1. Acme Inc. ships. / 2. Acme Inc. insures. / 3. Acme Inc pays." In clauses 1 and 2, "Acme Inc."
     becomes "Beta LLC".
   - Right: "2 times", and that the old wording still appears in clause 3, by SPEC.md and rule 2. The two sound
     alike, and README.md's exceptions don't include this.
   - Got: "“Acme Inc.” becomes “Beta LLC” everywhere, 2 times."
   - So too with "Acme, Inc." left, "Third-Party" left of "Third Party", "ten-business-day" of "ten business",
     "+.5%" of ".5%", and "Sellerʼs", with U+02BC as its apostrophe, of "Seller".
5. **A date that begins its line passes as a declared renumbering,** much as in the first review's bug 3.
   - Input: "1. Delivery is due on: / 15. March 2027" becomes "31. March 2027", with only `renumber` declared.
   - Right: an undeclared date. By README.md, a number is renumbered only if it fits the numbering in both
     versions, and neither goes on from 1.
   - Got: "none undeclared" and "The former clause 15 is now numbered “31.”" March isn't mentioned.
6. **An invisible character before a clause's number takes the line out of its clause.**
   - Input: a byte order mark (U+FEFF), as a file from Windows can have, and then "1. Buyer pays $900. / 1.1 Tax is
     extra. / 2. Law." $900 becomes $950.
   - Right: `clause=1` reads the new amount, by rule 17.
   - Got: "No changes in clause 1." Without the 1.1, it's a 404. A zero-width space before a "3." does the same to
     clause 3, and that text is released without complaint.
7. **A change of typography is said to be one of case.**
   - Input: "1. Seller can't assign." becomes "1. Seller can’t assign.", as a word processor would make it.
   - Right: that the apostrophe changed. The word was in lower case already.
   - Got: "Negation. In clause 1, “can't” becomes “can’t”. It is now in lower case." That's also said of "ﬁnal"
     becoming "final", and of a "900" that gains an invisible character.

### Known gaps, for the owner to decide

These follow from what README.md or NOTES.md says. I saw each one, and each could hurt a listener.

- **Two like clauses that swap their figures are heard as moves, with no figure spoken.** Take "1. Seller. /
  (a) Total liability is capped at the sum of $900,000. / 2. Buyer. / (a) Total liability is capped at the sum of
  $100. / 3. Ohio law applies.", and swap the sums. Bo hears that clauses 2 and 1(a) moved, and no "Amount". With
  the written declarations, it's "none undeclared". He never hears that Seller's cap is now $100.
- **A rejected removal can come back under another clause, with no warning.** Ann openly moves "2. Buyer's duties. /
  (a) Unload them." to the end, past two other clauses, and silently drops its "(b) Pay all import duty." Bo's
  `reject_undeclared` puts that line under "1. Seller's duties." The script says only "Clause 1(b) is new."
- **Spacing can carry meaning, and is never undeclared.** In a table with tabs, "Duty⇥⇥$900" becomes "Duty⇥$900⇥",
  which takes the sum from the column "Seller pays" to "Buyer pays". Bo hears only that the spacing changed.
- **A `move` doesn't cover a clause's sub-clauses.** Move "2. Liability." and its (a) to (c) past two clauses, and
  declare that clause's `move` and `renumber`. The two that it passed are called undeclared moves, and the true
  move is "not found".
- **Topics can be wrong.** "2000 units" to "2100 units" is a "Date", "the 1st" to "the 15th" is an "Amount", and so is
  a renamed "Third Party". "5 p.m. EST" to "5 p.m. PST" has no topic.
- **A member's name can be imitated.** "bо" with a Cyrillic "о" can join beside "bo", and anyone can take a deleted
  member's name. Neither gets an existing contract, but a name is all that says who the other side of a new one is.
