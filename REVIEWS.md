# Reviews

## 2027-01-08, at 330a871 (after blanked rows)
**No bug found.**

### What was tried
All of it ran through a separate program that adds the package.

- Both calls on 20,000 random tables, each in two orders, against a new model of README.md's rules. Every answer agreed. They had up to 70 records and 4 fields, many ties, ragged records, odd text (empty, NUL, newlines, combining accents), repeated and padded ladders, blanks that are labels, and rules from their least values to the largest Int.
- Each `ReleaseError`, labels with two meanings, rules that are out of range, and the demo.
- Callers written before blanks, which pass a call as a function, store it, take a `Release` apart or prove a claim about one. They need no edit. `stet prove deps` passes in an importer.
- A million records: all alike, all different, with 100,000 postcodes and 36,000 dates, and with ladders of 100 levels. Each call took under 10 s. With 30 yes-or-no fields, `release` took 14 s, and by groups 34 s. With 400 such fields and 20,000 records, they took 2 s and 17 s.

### For the owner to decide
None of these breaks a stated rule, but each could hurt a user. Ages have ladders like 31, "30s", "*", the minimum group is 2, and the budget is 100 unless it's given.

1. **Two releases of one table can single someone out.** Take (42, flu), (42, cold), (47, gout), and a flu and a cold at each of 31, 34 and 52, with an allowance of 1. `release` shows (42, cold), (42, flu). By groups, it's (40s, cold), (40s, flu), (40s, gout). A reader of both learns that the one other person in their 40s has gout. The README.md that was reviewed gives a reason to use each call, and no warning against publishing both. Two allowances can do the same.
2. **A blank that's also a real value publishes a false row.** (31, flu), (31, asthma), (97, gout), with an allowance of 1 and the blank "31", shows (31, gout). The likelier case is the empty blank in a table that has empty cells: the 97 then passes for someone whose age wasn't recorded. The ticket allows any blank, and README.md warns of it.
3. **With a blank, totals can still come out short.** That table with the blank "-" has no gout from either call, though the ticket says that withheld records appear. The only sign is that `blanked()` is empty and `withheld` isn't. This is the open question in NOTES.md.
4. **By groups, a larger allowance or budget can lose more.** The ages 31, 34, 34, 38, 97 lose 0.467 with an allowance of 1, and 0.6 with 3, and both are finished. With an allowance of 3 and a budget of 2, they lose 0.467. NOTES.md admits this only of the budget.
5. **A group can give away what its members share.** (31, flu) twice, (52, gout), (97, gout), with an allowance of 2, shows (-, gout) twice, so both outliers are known to have gout. And two records of one 97-year-old are released with the exact age. README.md warns of both.

## 2027-01-08, at fadce34 (a second look at the same code)
**No bug found.**

### What was tried
These are what the review above left out, again through separate programs that add the package.

- Every hierarchy of three labels with up to 3 ladders of 3 levels, 2 of 4, or 3 or 4 of 2. All 34,290 were accepted, refused or called ambiguous just when README.md says.
- 150 skewed tables of 300 to 2,000 records, with lopsided ladders and groups of up to 50. `release` agreed with a search of every combination, also with just the budget or the allowance that it had used. With one try fewer, it wasn't finished.
- The same tables with every record and both limits tripled, with ladders shuffled and an unused one added, and with every level doubled. Both calls showed the same values as before.
- 2,000 tables in a native and a JavaScript build, with text that UTF-8 and UTF-16 sort differently. The output was the same, byte for byte.
- Calls from four tasks that share a table, a hierarchy as a constant, and `stet release` in an importer.
- Times for sorted, reversed and rising-then-falling tables, ages that are top-coded a year at a time, and groups from 1 to more than the table. With 100,000 to 300,000 records, each call took under 3 s. With 24 fields that all tie, it finished after 9.7 million tries, in 12 s. Only gap 2 below was slow.

### For the owner to decide
None of these breaks a stated rule. Ages have ladders like 31, "30s", "\*", and other values go straight to "\*". Unless they're given, the minimum group is 2, the allowance is 0 and the budget is 100.

1. **By groups, one rare record can erase a common value.** 1,000 F, 1,001 M and one X give 1,001 M and 1,001 "\*", with a loss of 0.5, and the result is finished. No row says F, though one F would have been enough to hide the X. An allowance of 1 brings the loss down to 0.0005. This follows README.md's rule for a split, but not its opening words, "only as far as it needs".
2. **By groups, many rare flags take minutes.** Take yes-or-no fields that are each "yes" in 1% of the records, with groups of 5, an allowance of 1% and a budget of 1,000. With 100,000 records, 50, 100 and 280 fields took 6, 26 and 90 s, where `release` took 2, 3 and 8 s. A million records with 100 fields took 278 s against 36 s, and the program that made both calls peaked at 10.7 GB. This is the nearest to a bug. I didn't count it, since README.md says that many fields make the rounds slower and more numerous.
3. **By groups, the order of the fields can more than double the loss.** (31, F) twice, (42, F), (42, M) and (47, M) twice lose 0.167 with age listed first, and 0.375 with sex first. Both are finished. It follows from the rule for ties.
4. **The demo's way of writing CSV changes the blank that README.md advises.** It uses `csv.Writer.for_people`, which guards against formulas. A caller who copies it publishes the blank `-` as `'-`, and the unlisted values `-ve`, `+` and `-5 USD` as `'-ve`, `'+` and `'-5 USD`. The demo's own table has no such value.
5. **A search that's cut short can lose nearly everything for no need.** Five records of 100 "no"s and five of 100 "yes"es are already in groups of 5. With that minimum and the examples' budget of 1,000, `release` shows "\*" in 89 fields. It needs 5,051 tries, which take 5 ms. A larger allowance can then lose more too: with a budget of 4, (34, F), (34, M), (42, M) twice and (47, M) twice lose 0.5 with no allowance, and 0.583 with 1. README.md warns to look at `is_finished`, which is false for both of the worse answers.
6. **Labels that only look alike aren't called ambiguous.** Put the towns Bronx, Queens and "New York" under "New York ", with a space at its end. By groups, Bronx, Queens and two New Yorks give four rows that all read as New York. Without the space, the call fails as it should.
