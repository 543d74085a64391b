# Reviews

## 2027-01-08, at 330a871 (after blanked rows)
**No bug found.**

### What was tried
All of it ran through a separate program that adds the package.

- Both calls on 20,000 random tables, each in two orders, against a new model of README.md's rules. Every answer agreed. They had up to 70 records and 4 fields, many ties, ragged records, odd text (empty, NUL, newlines, combining accents), repeated and padded ladders, blanks that are labels, and rules from their least values to the largest Int.
- Each `ReleaseError`, labels with two meanings, rules that are out of range, and the demo.
- Callers written before blanks, which pass a call as a function, store it, take a `Release` apart or prove a claim about one. They need no edit. `stet prove deps` passes in an importer.
- A million records: all alike, all different, with 100,000 postcodes and 36,000 dates, and with ladders of 100 levels. Each call took under 10 s. With 30 yes-or-no fields, `release` took 14 s, and by groups 34 s. With 400 such fields and 20,000 records, they took 2 s and 17 s.

### For the owner to decide
None of these breaks a stated rule, but each could hurt a user. Ages have ladders like 31, "30s", "*", the minimum group is 2, and the budget is 100 unless it's given.

1. **Two releases of one table can single someone out.** Take (42, flu), (42, cold), (47, gout), and a flu and a cold at each of 31, 34 and 52, with an allowance of 1. `release` shows (42, cold), (42, flu). By groups, it's (40s, cold), (40s, flu), (40s, gout). A reader of both learns that the one other person in their 40s has gout. The README.md that was reviewed gives a reason to use each call, and no warning against publishing both. Two allowances can do the same.
2. **A blank that's also a real value publishes a false row.** (31, flu), (31, asthma), (97, gout), with an allowance of 1 and the blank "31", shows (31, gout). The likelier case is the empty blank in a table that has empty cells: the 97 then passes for someone whose age wasn't recorded. The ticket allows any blank, and README.md warns of it.
3. **With a blank, totals can still come out short.** That table with the blank "-" has no gout from either call, though the ticket says that withheld records appear. The only sign is that `blanked()` is empty and `withheld` isn't. This is the open question in NOTES.md.
4. **By groups, a larger allowance or budget can lose more.** The ages 31, 34, 34, 38, 97 lose 0.467 with an allowance of 1, and 0.6 with 3, and both are finished. With an allowance of 3 and a budget of 2, they lose 0.467. NOTES.md admits this only of the budget.
5. **A group can give away what its members share.** (31, flu) twice, (52, gout), (97, gout), with an allowance of 2, shows (-, gout) twice, so both outliers are known to have gout. And two records of one 97-year-old are released with the exact age. README.md warns of both.
