# coarsen
An exact age and a small town can single someone out in a table with no names. This Stet package coarsens such fields along ladders that you supply, like town to county to state, until every released record shares its description with enough others (k-anonymity). It may withhold a few outliers, and it searches for the levels that lose the least detail. `release` gives each field one level for all the records, and [`release_by_groups`](#a-release-by-groups) splits them into groups that each have levels of their own. Either can keep the withheld records as [blanked rows](#blanked-rows).

Add it with `stet add DIR scope/coarsen`, where DIR is this folder, and then:

```stet
import scope/coarsen { Field, Hierarchy, Rules }

fn main() {
  ages = Hierarchy.new([["31", "30s", "any"], ["34", "30s", "any"], ["97", "90s", "any"]])
  towns = Hierarchy.new([
    ["Bend", "Deschutes County", "Oregon"],
    ["Sisters", "Deschutes County", "Oregon"],
    ["Burns", "Harney County", "Oregon"],
  ])

  release = coarsen.release(
    [["31", "Bend", "flu"], ["97", "Burns", "gout"], ["34", "Sisters", "asthma"]],
    [Field { column: 0, hierarchy: ages }, Field { column: 1, hierarchy: towns }],
    Rules { min_group_size: 2, max_withheld: 1, budget: 1000 },
  )

  for record in release.records { Console.print(record.join(", ")) }
  Console.print("withheld {release.withheld}, finished: {release.is_finished}")
}
```
```text
30s, Deschutes County, asthma
30s, Deschutes County, flu
withheld [1], finished: true
```

demo/main.stet does the same with CSV files. Build it with `stet build demo/main.stet -o tmp/demo`. What it prints reads back as exactly the header and the released records. So **a spreadsheet may take a cell that starts with =, +, - or @ for a formula,** and run it. Have readers import the columns as text.

## What you give it
Records are lists of text. Columns, records, ladders and levels all count from 0.

A **hierarchy** has a ladder for each value, which starts with the value itself. Its ladders must be equally long (repeat a value to fill a level), and once two meet they must stay together. So two counties with one name need different labels. They needn't end in a single value.

| Rule | Meaning |
|-|-|
| `min_group_size` | How often each released combination of the listed fields must occur. At least 1. |
| `max_withheld` | How many records may be withheld. At least 0. |
| `budget` | How many combinations of levels may be tried, and how many rounds each start of a release by groups gets. At least 1. |

A rule that's out of range panics, so check a number from outside with `Positive.of(n)` or `Count.of(n)`.

## What you get
| In a `Release` | Meaning |
|-|-|
| `records` | The coarsened records and any blanked rows, sorted by their own text. Publish only these, in this order. |
| `sources` | Where each released record was in your table. **It must stay private.** |
| `withheld` | Where the withheld records were in your table, in rising order, whether or not they were blanked. |
| `blanked()` | Where the blanked records were in your table, in rising order. Empty without a blank. |
| `levels` | The level chosen for each field, which applies to every record that isn't withheld. |
| `loss` | The share of the listed fields' detail that was lost, from 0 to 1. |
| `tried`, `is_finished` | The budget that was used, and whether the search finished. If it did, no levels that meet your rules lose less. If not, the release still meets your rules. |

The records are always sorted, after they're coarsened. They're compared column by column from column 0, listed or not, and the first column that differs decides. Values are compared by their bytes, so "10" comes before "9", and "B" before "a". A value or a record that's the start of a longer one comes first. Among identical records, `sources` rises. However your rows are ordered, you get the same `records`, even when the budget runs out.

A coarsened value loses the share of its column's other distinct values that it can no longer be told from, rounded up to a millionth. Above, "30s" covers one of the two other ages, so it loses half. A withheld record loses all of every listed field. `loss` is the mean over all records and listed fields. Ties go to fewer withheld records, and then to finer levels in the fields listed first.

`release` fails with `:repeated_column`, `:missing_column` or `:unknown_value` if the table doesn't fit the fields. It fails with `:too_many_outliers` if no levels can meet the rules, and gives the allowance that would do. Before any of those, it fails with `:misleading_blank` if the [blank](#blanked-rows) could make a row false. Errors hold positions and counts, and never your values.

## What it costs
On one core, a million records with eight fields took about 9 seconds and 440 tries, of 6,912 combinations. Sorting was about 3 of those seconds. That program's memory peaked at 0.9 GB, including its table.

- **A try** takes a few passes over one column, and a little work for each field. It also reads every listed field of the records that it would newly withhold, up to `max_withheld`. So a large allowance makes tries slower, especially with many fields.
- **The budget** has to grow with the fields. The search starts from the coarsest levels, and tries every field before it lowers one by a level. Forty fields of four levels took 4,000 tries to get back to a table that needed no coarsening. So look at `is_finished`.
- **Sorting** happens once, outside the budget. It compares n records about n log n times, each as far as their first difference. So records that start alike cost more: a million that shared their first 500 bytes took 6 seconds with no fields to search.
- **Memory** has a limit that doesn't depend on the budget: a few copies of the table, and for each level of each field, a few numbers for each record and each field. So tall ladders cost more.

## A release by groups
In the ordinary release, everyone pays for the rarest values. `release_by_groups` takes the same table, fields and rules, and lets a column mix levels:

```stet
import scope/coarsen { Field, Hierarchy, Rules }

fn main() {
  towns = Hierarchy.new([
    ["Bend", "Deschutes County"],
    ["Redmond", "Deschutes County"],
    ["Sisters", "Deschutes County"],
  ])

  release = coarsen.release_by_groups(
    [["Bend", "flu"], ["Sisters", "gout"], ["Bend", "asthma"], ["Redmond", "flu"]],
    [Field { column: 0, hierarchy: towns }],
    Rules { min_group_size: 2, max_withheld: 0, budget: 1000 },
  )

  for at, record in release.records { Console.print("{record.join(", ")} {release.levels[at]}") }
  Console.print("loss {release.loss}, finished: {release.is_finished}")
}
```
```text
Bend, asthma [0]
Bend, flu [0]
Deschutes County, flu [1]
Deschutes County, gout [1]
loss 0.5, finished: true
```

It never loses more than the ordinary release, which here would show only the county, and it withholds only records that the ordinary release withholds too. A `GroupRelease` is sorted and measured as a `Release` is, but its `levels` has a list for each released record.

**Prefer the ordinary release if readers will count rows by value.** In a mixed column, counting the rows that say "Bend" misses Bend's people who are shown by county.

### How it forms the groups
In each field, a group shows the finest level at which all its records agree.

- **To split a group by a field,** it divides the records into parts by their value one level finer than the group shows. Each part of at least the minimum size becomes a group, and any smaller parts stay together as one. If they're still too few, the smallest large part joins them, or on a tie the one whose value comes first by bytes. If that leaves only one group, it tries the next finer level, down to level 0.
- **A round** splits once each group that can be split, by the field whose split saves the most loss in that field. Ties go to the field listed first.
- **There are two starts:** the groups at the coarsest levels, and the ordinary release's groups. Each withholds the groups that are too small there. You get whichever loses less after its rounds, or the first on a tie.
- **The budget** is spent by the ordinary search as usual, which `tried` reports. Each start then gets at most `budget` rounds.

`is_finished` says that the ordinary search finished, and that no group from either start can be split. **That doesn't promise the least possible loss,** since some other grouping may lose less:

- **One rare record can erase a common value.** With groups of 2 and no allowance, 1,000 F, 1,001 M and one X give 1,001 "\*" and 1,001 M, so no row says F. All the Fs join the X, since choosing one of them could tell a reader which row is whose. The remedy is an allowance: with `max_withheld: 1`, the X is withheld, and every F and M is shown.
- **The order of the fields can change the loss,** since ties go to the one listed first. In groups of 2, (31, F) twice, (42, F), (42, M) and (47, M) twice lose 0.167 with age first, and 0.375 with sex first.

### Labels with two meanings
In a mixed column, a reader can't tell New York the city from New York the state. So the call fails with `AmbiguousLabel` if one label stands at two levels of a field's ladders, and some ladder has it at only one of the two. Every ladder counts, whether or not your table uses it. The error gives the `column`, the `finer_level`, the `coarser_level` and the position of such a `ladder`, and never the label. To mend it, rename one of the two, as in "New York State". A value that's repeated just to fill a level is fine.

Labels are compared byte for byte, so **labels that only look alike aren't refused,** such as "New York" with and without a trailing space. A reader can't tell those apart either, so check your ladders for them.

Otherwise it fails just when `release` does, with the same error, and those errors come first.

### What the groups cost
On one core, a million records with five census-like fields took 5 to 9 seconds, where the ordinary release took 3. Memory peaked at 0.7 GB, including the table. With five fields of eight levels and groups of 2, it took 20 seconds against 10.

With 100,000 records of 200 yes-or-no fields, each "yes" in a random 1% of the records, it took 11 seconds against 8, and memory peaked at 2.3 GB. That was with groups of 5, an allowance of 1,000 and a budget of 1,000 (test/rare_answers.stet).

On top of the ordinary search, a round makes a few passes over each field of each group that's still being split, and one more for each level that fails to split it. So a round costs more than a try, and many fields or tall ladders make the rounds both slower and more numerous. But a field that can't split a group isn't tried on the groups that come from it, and once a field saves all of its detail, as a yes-or-no field does, those after it aren't tried on that group. Each start stops as soon as nothing can be split. If the budget ends it first, finding that out costs up to one more round. The labels are checked in one pass over the ladders.

## Blanked rows
Readers who add up a column that you don't list come out short by the withheld records. Give either call a `blank`, and those records are published too, with the blank in each listed column:

```stet
import scope/coarsen { Field, Hierarchy, Rules }

fn main() {
  ages = Hierarchy.new([["31", "30s", "*"], ["52", "50s", "*"], ["97", "90s", "*"]])

  release = coarsen.release(
    [["31", "flu"], ["52", "gout"], ["31", "asthma"], ["97", "cold"]],
    [Field { column: 0, hierarchy: ages }],
    Rules { min_group_size: 2, max_withheld: 2, budget: 1000 },
    blank: "-",
  )

  for record in release.records { Console.print(record.join(", ")) }
  Console.print("withheld {release.withheld}, blanked {release.blanked()}")
}
```
```text
-, cold
-, gout
31, asthma
31, flu
withheld [1, 3], blanked [1, 3]
```

**A blank that's on some of a listed field's ladders, but not on all, is refused.** Above, the blank "31" would say that a 31-year-old has gout. Both calls fail with `:misleading_blank(column, ladder)`, before any other error. It gives the column of the first such field as listed and the position of its first ladder that has the blank, and never the blank's text. Every level of every ladder counts, whether or not your table uses it, and even if nothing would be withheld. So the empty blank is refused where only some ladders have an empty value.

A field accepts a blank that's on none of its ladders, such as "-", or on all of them, such as "\*", which is true of everyone. Text is compared byte for byte, so it's still up to you to choose one that doesn't look like a real value.

A blanked row is sorted with the others and has its place in `sources`. By groups, its `levels` is an empty list. It still counts as withheld: it uses up the allowance, and loses all of every listed field. So a blank that's accepted changes no level, group, loss, try or error, or `is_finished`.

**If too few are withheld to form a group, none is blanked.** A lone blanked row would give its diagnosis to anyone who knows who the outlier is. So if fewer than `min_group_size` rows would show the blank in every listed column, you get the release as it is without a blank, and totals are short by fewer than `min_group_size` records. You can tell, since `blanked()` is empty and `withheld` isn't. Don't put those rows back by hand.

A blank costs one more pass over the ladders and the released records, and more rows to sort. Each call of `blanked()` may go through `sources`, so call it outside a loop.

## What it doesn't hide
- Columns that you don't list are released as they are, so remove names and ids first.
- `sources` gives your table's order back, and that order can give away what was coarsened. So never publish it, or the records in that order. A column that follows that order, such as a row number, gives it away too.
- If everyone in a group has the same diagnosis, the group gives it away.
- The blanked rows are a group like any other. A reader who knows that someone is an outlier knows that they're among those rows.
- Groups count records, so one person's several records can fill a group.
- In a release by groups, a reader may narrow a coarse value down from the other rows. In the example above, they can work out that nobody who's shown by county lives in Bend. The groups are still as large as you asked.

## What's proved
**Whenever either call returns,** even if the budget ran out:
- Every combination of the listed fields in `records` occurs there at least `min_group_size` times, even a blanked row's.
- Each row comes from the record that its source names, with the unlisted columns unchanged. Unless the row is blanked, each listed value is on the original's ladder, at the reported level.
- If a value in a listed column is on any of that field's ladders, it's on the ladder of the row's own source, even in a blanked row.
- The rows are sorted as described above, and `sources` rises among identical ones.
- Each record is either released once or listed as withheld, and no more than `max_withheld` are withheld.
- `loss` is what the reported levels and the withheld records lose, by the measure above.
- `tried` is within the budget.

**For blanks, with either call:**
- A withheld record is published only as a blanked row, once, and is then listed by `blanked()`. That row has the blank in each listed column, and by groups it has no levels.
- Without a blank, nothing is blanked. With one, every withheld record is, unless fewer than `min_group_size` rows would show the blank in every listed column. Then none is.
- A blank is refused exactly when some but not all of a listed field's ladders have it, whatever else is wrong.
- A blank that's accepted doesn't change what's withheld, any other record's levels, `loss`, `tried`, `is_finished` or any error.

**For `release` alone:**
- A record is withheld exactly when its group at the chosen levels is too small.
- If the search finished, no choice of one level for each field meets your rules and loses less, and ties go as described above. Each choice is taken to withhold just the groups that are too small.
- If it didn't finish, it used the whole budget, and no choice that it tried meets your rules and loses less.
- The search divides its groups by a column at most once for each field, plus three times for each try after the first.
- Reordering your rows doesn't change `records` or their order, as long as both searches finish or choose the same levels.

**For `release_by_groups`,** compared with `release` on the same table, fields and rules:
- It loses no more, and withholds only records that `release` withholds too.
- It reports the same tries, and is finished only if `release` is.
- It fails whenever `release` does, with the same error. Otherwise it fails exactly when a label has two meanings.

**Every error is true:**
- After `:too_many_outliers`, no levels meet your rules, and its count is the smallest allowance that would do.
- After `:repeated_column`, `:missing_column` or `:unknown_value`, that fault really is at the place that the error names.
- After `:misleading_blank`, the column is that of the first field that refuses the blank, and the ladder is its first that has it.
- After `AmbiguousLabel`, a label really stands at both of the levels that it names, and the ladder that it names has it at only one.
- `Hierarchy.new` fails only for a fault that's really in the ladder that it names.

A hierarchy holds just the ladders that you gave it. They're equally long, and once two meet they stay together.

It's also proved that neither call loops forever. None of these proofs rests on checking the answer at run time.

**Where the proofs stop:**
- They say nothing about a call that panics or runs out of memory. Indexes and sums are checked as it runs, so a fault in one would panic and release nothing.
- The group size holds within one release. A reader who compares two different releases of a table, such as one from each call, may be able to single someone out.
- Whether your ladders are true is up to you.

**Only tested:**
- That valid input doesn't panic, and for `release`, that a larger budget never loses more and that one try for each combination always finishes. These are compared with a model that tries every combination, on over a thousand small tables at every budget. It also checks the finished search on 24 tables of up to 199 records and 8 fields. By groups, a larger budget or allowance can lose more.
- That reordering your rows doesn't change the number of tries, whether the search finishes, or what `release` publishes when the budget runs out. That's tried on over a thousand tables at every budget, with and without a blank.
- That a release by groups splits and picks between its starts as described above, keeps to its rounds and is finished just when it should be. And that reordering your rows doesn't change its `records` or their order, whether or not it finishes. These are compared with a model on over a thousand tables, at every budget, in three orders, and with and without a blank (tests/group_model.tests).
- That the search rules out most combinations without trying them, on a million records (test/many_records.stet). Nothing proves how long a try or a round takes, or how close an unfinished search gets to the least loss.
- The limit on memory, and that the work outside the budget keeps pace with the input, as the rounds do with many yes-or-no fields (tests/cost.tests).
- The wording of the errors.
- That the demo's output reads back unchanged (demo/main.tests).
- That the examples above run, and pass `stet prove`, in a project that adds the package (test/importer.sh).

The claims are on the two calls in coarsen.stet, in proved.stet and in internal/hierarchy.stet. Their measure of loss is in internal/outcome.stet, separate from the code that works it out. Most of their lemmas are in internal/proofs/.
