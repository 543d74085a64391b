# coarsen
An exact age and a small town can single someone out in a table with no names. This Stet package makes such values coarser, along ladders that you supply, like town to county to state. It goes on until every released record shares its description with enough others, which is known as k-anonymity. It may withhold a few outliers, and it searches for the way that loses the least detail.

## Releasing a table
Add the package to your project with `stet add DIR scope/coarsen`, where DIR is this folder. Then put this in src/main.stet, and run it with `stet run src/main.stet`.

```stet
import scope/coarsen { Field, Hierarchy, Rules }

fn main() {
  ages = Hierarchy.new([["31", "30s", "any"], ["34", "30s", "any"], ["97", "90s", "any"]])
  towns = Hierarchy.new([
    ["Bend", "Deschutes County", "Oregon"],
    ["Sisters", "Deschutes County", "Oregon"],
    ["Burns", "Harney County", "Oregon"],
  ])

  release = coarsen.release(
    [["31", "Bend", "flu"], ["97", "Burns", "gout"], ["34", "Sisters", "asthma"]],
    [Field { column: 0, hierarchy: ages }, Field { column: 1, hierarchy: towns }],
    Rules { min_group_size: 2, max_withheld: 1, budget: 1000 },
  )

  for record in release.records { Console.print(record.join(", ")) }
  Console.print("withheld {release.withheld}, finished: {release.is_finished}")
}
```
```text
30s, Deschutes County, asthma
30s, Deschutes County, flu
withheld [1], finished: true
```

A **record** is a list of text. A **field** is a column that could identify someone, and its **hierarchy** has a **ladder** for each value. A ladder starts with the value itself, at **level** 0. Columns, records and ladders count from 0 too.

A hierarchy's ladders must be equally long, so repeat a value to fill a level. Once two ladders meet they must stay together, so two counties with one name need different labels. They needn't end in a single value.

| Rule | Meaning | At least |
|-|-|-|
| `min_group_size` | How often each released combination of the listed fields must occur | 1 |
| `max_withheld` | How many records may be withheld, which is called the allowance | 0 |
| `budget` | How many combinations of levels the search may try | 1 |

| In a `Release` | Meaning |
|-|-|
| `records` | The rows to publish, sorted by their own text. **Publish only these, in this order.** |
| `sources` | Where each of those rows was in your table |
| `withheld` | Where the withheld records were in your table, in rising order |
| `blanked()` | Those of `withheld` that were kept as [blanked rows](#keeping-withheld-records-as-blanked-rows), which is none without a blank |
| `levels` | The level chosen for each field |
| `loss` | The share of the listed fields' detail that was lost, from 0 to 1 |
| `tried` | How much of the budget the search used |
| `is_finished` | Whether the search finished. If it didn't, the release still meets your rules, but may lose far more than it needs to. |

demo/main.stet does the same job with CSV files. Build it with `stet build demo/main.stet -o tmp/demo`.

## Which call to choose
`release` makes the ordinary release, which gives each field one level for all the records. So everyone pays for the rarest values. `release_by_groups` takes the same arguments, and splits the records into groups that each have levels of their own. It never loses more detail, but it takes longer. In this example, the ordinary release would show only the county.

```stet
import scope/coarsen { Field, Hierarchy, Rules }

fn main() {
  towns = Hierarchy.new([
    ["Bend", "Deschutes County"],
    ["Redmond", "Deschutes County"],
    ["Sisters", "Deschutes County"],
  ])

  release = coarsen.release_by_groups(
    [["Bend", "flu"], ["Sisters", "gout"], ["Bend", "asthma"], ["Redmond", "flu"]],
    [Field { column: 0, hierarchy: towns }],
    Rules { min_group_size: 2, max_withheld: 0, budget: 1000 },
  )

  for at, record in release.records { Console.print("{record.join(", ")} {release.levels[at]}") }
  Console.print("loss {release.loss}, finished: {release.is_finished}")
}
```
```text
Bend, asthma [0]
Bend, flu [0]
Deschutes County, flu [1]
Deschutes County, gout [1]
loss 0.5, finished: true
```

**Prefer the ordinary release if readers will count rows by value.** In a column that mixes levels, counting the rows that say "Bend" misses any of Bend's people who are shown by county.

The result is a `GroupRelease`. It's like a `Release`, but its `levels` has a list for each row. **Even a finished one doesn't promise the least possible loss:**

- **One rare record can erase a common value.** With groups of 2 and no allowance, 1,000 F, 1,001 M and one X give 1,001 "\*" and 1,001 M, so no row says F. All the Fs join the X, since choosing one of them could tell a reader which row is whose. With an allowance of 1, the X is withheld, and every F and M is shown.
- **The order of the fields can change the loss.** In groups of 2, (31, F) twice, (42, F), (42, M) and (47, M) twice lose 0.167 with age first, and 0.375 with sex first.
- **A larger budget or allowance can lose more,** since either can change the groups that the splitting starts from.

## What a release doesn't hide
- **Don't publish two different releases of one table,** such as one from each call, or two with different allowances. The group size holds within one release, and a reader who compares two may single someone out.
- **Columns that you don't list are released as they are,** so remove names and ids first.
- **Your table's order can give away what was coarsened.** So never publish `sources`, the records in that order, or a column that follows it, such as a row number.
- **A group gives away what its members share,** such as one diagnosis.
- **The blanked rows are a group like any other.** A reader who knows that someone is an outlier knows that they're among those rows.
- **Groups count records,** so one person's several records can fill a group.
- **By groups, a reader may narrow a coarse value down from the other rows.** In the example above, they can work out that nobody who's shown by county lives in Bend. The groups are still as large as you asked.

If you publish CSV as the demo does, **a spreadsheet may take a cell that starts with =, +, - or @ for a formula,** and run it. Have readers import the columns as text.

## Keeping withheld records as blanked rows
Readers who add up a column that you don't list come out short by the withheld records. Give either call a `blank`, and those records are published too, with the blank in each listed column.

```stet
import scope/coarsen { Field, Hierarchy, Rules }

fn main() {
  ages = Hierarchy.new([["31", "30s", "*"], ["52", "50s", "*"], ["97", "90s", "*"]])

  release = coarsen.release(
    [["31", "flu"], ["52", "gout"], ["31", "asthma"], ["97", "cold"]],
    [Field { column: 0, hierarchy: ages }],
    Rules { min_group_size: 2, max_withheld: 2, budget: 1000 },
    blank: "-",
  )

  for record in release.records { Console.print(record.join(", ")) }
  Console.print("withheld {release.withheld}, blanked {release.blanked()}")
}
```
```text
-, cold
-, gout
31, asthma
31, flu
withheld [1, 3], blanked [1, 3]
```

A blanked row has its place in `sources`, and by groups its `levels` is an empty list. It still counts as withheld, so it uses up the allowance and loses as much.

**Choose a blank that's on none of a field's ladders,** such as "-", or on all of them, such as "\*". Any other is refused, since it could make a row false. Above, "31" would say that a 31-year-old has gout. So the empty blank is refused where only some ladders have an empty value. Text is compared byte for byte, so it's up to you to avoid a blank that only looks like a real value.

**If too few are withheld to form a group, none is blanked.** A lone blanked row would give its diagnosis to anyone who knows who the outlier is. So if fewer than `min_group_size` rows would show the blank in every listed column, you get the release as it is without a blank, and totals are short by fewer than `min_group_size` records. You can tell, since `blanked()` is empty and `withheld` isn't. Don't put those rows back by hand.

## Errors
Errors hold positions and counts, and never your values. The calls look for these faults in this order. All but the last are cases of `ReleaseError`.

| Error | Fault |
|-|-|
| `:misleading_blank(column, ladder)` | The blank is on some of a field's ladders, but not on all. It names the first such field as listed, and its first ladder that has the blank. |
| `:repeated_column(column)` | Two fields have the same column. |
| `:missing_column(record, column)` or `:unknown_value(record, column)` | A record lacks a listed column, or its value there has no ladder. |
| `:too_many_outliers(outliers)` | No levels meet your rules. It gives the smallest allowance that would do. |
| `AmbiguousLabel`, by groups only | One label stands at both `finer_level` and `coarser_level` of the ladders for `column`, and `ladder` has it at only one of the two. |

For the first and the last, every level of every ladder counts, whether or not your table uses it, and even if nothing would be withheld.

A label with two meanings is refused because, where levels are mixed, a reader can't tell New York the city from New York the state. Rename one of them, as in "New York State". A value that's repeated just to fill a level is fine. **Labels that only look alike aren't refused,** such as "New York" with and without a trailing space, so check your ladders for those.

`Hierarchy.new` fails with a `HierarchyError` for a ladder that's empty, isn't as long as the first, or meets an earlier one and then parts from it.

A rule that's out of range panics, so check a number from outside with `Positive.of(n)` or `Count.of(n)`.

## What's proved
**Whenever either call returns,** even if the budget ran out:
- Every combination of the listed fields in `records` occurs there at least `min_group_size` times, even a blanked row's.
- Each row comes from the record that its source names, with the unlisted columns unchanged. Each listed value is on the original's ladder, at the reported level, or is the blank in a blanked row. No row shows a label that belongs only to other ladders.
- Each record is either released once or listed as withheld, and no more than `max_withheld` are withheld.
- A withheld record is published only as a blanked row, once, and is then listed by `blanked()`. All of them are or none is, as described above.
- A blank that's accepted doesn't change what's withheld, any other record's levels, `loss`, `tried`, `is_finished` or any error.
- The rows are in the [order](#the-order-of-the-rows) given below, `loss` follows the [measure](#how-loss-is-measured) given below, and `tried` is within the budget.

**For `release` alone:**
- A record is withheld exactly when its group at the chosen levels is too small.
- If the search finished, no choice of one level for each field meets your rules and loses less, and ties go as described below. Each choice is taken to withhold just the groups that are too small.
- If it didn't finish, it used the whole budget, and no choice that it tried meets your rules and loses less.
- The search divides its groups by a column at most once for each field, plus three times for each try after the first.
- Reordering your rows doesn't change `records` or their order, as long as both searches finish or choose the same levels.

**For `release_by_groups`,** compared with `release` on the same arguments:
- It loses no more, and withholds only records that `release` withholds too.
- It reports the same tries, and is finished only if `release` is.
- It fails whenever `release` does, with the same error. Otherwise it fails exactly when a label has two meanings.

**Every error is true,** in that the fault described above is really there, at the positions or with the count that it gives. A misleading blank is always refused, whatever else is wrong.

It's also proved that neither call loops forever, and that a hierarchy holds just the ladders that you gave it, which are equally long and stay together once they meet. None of these proofs rests on checking the answer at run time.

The proofs say nothing about a call that panics or runs out of memory. Indexes and sums are checked as it runs, so a fault in one would panic and release nothing. Whether your ladders are true is up to you.

The claims are in coarsen.stet, proved.stet and internal/hierarchy.stet.

## What's only tested
Both calls are compared with slow models on over a thousand small tables, at every budget, in several orders, and with and without a blank. They're also compared on a few tables of up to 199 records and 8 fields. That tests these rules:
- Valid input doesn't panic.
- For `release`, a larger budget never loses more, and one try for each combination always finishes.
- Reordering your rows changes only the positions in either call's result, even if the budget runs out.
- A release by groups forms its groups as described below, keeps to its rounds and is finished just when it should be.

Other tests cover these:
- The search rules out most combinations without trying them, on a million records. Nothing proves how long a try or a round takes, or how close an unfinished search gets to the least loss.
- Memory keeps to its limit. The work outside the budget keeps pace with the input, and so do the rounds with many yes-or-no fields.
- The errors are worded as they should be, and the demo's output reads back unchanged.
- The examples above run as shown, and pass `stet prove`, in a project that adds the package.

## The exact rules
### How loss is measured
A coarsened value loses the share of its column's other distinct values that it can no longer be told from, rounded up to a millionth. In the first example, "30s" covers one of the two other ages, so it loses half. A withheld record loses all of every listed field. `loss` is the mean over all records and listed fields.

In the ordinary release, a tie goes to fewer withheld records, and then to finer levels in the fields listed first.

### The order of the rows
Rows are sorted after they're coarsened or blanked. They're compared column by column from column 0, listed or not. Values are compared by their bytes, so "10" comes before "9", and "B" before "a". A value or a row that's the start of a longer one comes first. Among identical rows, `sources` rises.

### How the groups are formed
In each field, a group shows the finest level at which all its records agree.

- **To split a group by a field,** the call divides the records into parts by their value one level finer than the group shows. Each part of at least the minimum size becomes a group, and any smaller parts stay together as one. If they're still too few, the smallest large part joins them, or on a tie the one whose value comes first by bytes. If that leaves only one group, it tries the next finer level, down to level 0.
- **A round** splits once each group that can be split, by the field whose split saves the most loss in that field. Ties go to the field listed first.
- **There are two starts:** the groups at the coarsest levels, and the ordinary release's groups. Each withholds the groups that are too small there. You get whichever loses less after its rounds, or the first on a tie.
- **Each start gets up to `budget` rounds,** however many tries the ordinary search used. The result is finished if that search finished, and no group from either start can be split.

## What it costs
These were measured on one core. The memory includes the table.

| Table | `release` | By groups |
|-|-|-|
| A million records of eight census-like fields | 9 s and 0.9 GB, for 440 tries of 6,912 combinations | |
| A million records of five such fields | 3 s | 5 to 9 s and 0.7 GB |
| A million records of five fields with eight levels, in groups of 2 | 10 s | 20 s |
| 100,000 records of 200 yes-or-no fields, each "yes" in 1% (test/rare_answers.stet) | 8 s | 11 s and 2.3 GB |

- **The budget** has to grow with the fields. The search starts from the coarsest levels, and tries every field before it lowers one by a level. Forty fields of four levels took 4,000 tries to get back to a table that needed no coarsening.
- **A try** takes a few passes over one column, and a little work for each field. It also reads every listed field of the records that it would newly withhold, up to the allowance. So a large allowance makes tries slower, especially with many fields.
- **A round** costs more than a try. It makes a few passes over each field of each group that's still being split, and one more for each level that fails to split it. Many fields or tall ladders make the rounds both slower and more numerous. But a field that can't split a group isn't tried on the groups that come from it, and once a field saves all of its detail, as a yes-or-no field does, those after it aren't tried on that group. Each start stops as soon as nothing can be split. If the budget ends it first, finding that out costs up to one more round, which isn't counted.
- **The work outside the budget** is numbering the values, forming the starting groups and writing the release, which take a few passes over the table and one sort.
- **Sorting** compares n rows about n log n times, each as far as their first difference. It was 3 of the 9 seconds above. Rows that start alike cost more, and a million that shared their first 500 bytes took 6 seconds.
- **Checking the labels or a blank** takes one pass over the ladders, and uses no budget. A blank also costs a pass over the released records, and more rows to sort. Each call of `blanked()` may go through `sources`, so call it outside a loop.
- **Memory** has a limit that doesn't depend on the budget. It's a few copies of the table, and for each level of each field, a few numbers for each record and each field. So tall ladders cost more.
