# Notes

## Rules that must always hold
They're about both calls: the ordinary release, and the release by groups.

1. Nobody is released in a group smaller than I asked for, even as a blanked row.
2. Each released record is a truthful coarsening of the record that its source names: each listed value is on the ladder that I gave for the original, at the reported level, and my other columns are untouched. A blanked row shows only the blank in my listed columns, and its other columns are untouched too.
3. No more records are withheld than I allowed, and only those whose group is too small.
4. Each record is either released once or listed as withheld. A withheld record is published only as a blanked row, once, and is then listed as blanked too.
5. If the result says that the search finished, no choice of one level for each field that's within my rules loses less detail.
6. The search tries no more combinations than my budget, each start of a release by groups gets no more rounds than it, and running out of it never weakens rules 1 to 4.
7. I'm told that my rules can't be met only if no combination of levels meets them, and I'm told the smallest allowance that would do.
8. A hierarchy's ladders are equally long, and once two meet they stay together.
9. My table or my ladders are otherwise refused only for a fault that's really at the position that the error gives.
10. The loss that's reported is what the chosen levels lose.
11. However my table's rows are ordered, the same fields, rules and blank give me the same records to publish, in the same order, even when the budget runs out.
12. A release by groups never loses more than the ordinary release with the same table, fields and rules, and withholds only records that the ordinary release withholds too.
13. A release by groups fails whenever the ordinary release does, with the same error. Otherwise it fails just when one label stands at two levels of a field's ladders, and some ladder has it at only one of the two.
14. Without a blank, nothing is blanked. With one, every withheld record is blanked, unless that would break rule 1, and then none is.
15. A blank that's accepted doesn't change the other rows, what's withheld, the levels or groups, the loss, the tries, whether the result is finished, or any error.
16. If a published value in a listed column is on any of that field's ladders, it's on the ladder of the row's own source, even in a blanked row.
17. A blank is refused just when some but not all of a listed field's ladders have it. That error comes before every other, and its positions are true.

## Other rules that a user would notice
- Loss counts only the values that are in the table, so a coarser value that covers no other of them is free.
- Each start of a release by groups gets as many rounds as the whole budget, however many tries the search used. Seeing whether a group could still be split after the last round is free.
- When large parts tie for the smallest, their values are compared at the level that's being divided by, even if that level merges nothing or the parts would show a finer one.
- Two groups may show the same values. They're still split separately.
- If several labels have two meanings, the error is about the first such field as listed, then the lowest coarser level, then the first ladder.
- Ladders that were given twice count twice toward the position in an error.
- A row that's coarsened to the blank's own text in every listed column counts toward the blanked rows' group, since a reader can't tell them apart. It isn't listed as blanked.
- The budget counts tries, however much each one costs.
- The search works down from the coarsest levels, and a small budget may end far from the best, which the result admits by `is_finished`.
- Values are matched to ladders byte for byte, with no trimming or case folding. An empty cell needs a ladder like any other value.
- A value without a ladder fails the whole call, even if its record could have been withheld.
- The same ladder may be given twice, and a hierarchy may have no ladders.
- Records may differ in length, as long as each has the listed columns.
- An empty table gives an empty release. With no listed fields, the whole table is one group.
- If the allowance covers the whole table, every record may be withheld, and the release is then empty, or has only blanked rows.
- A level that merges none of the table's values beyond the level below is never chosen, and uses no budget.
- The first try is the coarsest levels, so a budget of 1 gives a release whenever there is one. In the ordinary release, a larger budget never loses more, and one try for each combination always finishes. A release by groups doesn't promise that a larger budget loses no more, since the budget can move its second start.
- The budget doesn't cover numbering the values, checking the labels, forming the starting groups or writing the release, which take a few passes over the table and one sort.
