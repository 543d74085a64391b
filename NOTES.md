# Notes

## Rules that must always hold
They're about both calls, the ordinary release and the release by groups, unless they name one.

1. Nobody is released in a group smaller than I asked for, even as a blanked row.
2. Each published row is true of the record that its source names, and my unlisted columns are untouched. Each listed value is on the ladder that I gave for the original, at the reported level, unless the row is blanked. Then each is the blank, which is on that ladder or on none of the field's.
3. No more records are withheld than I allowed, and only those whose group is too small.
4. Each record is either released once or listed as withheld. If I give a blank, and it wouldn't break rule 1, every withheld record is published once as a blanked row, and is listed as blanked. Otherwise none is.
5. A blank that's accepted only adds those rows. It doesn't change the other rows, what's withheld, the levels or groups, the loss, the tries, whether the result is finished, or any error.
6. The loss that's reported is what the chosen levels lose. If the result says that the search finished, no choice of one level for each field that's within my rules loses less.
7. The search tries no more combinations than my budget, each start of a release by groups gets no more rounds than it, and running out of it never weakens rules 1 to 4.
8. However my table's rows are ordered, the same fields, rules and blank give me the same records to publish, in the same order, even when the budget runs out.
9. A release by groups never loses more than the ordinary release with the same table, fields and rules, and withholds only records that the ordinary release withholds too.
10. A hierarchy's ladders are equally long, and once two meet they stay together.
11. Every error is true. I'm told that my rules can't be met only if no combination of levels meets them, and I'm told the smallest allowance that would do. Any other error is for a fault that's really at the position that it gives.
12. A blank is refused just when some but not all of a listed field's ladders have it, and that error comes before every other.
13. A release by groups fails whenever the ordinary release does, with the same error. Otherwise it fails just when one label stands at two levels of a field's ladders, and some ladder has it at only one of the two.

## Other rules that a user would notice
- Values are matched to ladders byte for byte, with no trimming or case folding. An empty cell needs a ladder like any other value.
- Records may differ in length, as long as each has the listed columns.
- The same ladder may be given twice, and then counts twice toward the position in an error. A hierarchy may have no ladders.
- An empty table gives an empty release. With no listed fields, the whole table is one group.
- If the allowance covers the whole table, every record may be withheld, and the release is then empty, or has only blanked rows.
- A value without a ladder fails the whole call, even if its record could have been withheld.
- If several values are missing or have no ladder, the error is about the first such record, and then the first such field as listed.
- If several labels have two meanings, the error is about the first such field as listed, then the lowest coarser level, and then the first ladder that has its label at only the coarser level.
- Loss counts only the values that are in the table, so a coarser value that covers no other of them is free.
- A level that merges none of the table's values beyond the level below is never chosen, and uses no budget.
- The first try is the coarsest levels, so a budget of 1 gives a release whenever there is one.
- When large parts tie for the smallest, their values are compared at the level that's being divided by, even if that level merges nothing or the parts would show a finer one.
- Two groups may show the same values. They're still split separately.
- A row that's coarsened to the blank's own text in every listed column counts toward the blanked rows' group, since a reader can't tell them apart. It isn't listed as blanked.
