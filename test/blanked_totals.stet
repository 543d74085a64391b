// Checks that blanked rows keep the totals of an unlisted column right, on a million records.

import coarsen { Field, Hierarchy, Rules }
import ./support/census { ladders_of, skewed_table }

const unlisted_column = 4

fn main() {
  records = skewed_table(1_000_000, unlisted_column + 1)

  // These ladders stop at level 1, so that even a release by groups has outliers.
  fields = List.filled_by(unlisted_column, column => {
    Field { column, hierarchy: Hierarchy.new(ladders_of(column).map(ladder => copy ladder[..2])) }
  })

  rules = Rules { min_group_size: 5, max_withheld: records.size, budget: 1000 }
  start = Clock.monotonic()
  ordinary = coarsen.release(records, fields, rules, blank: "-")
  by_groups = coarsen.release_by_groups(records, fields, rules, blank: "-")
  time = Clock.monotonic() - start
  counts = [ordinary.blanked().size, by_groups.blanked().size]
  Console.print("{counts[0]} and {counts[1]} blanked: both calls in {time}")
  if counts.has(0) { panic("nothing was blanked") }

  for published in [ordinary.records, by_groups.records] {
    if not published.is_sorted() { panic("the blanked rows aren't sorted in") }
    if totals(published) != totals(records) { panic("the totals come out wrong") }
  }
}

fn totals(records: [List<Text>]) -> Map<Text, Int> {
  var counts = Map<Text, Int>()
  for record in records { counts.increment(record[unlisted_column]) }
  counts
}
