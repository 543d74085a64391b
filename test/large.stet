// Releases large tables, and checks each result by counting its groups afresh and reading its
// order.

import coarsen { Field, GroupRelease, Hierarchy, Release, Rules }
import random

// A field has `width` values, and each level's bands are `fan_out` times as wide as the last's.
data Shape { width: Int, fan_out: Int }

// These are roughly a census's age, sex, town, schooling, household, country, job and tenure.
const shapes = [
  Shape { width: 90, fan_out: 5 },
  Shape { width: 2, fan_out: 2 },
  Shape { width: 3000, fan_out: 15 },
  Shape { width: 16, fan_out: 3 },
  Shape { width: 7, fan_out: 3 },
  Shape { width: 40, fan_out: 7 },
  Shape { width: 14, fan_out: 4 },
  Shape { width: 5, fan_out: 5 },
]

fn shape_of(column: Int) -> Shape { shapes[column % shapes.size] }

fn ladder(value: Int, shape: Shape) -> List<Text> {
  var names: List<Text> = ["{value}"], band = 1
  while band < shape.width {
    band *= shape.fan_out
    names.push("{value / band * band}+{band}")
  }

  names
}

// Low values are far commoner than high ones, so that there are outliers.
fn skewed_table(record_count: Size, field_count: Size) -> List<List<Text>> {
  var rng = random.new(1)
  List.filled_by(record_count, _ => {
    List.filled_by(field_count, column => "{rng.below(1 + rng.below(shape_of(column).width))}")
  })
}

fn meets_rules(released: [List<Text>], withheld: [Size], record_count: Size, rules: Rules) -> Bool {
  var sizes = Map<Text, Int>()
  for record in released { sizes.increment(record.join(",")) }
  sizes.all((_, size) => size >= rules.min_group_size)
    and withheld.size <= rules.max_withheld
    and released.size + withheld.size == record_count
}

fn fields_of(records: [List<Text>]) -> List<Field> {
  List.filled_by(records[0].size, column => {
    shape = shape_of(column)
    Field { column, hierarchy: Hierarchy.new(List.filled_by(shape.width, at => ladder(at, shape))) }
  })
}

fn rules_for(record_count: Size, budget: Int) -> Rules {
  Rules { min_group_size: 5, max_withheld: record_count / 100, budget }
}

fn checked_release(records: [List<Text>], budget: Int) -> Release {
  fields = fields_of(records)
  rules = rules_for(records.size, budget)
  start = Clock.monotonic()
  release = coarsen.release(records, fields, rules)
  time = Clock.monotonic() - start
  Console.print("{records.size} records, {fields.size} fields: {release.tried} tries in {time}")
  if not meets_rules(release.records, release.withheld, records.size, rules) {
    panic("the release breaks the rules")
  }

  if not release.records.is_sorted() { panic("the release isn't sorted") }
  release
}

fn checked_by_groups(records: [List<Text>], budget: Int) -> GroupRelease {
  fields = fields_of(records)
  rules = rules_for(records.size, budget)
  start = Clock.monotonic()
  release = coarsen.release_by_groups(records, fields, rules)
  time = Clock.monotonic() - start
  Console.print("{records.size} records, {fields.size} fields: by groups in {time}")
  if not meets_rules(release.records, release.withheld, records.size, rules) {
    panic("the release by groups breaks the rules")
  }

  if not release.records.is_sorted() { panic("the release by groups isn't sorted") }
  release
}

// The last column isn't listed, and readers add it up.
fn check_blanks(records: [List<Text>]) {
  last = records[0].size - 1

  // These ladders stop at level 1, so that even a release by groups has outliers.
  fields = List.filled_by(last, column => {
    shape = shape_of(column)
    ladders: List<List<Text>> = List.filled_by(shape.width, at => ladder(at, shape)[..2])
    Field { column, hierarchy: Hierarchy.new(ladders) }
  })

  rules = Rules { ..rules_for(records.size, 1000), max_withheld: records.size }
  start = Clock.monotonic()
  ordinary = coarsen.release(records, fields, rules, blank: "-")
  mixed = coarsen.release_by_groups(records, fields, rules, blank: "-")
  time = Clock.monotonic() - start
  Console.print(
    "{ordinary.blanked().size} and {mixed.blanked().size} blanked: both calls in {time}"
  )
  if ordinary.blanked().is_empty() or mixed.blanked().is_empty() { panic("nothing was blanked") }

  for published in [ordinary.records, mixed.records] {
    if not published.is_sorted() { panic("the blanked rows aren't sorted in") }
    if totals(published, last) != totals(records, last) { panic("the totals come out wrong") }
  }
}

fn totals(records: [List<Text>], column: Size) -> Map<Text, Int> {
  var counts = Map<Text, Int>()
  for record in records { counts.increment(record[column]) }
  counts
}

fn main() {
  // Eight fields have 6,912 combinations, and the search rules out most without trying them.
  long = checked_release(skewed_table(1_000_000, 8), 1000)
  if not long.is_finished { panic("the search didn't finish") }

  // Forty have more than an Int can count, so the budget ends the search, but not empty-handed.
  wide_table = skewed_table(30_000, 40)
  wide = checked_release(wide_table, 2000)
  if wide.is_finished or wide.tried != 2000 { panic("the budget didn't end the search") }
  if wide.loss > 0.9 { panic("the search kept too little detail") }

  backwards = checked_release(wide_table.reversed(), 2000)
  if backwards.records != wide.records { panic("the table's order changed the release") }

  if not checked_by_groups(skewed_table(1_000_000, 5), 1000).is_finished {
    panic("the release by groups didn't finish")
  }

  mixed = checked_by_groups(wide_table, 2000)
  if mixed.loss >= wide.loss { panic("splitting the groups saved nothing") }
  if checked_by_groups(wide_table.reversed(), 2000).records != mixed.records {
    panic("the table's order changed the release by groups")
  }

  check_blanks(skewed_table(1_000_000, 5))
}
