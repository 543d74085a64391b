// Releases large tables, and checks each result by counting its groups afresh and reading its
// order.

import coarsen { Field, Hierarchy, Release, Rules }
import random

// A field has `width` values, and each level's bands are `fan_out` times as wide as the last's.
data Shape { width: Int, fan_out: Int }

// These are roughly a census's age, sex, town, schooling, household, country, job and tenure.
const shapes = [
  Shape { width: 90, fan_out: 5 },
  Shape { width: 2, fan_out: 2 },
  Shape { width: 3000, fan_out: 15 },
  Shape { width: 16, fan_out: 3 },
  Shape { width: 7, fan_out: 3 },
  Shape { width: 40, fan_out: 7 },
  Shape { width: 14, fan_out: 4 },
  Shape { width: 5, fan_out: 5 },
]

fn shape_of(column: Int) -> Shape { shapes[column % shapes.size] }

fn ladder(value: Int, shape: Shape) -> List<Text> {
  var names: List<Text> = ["{value}"], band = 1
  while band < shape.width {
    band *= shape.fan_out
    names.push("{value / band * band}+")
  }

  names
}

// Low values are far commoner than high ones, so that there are outliers.
fn skewed_table(record_count: Size, field_count: Size) -> List<List<Text>> {
  var rng = random.new(1)
  List.filled_by(record_count, _ => {
    List.filled_by(field_count, column => "{rng.below(1 + rng.below(shape_of(column).width))}")
  })
}

fn meets_rules(release: Release, record_count: Size, rules: Rules) -> Bool {
  var sizes = Map<Text, Int>()
  for record in release.records { sizes.increment(record.join(",")) }
  sizes.all((_, size) => size >= rules.min_group_size)
    and release.withheld.size <= rules.max_withheld
    and release.records.size + release.withheld.size == record_count
}

fn checked_release(records: [List<Text>], budget: Int) -> Release {
  record_count = records.size
  field_count = records[0].size
  fields = List.filled_by(field_count, column => {
    shape = shape_of(column)
    Field { column, hierarchy: Hierarchy.new(List.filled_by(shape.width, at => ladder(at, shape))) }
  })

  rules = Rules { min_group_size: 5, max_withheld: record_count / 100, budget }
  start = Clock.monotonic()
  release = coarsen.release(records, fields, rules)
  time = Clock.monotonic() - start
  Console.print("{record_count} records, {field_count} fields: {release.tried} tries in {time}")
  if not meets_rules(release, record_count, rules) { panic("the release breaks the rules") }
  if not release.records.is_sorted() { panic("the release isn't sorted") }
  release
}

fn main() {
  // Eight fields have 6,912 combinations, and the search rules out most without trying them.
  long = checked_release(skewed_table(1_000_000, 8), 1000)
  if not long.is_finished { panic("the search didn't finish") }

  // Forty have more than an Int can count, so the budget ends the search, but not empty-handed.
  wide_table = skewed_table(30_000, 40)
  wide = checked_release(wide_table, 2000)
  if wide.is_finished or wide.tried != 2000 { panic("the budget didn't end the search") }
  if wide.loss > 0.9 { panic("the search kept too little detail") }

  backwards = checked_release(wide_table.reversed(), 2000)
  if backwards.records != wide.records { panic("the table's order changed the release") }
}
