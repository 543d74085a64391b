// Large tables for the scripts in test/, and a check of what's released from them.

import coarsen { Field, GroupRelease, Hierarchy, Release, Rules }
import random

pub data Census { records: List<List<Text>>, fields: List<Field>, rules: Rules }

pub fn Census.new(record_count: Size, field_count: Size, budget: Int) -> Census {
  Census {
    records: skewed_table(record_count, field_count),
    fields: List.filled_by(field_count, column => {
      Field { column, hierarchy: Hierarchy.new(ladders_of(column)) }
    }),
    rules: Rules { min_group_size: 5, max_withheld: record_count / 100, budget },
  }
}

pub type Call = ordinary | by_groups

// What the two calls' results have in common.
pub data Report {
  records: List<List<Text>>,
  withheld: List<Size>,
  loss: F64,
  tried: Int,
  is_finished: Bool,
}

// Makes the call, prints how long it took, and panics if its release breaks the rules.
pub fn Census.checked_release(self, call: Call) -> Report {
  start = Clock.monotonic()
  report = @release(call)
  time = Clock.monotonic() - start
  Console.print("{@records.size} by {@fields.size}, {call.name}: {report.tried} tries in {time}")
  @check(report.records, report.withheld)
  report
}

fn Census.release(self, call: Call) -> Report {
  match call {
    :ordinary => {
      Release { records, withheld, loss, tried, is_finished, .. } =
        coarsen.release(@records, @fields, @rules)
      Report { records, withheld, loss, tried, is_finished }
    }
    :by_groups => {
      GroupRelease { records, withheld, loss, tried, is_finished, .. } =
        coarsen.release_by_groups(@records, @fields, @rules)
      Report { records, withheld, loss, tried, is_finished }
    }
  }
}

// Counts a release's groups afresh, and reads its order.
fn Census.check(self, released: [List<Text>], withheld: [Size]) {
  var sizes = Map<Text, Int>()
  for record in released { sizes.increment(record.join(",")) }
  if sizes.any((_, size) => size < @rules.min_group_size) { panic("a group is too small") }
  if withheld.size > @rules.max_withheld { panic("too many records were withheld") }
  if released.size + withheld.size != @records.size { panic("the records don't add up") }
  if not released.is_sorted() { panic("the release isn't sorted") }
}

// A field has `width` values, and each level's bands are `fan_out` times as wide as the last's.
data Shape { width: Int, fan_out: Int }

// These are roughly a census's age, sex, town, schooling, household, country, job and tenure.
const shapes = [
  Shape { width: 90, fan_out: 5 },
  Shape { width: 2, fan_out: 2 },
  Shape { width: 3000, fan_out: 15 },
  Shape { width: 16, fan_out: 3 },
  Shape { width: 7, fan_out: 3 },
  Shape { width: 40, fan_out: 7 },
  Shape { width: 14, fan_out: 4 },
  Shape { width: 5, fan_out: 5 },
]

fn shape_of(column: Int) -> Shape { shapes[column % shapes.size] }

pub fn ladders_of(column: Int) -> List<List<Text>> {
  shape = shape_of(column)
  List.filled_by(shape.width, value => ladder(value, shape))
}

fn ladder(value: Int, shape: Shape) -> List<Text> {
  var names: List<Text> = ["{value}"], band = 1
  while band < shape.width {
    band *= shape.fan_out
    names.push("{value / band * band}+{band}")
  }

  names
}

// Low values are far commoner than high ones, so that there are outliers.
pub fn skewed_table(record_count: Size, field_count: Size) -> List<List<Text>> {
  var rng = random.new(1)
  List.filled_by(record_count, _ => {
    List.filled_by(field_count, column => "{rng.below(1 + rng.below(shape_of(column).width))}")
  })
}
