// Why what the search finds in the columns' numbers is true of the table's text.

import ../column { Column }
import ../field { Field, ladders_meet, value_at }
import ../outcome { Problem, are_levels, value_loss }
import ../search { Rules, beats }
import ./lists { count_in_step, positions, sort_alike, sum_in_step }
import ./table { Table, is_as_fine }

pub spec fn stands_for(whole: Table, problem: Problem) -> Bool {
  whole.record_count == problem.records.size
    and whole.min_size == problem.min_group_size
    and whole.columns.size == problem.fields.size
    and every at, column in whole.columns { column.stands_for(problem.records, problem.fields[at]) }
}

// The columns' levels at `places` merge and lose what the hierarchies' `levels` do.
pub spec fn act_alike(whole: Table, places: [Size], problem: Problem, levels: [Size]) -> Bool {
  stands_for(whole, problem)
    and whole.has_levels(places)
    and are_levels(levels, problem.fields)
    and every at, column in whole.columns {
      column.acts_as(places[at], problem.records, problem.fields[at], levels[at])
    }
}

// Each combination in the columns is one in the hierarchies.
pub proof fn same_as_numbered(whole: Table, places: [Size], problem: Problem) {
  require stands_for(whole, problem), whole.has_levels(places)

  spec levels = whole.numbered(places)
  claim are_levels(levels, problem.fields)
  claim problem.outliers(levels) == whole.withheld(places)
    and problem.loss(levels) == whole.loss(places)

  same_outcome(whole, places, problem, levels)
}

// And each in the hierarchies acts as one in the columns, so leaving out levels misses nothing.
pub proof fn same_as_placed(whole: Table, problem: Problem, levels: [Size]) {
  require stands_for(whole, problem), are_levels(levels, problem.fields)

  spec places = placed(whole, problem, levels)
  claim whole.has_levels(places) and is_as_fine(whole.numbered(places), levels)
  claim problem.outliers(levels) == whole.withheld(places)
    and problem.loss(levels) == whole.loss(places)

  prove every at, column in whole.columns {
    can_replace(column, places[at], problem.records, problem.fields[at], levels[at])
  }

  same_outcome(whole, places, problem, levels)
}

pub spec fn placed(whole: Table, problem: Problem, levels: [Size]) -> List<Size> {
  range_list(0, levels.size).map(at => {
    if whole.columns.get(at) is some(column) and problem.fields.get(at) is some(field) {
      place_of(column, problem.records, field, levels.get(at) else 0)
    } else {
      Size(0)
    }
  })
}

spec fn place_of(column: Column, records: [List<Text>], field: Field, number: Int) -> Size {
  opaque

  positions(column.levels.size).first_where(at => can_replace(column, at, records, field, number))
    else 0
}

spec fn can_replace(
  column: Column,
  at: Int,
  records: [List<Text>],
  field: Field,
  number: Int,
) -> Bool {
  column.levels.get(at) is some(level)
    and level.number <= number
    and column.acts_as(at, records, field, number)
}

proof fn same_outcome(whole: Table, places: [Size], problem: Problem, levels: [Size]) {
  require act_alike(whole, places, problem, levels)
  claim problem.outliers(levels) == whole.withheld(places)
    and problem.loss(levels) == whole.loss(places)

  prove every at, record in problem.records {
    whole.keeps(places, at) != problem.is_outlier(record, levels)
  } by {
    same_group(whole, places, problem, levels, at, record)
  }

  prove every at, field in problem.fields {
    whole.field_loss(places, at) == problem.field_loss(at, levels)
  } by {
    same_field_loss(whole, places, problem, levels, at, field, levels[at])
  }
}

pub proof fn same_group(
  whole: Table,
  places: [Size],
  problem: Problem,
  levels: [Size],
  a: Int,
  record: [Text],
) {
  require act_alike(whole, places, problem, levels),
    0 <= a < problem.records.size,
    record == problem.records[a]
  claim whole.keeps(places, a) != problem.is_outlier(record, levels)

  count_in_step(
    positions(whole.record_count),
    b => whole.are_alike(places, a, b),
    problem.records,
    other => ladders_meet(record, other, problem.fields, levels),
  )
}

proof fn same_field_loss(
  whole: Table,
  places: [Size],
  problem: Problem,
  levels: [Size],
  at: Int,
  field: Field,
  level: Size,
) {
  require act_alike(whole, places, problem, levels)
  require 0 <= at < levels.size, identical(field, problem.fields[at]), level == levels[at]
  require every a, record in problem.records {
    whole.keeps(places, a) != problem.is_outlier(record, levels)
  }

  claim whole.field_loss(places, at) == problem.field_loss(at, levels)

  sum_in_step(
    positions(whole.record_count),
    a => if whole.keeps(places, a) { whole.value_loss(places, at, a) } else { 1_000_000 },
    problem.records,
    record => if problem.is_outlier(record, levels) {
      1_000_000
    } else {
      value_loss(record, problem.records, field, level)
    },
  )
}

// No levels withhold fewer records than the coarsest do.
pub proof fn coarsest_withholds_fewest(whole: Table, problem: Problem) {
  require stands_for(whole, problem), whole.columns.size <= Size.max_items()
  claim problem.needs_allowance(whole.withheld(whole.coarsest()))

  same_as_numbered(whole, whole.coarsest(), problem)
  prove every levels: List<Size> {
    if are_levels(levels, problem.fields) {
      problem.outliers(levels) >= whole.withheld(whole.coarsest())
    }
  } by {
    same_as_placed(whole, problem, levels)
    whole.finer_withholds_more(placed(whole, problem, levels), whole.coarsest())
  }
}

pub proof fn best_in_text_too(whole: Table, best: List<Size>, problem: Problem, rules: Rules) {
  require stands_for(whole, problem), whole.has_levels(best)
  claim if every rival: List<Size> { not beats(rival, best, whole, rules) } {
    every levels: List<Size> {
      if are_levels(levels, problem.fields) and problem.outliers(levels) <= rules.max_withheld {
        problem.is_as_good(whole.numbered(best), levels)
      }
    }
  }

  same_as_numbered(whole, best, problem)
  prove every levels: List<Size> {
    if are_levels(levels, problem.fields) and problem.outliers(levels) <= rules.max_withheld {
      problem.is_as_good(whole.numbered(best), levels)
        or beats(placed(whole, problem, levels), best, whole, rules)
    }
  } by {
    rival = placed(whole, problem, levels)
    same_as_placed(whole, problem, levels)
    sort_alike(best, rival, whole.numbered(best), whole.numbered(rival))
  }
}
