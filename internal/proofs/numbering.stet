// Why what the search finds in the columns' numbers is true of the table's text.

import ../column { Column, as_levels }
import ../field { Field, ladders_meet }
import ../ordinary/search { beats }
import ../outcome { Problem, are_levels, value_loss }
import ../rules
import ./lists { count_in_step, positions, sort_alike, sum_in_step }
import ./table { Table, is_as_fine }

pub spec fn stands_for(table: Table, problem: Problem) -> Bool {
  table.record_count == problem.records.size
    and table.min_size == problem.min_group_size
    and table.columns.size == problem.fields.size
    and every at, column in table.columns { column.stands_for(problem.records, problem.fields[at]) }
}

// The columns' `tiers` merge and lose what the hierarchies' `levels` do.
pub spec fn act_alike(table: Table, tiers: [Size], problem: Problem, levels: [Size]) -> Bool {
  stands_for(table, problem)
    and table.has_tiers(tiers)
    and are_levels(levels, problem.fields)
    and every at, column in table.columns {
      column.acts_as(tiers[at], problem.records, problem.fields[at], levels[at])
    }
}

// Each combination in the columns is one in the hierarchies.
pub proof fn same_as_levels(table: Table, tiers: [Size], problem: Problem) {
  require stands_for(table, problem), table.has_tiers(tiers)

  spec levels = as_levels(tiers, table.columns)
  claim are_levels(levels, problem.fields)
  claim problem.outliers(levels) == table.withheld(tiers)
    and problem.loss(levels) == table.loss(tiers)

  same_outcome(table, tiers, problem, levels)
}

// And each in the hierarchies acts as one in the columns, so leaving out levels misses nothing.
pub proof fn same_as_tiers(table: Table, problem: Problem, levels: [Size]) {
  require stands_for(table, problem), are_levels(levels, problem.fields)

  spec tiers = tiers_of(table, problem, levels)
  claim table.has_tiers(tiers) and is_as_fine(as_levels(tiers, table.columns), levels)
  claim problem.outliers(levels) == table.withheld(tiers)
    and problem.loss(levels) == table.loss(tiers)

  prove every at, column in table.columns {
    can_replace(column, tiers[at], problem.records, problem.fields[at], levels[at])
  }

  same_outcome(table, tiers, problem, levels)
}

pub spec fn tiers_of(table: Table, problem: Problem, levels: [Size]) -> List<Size> {
  range_list(0, levels.size).map(at => {
    if table.columns.get(at) is some(column) and problem.fields.get(at) is some(field) {
      tier_of(column, problem.records, field, levels.get(at) else 0)
    } else {
      Size(0)
    }
  })
}

spec fn tier_of(column: Column, records: [List<Text>], field: Field, level: Int) -> Size {
  opaque

  positions(column.tiers.size).first_where(at => can_replace(column, at, records, field, level))
    else 0
}

spec fn can_replace(
  column: Column,
  at: Int,
  records: [List<Text>],
  field: Field,
  level: Int,
) -> Bool {
  column.tiers.get(at) is some(tier)
    and tier.level <= level
    and column.acts_as(at, records, field, level)
}

proof fn same_outcome(table: Table, tiers: [Size], problem: Problem, levels: [Size]) {
  require act_alike(table, tiers, problem, levels)
  claim problem.outliers(levels) == table.withheld(tiers)
    and problem.loss(levels) == table.loss(tiers)

  prove every at, record in problem.records {
    table.keeps(tiers, at) != problem.is_outlier(record, levels)
  } by {
    same_group(table, tiers, problem, levels, at, record)
  }

  prove every at, field in problem.fields {
    table.field_loss(tiers, at) == problem.field_loss(at, levels)
  } by {
    same_field_loss(table, tiers, problem, levels, at, field, levels[at])
  }
}

pub proof fn same_group(
  table: Table,
  tiers: [Size],
  problem: Problem,
  levels: [Size],
  a: Int,
  record: [Text],
) {
  require act_alike(table, tiers, problem, levels),
    0 <= a < problem.records.size,
    record == problem.records[a]
  claim table.keeps(tiers, a) != problem.is_outlier(record, levels)

  count_in_step(
    positions(table.record_count),
    b => table.are_alike(tiers, a, b),
    problem.records,
    other => ladders_meet(record, other, problem.fields, levels),
  )
}

proof fn same_field_loss(
  table: Table,
  tiers: [Size],
  problem: Problem,
  levels: [Size],
  at: Int,
  field: Field,
  level: Size,
) {
  require act_alike(table, tiers, problem, levels)
  require 0 <= at < levels.size, identical(field, problem.fields[at]), level == levels[at]
  require every a, record in problem.records {
    table.keeps(tiers, a) != problem.is_outlier(record, levels)
  }

  claim table.field_loss(tiers, at) == problem.field_loss(at, levels)

  sum_in_step(
    positions(table.record_count),
    a => if table.keeps(tiers, a) { table.value_loss(tiers, at, a) } else { 1_000_000 },
    problem.records,
    record => if problem.is_outlier(record, levels) {
      1_000_000
    } else {
      value_loss(record, problem.records, field, level)
    },
  )
}

// No levels withhold fewer records than the coarsest do.
pub proof fn coarsest_withholds_fewest(table: Table, problem: Problem) {
  require stands_for(table, problem), table.columns.size <= Size.max_items()
  claim problem.needs_allowance(table.withheld(table.coarsest()))

  same_as_levels(table, table.coarsest(), problem)
  prove every levels: List<Size> {
    if are_levels(levels, problem.fields) {
      problem.outliers(levels) >= table.withheld(table.coarsest())
    }
  } by {
    same_as_tiers(table, problem, levels)
    table.finer_withholds_more(tiers_of(table, problem, levels), table.coarsest())
  }
}

pub proof fn best_in_text_too(
  table: Table,
  best: List<Size>,
  problem: Problem,
  rules: rules.Rules,
) {
  require stands_for(table, problem), table.has_tiers(best)
  claim if every rival: List<Size> { not beats(rival, best, table, rules) } {
    every levels: List<Size> {
      if are_levels(levels, problem.fields) and problem.outliers(levels) <= rules.max_withheld {
        problem.is_as_good(as_levels(best, table.columns), levels)
      }
    }
  }

  same_as_levels(table, best, problem)
  prove every levels: List<Size> {
    if are_levels(levels, problem.fields) and problem.outliers(levels) <= rules.max_withheld {
      problem.is_as_good(as_levels(best, table.columns), levels)
        or beats(tiers_of(table, problem, levels), best, table, rules)
    }
  } by {
    rival = tiers_of(table, problem, levels)
    same_as_tiers(table, problem, levels)
    sort_alike(best, rival, as_levels(best, table.columns), as_levels(rival, table.columns))
  }
}
