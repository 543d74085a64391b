// Why what the rounds find in the columns' numbers is true of the released text.

import ../../column { Column, as_levels }
import ../../field { Field, is_coarsened, ladders_meet }
import ../../outcome { Problem, value_loss }
import ../../proofs/lists { count_at_most, filter_twice, positions }
import ../../proofs/numbering { same_group, stands_for }
import ../../proofs/table { Table }
import ../../rows { Rows, group_size, look_alike }
import ./refining {
  field_loss_by_groups, hides_everyone, is_lookalike, lookalikes, loss_by_groups,
  value_loss_by_groups,
}

pub spec fn are_levels_of(tiers: [List<Size>?], levels: [List<Size>?], columns: [Column]) -> Bool {
  levels.size == tiers.size and every record, each in tiers {
    if each is some(shown) {
      levels[record] is some(own) and own == as_levels(shown, columns)
    } else {
      levels[record] is none
    }
  }
}

pub spec fn is_released(record: Size, levels: [List<Size>?]) -> Bool {
  record < levels.size and levels[record] is not none
}

// In the table's order, each record is coarsened to its levels, or withheld if it has none.
pub spec fn follows(
  rows: Rows,
  levels: [List<Size>?],
  records: [List<Text>],
  fields: [Field],
) -> Bool {
  levels.size == records.size
    and records.size <= Size.max_items()
    and rows.sources == positions(Size(records.size)).filter(record => is_released(record, levels))
    and rows.withheld
      == positions(Size(records.size)).filter(record => not is_released(record, levels))
    and rows.released.size == rows.sources.size
    and every at, source in rows.sources {
      source < records.size
        and levels[source] is some(shown)
        and is_coarsened(records[source], rows.released[at], fields, shown)
    }
}

pub proof fn groups_are_large(
  rows: Rows,
  tiers: [List<Size>?],
  levels: [List<Size>?],
  table: Table,
  problem: Problem,
) {
  require stands_for(table, problem),
    hides_everyone(tiers, table),
    are_levels_of(tiers, levels, table.columns)
  require follows(rows, levels, problem.records, problem.fields)
  claim every at, record in rows.released {
    group_size(record, rows.released, problem.fields) >= problem.min_group_size
  } by {
    if tiers[rows.sources[at]] is some(shown) {
      lookalikes_share_a_group(at, shown, rows, tiers, levels, table, problem)
    }
  }
}

proof fn lookalikes_share_a_group(
  at: Int,
  shown: List<Size>,
  rows: Rows,
  tiers: [List<Size>?],
  levels: [List<Size>?],
  table: Table,
  problem: Problem,
) {
  require stands_for(table, problem),
    table.has_tiers(shown),
    are_levels_of(tiers, levels, table.columns)
  require follows(rows, levels, problem.records, problem.fields)
  require 0 <= at < rows.sources.size, tiers[rows.sources[at]] == some(shown)
  claim group_size(rows.released[at], rows.released, problem.fields)
    >= lookalikes(rows.sources[at], shown, tiers, table).size

  source = rows.sources[at]
  record = rows.released[at]
  prove every i, other in rows.sources {
    if is_lookalike(source, other, shown, tiers, table) {
      look_alike(record, rows.released[i], problem.fields)
    }
  } by {
    labels_give_text(source, other, shown, table, problem)
  }

  count_at_most(
    rows.sources,
    other => is_lookalike(source, other, shown, tiers, table),
    rows.released,
    other => look_alike(record, other, problem.fields),
  )
  filter_twice(
    positions(table.record_count),
    other => is_released(other, levels),
    other => is_lookalike(source, other, shown, tiers, table),
    other => is_lookalike(source, other, shown, tiers, table),
  )
}

proof fn labels_give_text(a: Size, b: Size, shown: [Size], table: Table, problem: Problem) {
  require stands_for(table, problem), table.has_tiers(shown), table.are_alike(shown, a, b)
  require a < problem.records.size, b < problem.records.size
  claim ladders_meet(
    problem.records[a],
    problem.records[b],
    problem.fields,
    as_levels(shown, table.columns),
  )
}

pub proof fn only_outliers_are_withheld(
  rows: Rows,
  levels: [List<Size>?],
  ordinary: [Size],
  table: Table,
  problem: Problem,
) {
  require stands_for(table, problem),
    table.has_tiers(ordinary),
    follows(rows, levels, problem.records, problem.fields)
  require every record, shown in levels {
    if shown is none { not table.keeps(ordinary, record) }
  }

  claim rows.withheld.size <= table.withheld(ordinary)
  claim every at in rows.withheld {
    at < problem.records.size
      and problem.is_outlier(problem.records[at], as_levels(ordinary, table.columns))
  } by {
    same_group(
      table,
      ordinary,
      problem,
      as_levels(ordinary, table.columns),
      at,
      problem.records[at],
    )
  }
}

pub proof fn same_loss(
  tiers: [List<Size>?],
  levels: [List<Size>?],
  table: Table,
  problem: Problem,
) {
  require stands_for(table, problem),
    hides_everyone(tiers, table),
    are_levels_of(tiers, levels, table.columns)
  claim problem.loss_by_groups(levels) == loss_by_groups(tiers, table)

  prove every field in 0..table.columns.size {
    problem.field_loss_by_groups(field, levels) == field_loss_by_groups(field, tiers, table)
  } by {
    prove every record in 0..table.record_count {
      problem.value_loss_by_groups(record, field, levels)
        == value_loss_by_groups(record, field, tiers, table)
    } by {
      if tiers[record] is some(shown) { same_value_loss(record, field, shown, table, problem) }
    }
  }
}

proof fn same_value_loss(record: Int, field: Int, shown: [Size], table: Table, problem: Problem) {
  require stands_for(table, problem), table.has_tiers(shown)
  require 0 <= record < problem.records.size, 0 <= field < shown.size
  claim table.value_loss(shown, field, record) == value_loss(
    problem.records[record],
    problem.records,
    problem.fields[field],
    as_levels(shown, table.columns)[field],
  )
}
