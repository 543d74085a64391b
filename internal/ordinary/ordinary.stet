// The ordinary release's own steps: choosing one level for each field, and coarsening to those.

import ../column { Column }
import ../errors { ReleaseError }
import ../field {
  Field, coarsened, has_distinct_columns, has_ladders, is_all_blank, is_coarsened, ladders_meet,
}
import ../outcome { Problem, are_levels }
import ../proofs/blanking { blanked_count }
import ../proofs/lists { count_in_step }
import ../proofs/numbering { stands_for }
import ../proofs/reordering
import ../proofs/table { Table }
import ../rows { Rows, group_size, has_large_groups, is_partition }
import ../rules { Rules }
import ./search { Found, search }
import ./withhold { count_meeting, withhold_outliers }

// Numbers the table, and searches it. A release by groups goes on from the same columns.
pub fn choose_levels(records: [List<Text>], fields: [Field], rules: Rules) -> (List<Column>, Found)
    fails ReleaseError {
  spec problem = Problem { records, fields, min_group_size: rules.min_group_size }

  proved require every each in fields { has_ladders(records, each) }
  claim if succeeds {
    (columns, found) = result
    table = Table { columns, record_count: records.size, min_size: rules.min_group_size }
    stands_for(table, problem)
      and found.is_allowed(table, rules)
      and are_levels(found.levels, fields)
      and problem.outliers(found.levels) <= rules.max_withheld
      and problem.loss(found.levels) == found.loss
  }

  claim if succeeds and result.1.is_finished {
    every levels: List<Size> {
      if are_levels(levels, fields) and problem.outliers(levels) <= rules.max_withheld {
        problem.is_as_good(result.1.levels, levels)
      }
    }
  }

  claim if succeeds { 1 <= result.1.tried <= rules.budget }
  claim if succeeds { result.1.is_finished or result.1.tried == rules.budget }
  claim if fails error {
    error is :too_many_outliers(count)
      and count > rules.max_withheld
      and problem.needs_allowance(count)
  }

  columns = fields.map(each => Column.new(records, each))
  spec table = Table { columns, record_count: records.size, min_size: rules.min_group_size }
  proof numbering.coarsest_withholds_fewest(table, problem)
  found = search(columns, records.size, rules) catch e { fail :too_many_outliers(e.outliers) }
  proof numbering.same_as_levels(table, found.tiers, problem)
  proof numbering.best_in_text_too(table, found.tiers, problem, rules)
  (columns, found)
}

// Coarsens every record to the same levels, and withholds those whose group is then too small.
pub fn coarsen_all(
  records: [List<Text>],
  fields: [Field],
  levels: [Size],
  min_group_size: Int,
) -> Rows {
  spec problem = Problem { records, fields, min_group_size }

  proved require has_distinct_columns(fields)
  claim has_large_groups(result.released, fields, min_group_size)
  claim is_partition(result.sources, result.withheld, records.size)
  claim result.released.size == result.sources.size and every at, source in result.sources {
    is_coarsened(records[source], result.released[at], fields, levels)
  }

  claim every at, record in records {
    result.withheld.has(at) == problem.is_outlier(record, levels)
  }

  // Its rows can be counted straight from the table, and so can those that any blank would add.
  claim result.withheld.size == problem.outliers(levels)
  claim every row: List<Text> { result.released.count_of(row) == problem.copies(row, levels) }
  claim every blank: Str { has_blank_counts(result, problem, levels, blank) }

  coarse = records.map(record => coarsened(record, fields, levels))
  prove every at, record in records {
    records.count(other => ladders_meet(record, other, fields, levels))
      == group_size(coarse[at], coarse, fields)
  } by {
    count_meeting(record, coarse[at], records, coarse, fields, levels)
  }

  prove coarse.count(record => group_size(record, coarse, fields) < min_group_size)
      == problem.outliers(levels) by {
    count_in_step(
      coarse,
      record => group_size(record, coarse, fields) < min_group_size,
      records,
      record => problem.is_outlier(record, levels),
    )
  }

  proof reordering.count_copies(problem, coarse, levels)
  spec all = coarse
  rows = withhold_outliers(coarse, fields, min_group_size)
  prove every blank: Str { has_blank_counts(rows, problem, levels, blank) } by {
    blanking.count_in_table(problem, all, levels, rows, blank)
  }

  rows
}

spec fn has_blank_counts(rows: Rows, problem: Problem, levels: [Size], blank: Str) -> Bool {
  alike = rows.released.count(row => is_all_blank(row, problem.fields, blank))
  rows.withheld.size + alike == problem.blank_group_size(levels, blank) and every row: List<Text> {
    blanked_count(row, rows.withheld, problem.records, problem.fields, blank)
      == problem.blanked_copies(row, levels, blank)
  }
}
