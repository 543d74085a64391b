// The step that only a release by groups takes, which gives each record levels of its own.

import ../column { Column, as_levels, levels_of }
import ../field { Field, coarsened, has_distinct_columns }
import ../outcome { Problem }
import ../proofs/lists { positions }
import ../proofs/numbering { stands_for }
import ../proofs/table { Table }
import ../rows { Rows, has_large_groups, is_partition }
import ../rules { Rules }
import ./proofs/in_text { are_levels_of, follows, is_released }
import ./rounds { from_both_starts }
import ./splitting { Splitter }

// For each record in the table, `levels` has a level for each field, or none if it's withheld.
pub data Coarsened { rows: Rows, levels: List<List<Size>?>, loss: Int, is_finished: Bool }

// Forms the groups, and coarsens each record to what its group shows. `ordinary` has the tiers that
// the ordinary search chose.
pub fn coarsen_by_groups(
  records: [List<Text>],
  fields: [Field],
  rules: Rules,
  columns: [Column],
  ordinary: [Size],
) -> Coarsened {
  spec problem = Problem { records, fields, min_group_size: rules.min_group_size }
  spec table = Table { columns, record_count: records.size, min_size: rules.min_group_size }

  proved require has_distinct_columns(fields) and stands_for(table, problem)
  proved require table.has_tiers(ordinary)
  claim has_large_groups(result.rows.released, fields, rules.min_group_size)
  claim is_partition(result.rows.sources, result.rows.withheld, records.size)
  claim follows(result.rows, result.levels, records, fields)
  claim every at, shown in result.levels { (shown is none) == result.rows.withheld.has(at) }
  claim result.loss == problem.loss_by_groups(result.levels)

  // It does no worse than the ordinary release.
  spec ordinary_levels = as_levels(ordinary, columns)
  claim 0 <= result.loss <= problem.loss(ordinary_levels)
  claim result.rows.withheld.size <= problem.outliers(ordinary_levels)
  claim every at in result.rows.withheld {
    at < records.size and problem.is_outlier(records[at], ordinary_levels)
  }

  splitter = Splitter { records, fields, columns, min_size: rules.min_group_size }
  ending = from_both_starts(splitter, ordinary, rules.budget)
  levels = levels_of_each(ending.tiers, columns)
  rows = coarsen_each(records, fields, levels)
  proof in_text.groups_are_large(rows, ending.tiers, levels, table, problem)
  proof in_text.only_outliers_are_withheld(rows, levels, ordinary, table, problem)
  proof in_text.same_loss(ending.tiers, levels, table, problem)
  proof numbering.same_as_levels(table, ordinary, problem)
  Coarsened { rows, levels, loss: ending.loss, is_finished: ending.is_finished }
}

fn levels_of_each(tiers: [List<Size>?], columns: [Column]) -> List<List<Size>?> {
  claim are_levels_of(tiers, result, columns)

  tiers.map(shown => shown.map(each => levels_of(each, columns)))
}

fn coarsen_each(records: [List<Text>], fields: [Field], levels: [List<Size>?]) -> Rows {
  proved require has_distinct_columns(fields) and levels.size == records.size
  claim is_partition(result.sources, result.withheld, records.size)
  claim follows(result, levels, records, fields)

  var released = List<List<Text>>(), sources = List<Size>(), withheld = List<Size>()
  for at, record in records {
    invariant sources == positions(at).filter(done => is_released(done, levels))
    invariant withheld == positions(at).filter(done => not is_released(done, levels))

    if levels[at] is some(shown) {
      released.push(coarsened(record, fields, shown))
      sources.push(at)
    } else {
      withheld.push(at)
    }
  }

  Rows { released, sources, withheld }
}
