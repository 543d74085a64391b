// Why what a combination of levels releases and loses doesn't depend on the order of the rows.

import ../field { is_coarsened }
import ../outcome { Problem, distinct_values, value_loss }
import ../rows { group_size }

// The two differ only in the order of their records.
pub spec fn is_reordering(a: Problem, b: Problem) -> Bool {
  is_permutation(a.records, b.records)
    and identical(a.fields, b.fields)
    and a.min_group_size == b.min_group_size
}

pub proof fn same_outcome(a: Problem, b: Problem, levels: [Size]) {
  require is_reordering(a, b)
  claim a.outliers(levels) == b.outliers(levels) and a.loss(levels) == b.loss(levels)
  claim every record: List<Text> { a.copies(record, levels) == b.copies(record, levels) }

  prove every at in 0..a.fields.size { a.field_loss(at, levels) == b.field_loss(at, levels) } by {
    same_field_loss(a, b, at, levels)
  }
}

pub proof fn same_blanks(a: Problem, b: Problem, levels: [Size], blank: Str) {
  require is_reordering(a, b)
  claim a.blank_group_size(levels, blank) == b.blank_group_size(levels, blank)
  claim every row: List<Text> {
    a.blanked_copies(row, levels, blank) == b.blanked_copies(row, levels, blank)
  }
}

proof fn same_field_loss(a: Problem, b: Problem, at: Int, levels: [Size]) {
  require is_reordering(a, b)
  claim a.field_loss(at, levels) == b.field_loss(at, levels)

  if a.fields.get(at) is some(field) and levels.get(at) is some(level) {
    same_values(a.records, b.records, field.column)
    prove every record in a.records {
      value_loss(record, a.records, field, level) == value_loss(record, b.records, field, level)
    }
  }
}

proof fn same_values(a: [List<Text>], b: [List<Text>], column: Int) {
  require is_permutation(a, b)
  claim is_permutation(distinct_values(a, column), distinct_values(b, column))

  prove every value in distinct_values(a, column) + distinct_values(b, column) {
    distinct_values(a, column).count_of(value) == distinct_values(b, column).count_of(value)
  } by {
    // Each list has the value once if any record has it, and the two tables have the same records.
    each_value_once(a, column, value)
    each_value_once(b, column, value)
  }
}

proof fn each_value_once(records: [List<Text>], column: Int, value: Text) {
  claim distinct_values(records, column).count_of(value)
    == Int(records.count(record => record.get(column) == value) > 0)

  if records.size > 0 { each_value_once(records[..records.size - 1], column, value) }
}

// Withholding the small groups of the coarsened table leaves just the copies that the levels give.
pub proof fn count_copies(problem: Problem, coarse: [List<Text>], levels: [Size]) {
  spec fields = problem.fields
  spec kept = coarse.filter(each => group_size(each, coarse, fields) >= problem.min_group_size)

  require coarse.size == problem.records.size
  require every at, source in problem.records {
    is_coarsened(source, coarse[at], fields, levels)
      and problem.is_outlier(source, levels)
        == (group_size(coarse[at], coarse, fields) < problem.min_group_size)
  }

  claim every record: List<Text> { kept.count_of(record) == problem.copies(record, levels) } by {
    prove every at, source in problem.records {
      is_coarsened(source, record, fields, levels) == (coarse[at] == record)
    }
  }
}
