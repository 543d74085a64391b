// The checks of a call's input, and the faults that their errors stand for.

import ./errors { AmbiguousLabel, ReleaseError }
import ./field {
  Field, accepts_blank, find_repeated_column, first_misleads_at, has_distinct_columns, has_ladders,
}
import ./hierarchy { Ambiguity, find_ambiguity, find_partial_label, has_clear_labels }
import ./proofs/blanking { makes_true_rows }

// Both calls begin with this, so they fail alike.
pub fn check_input(records: [List<Text>], fields: [Field], blank: Str?) fails ReleaseError {
  claim if succeeds { makes_true_rows(records, fields, blank) }

  check_blank(fields, blank)
  check_columns(fields)
  check_values(records, fields)
  proof blanking.rows_are_true(records, fields, blank)
}

fn check_blank(fields: [Field], blank: Str?) fails ReleaseError {
  claim succeeds == accepts_blank(fields, blank)
  claim if fails error {
    error is :misleading_blank(column, ladder) and first_misleads_at(column, ladder, fields, blank)
  }

  text = blank else return
  for each in fields {
    if find_partial_label(each.hierarchy, text) is some(ladder) {
      fail :misleading_blank(each.column, ladder)
    }
  }
}

fn check_columns(fields: [Field]) fails ReleaseError {
  claim succeeds == has_distinct_columns(fields)
  claim if fails error {
    error is :repeated_column(column) and is_listed_twice(column, fields)
  }

  if find_repeated_column(fields) is some(at) { fail :repeated_column(fields[at].column) }
}

// A value without a ladder can't be coarsened truthfully. Withholding its record would hide the
// gap in the hierarchy, and skew the release.
fn check_values(records: [List<Text>], fields: [Field]) fails ReleaseError {
  claim if succeeds {
    every each in fields { has_ladders(records, each) }
  }

  claim if fails error {
    (error is :missing_column(at, column) and lacks_column(at, column, records, fields))
      or (error is :unknown_value(at, column) and lacks_ladder(at, column, records, fields))
  }

  for at, record in records {
    for each in fields {
      value = record.get(each.column) else fail :missing_column(at, each.column)
      if each.hierarchy.ladder(value) is none { fail :unknown_value(at, each.column) }
    }
  }
}

pub fn check_labels(fields: [Field]) fails AmbiguousLabel {
  claim if succeeds {
    every each in fields { has_clear_labels(each.hierarchy.given) }
  }

  claim if fails error { has_two_meanings(error, fields) }

  for each in fields {
    if find_ambiguity(each.hierarchy) is some(found) {
      fail AmbiguousLabel {
        column: each.column,
        finer_level: found.finer_level,
        coarser_level: found.coarser_level,
        ladder: found.ladder,
      }
    }
  }
}

pub spec fn is_listed_twice(column: Size, fields: [Field]) -> Bool {
  fields.count(each => each.column == column) >= 2
}

pub spec fn lacks_column(at: Size, column: Size, records: [List<Text>], fields: [Field]) -> Bool {
  at < records.size and column >= records[at].size and any each in fields { each.column == column }
}

pub spec fn lacks_ladder(at: Size, column: Size, records: [List<Text>], fields: [Field]) -> Bool {
  at < records.size and column < records[at].size and any each in fields {
    each.column == column and each.hierarchy.ladder(records[at][column]) is none
  }
}

pub spec fn has_two_meanings(label: AmbiguousLabel, fields: [Field]) -> Bool {
  found = Ambiguity {
    finer_level: label.finer_level,
    coarser_level: label.coarser_level,
    ladder: label.ladder,
  }

  any each in fields {
    each.column == label.column and found.is_in(each.hierarchy.given)
  }
}
