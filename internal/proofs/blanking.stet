// Which records are blanked, and why their rows are true and come out the same in any order.

import ../field {
  Field, accepts_blank, can_show, has_ladders, is_all_blank, is_blanked, is_coarsened, is_true_of,
  value_at,
}
import ../hierarchy { is_on_all_or_none }
import ../ordinary/withhold { is_too_rare }
import ../outcome { Problem }
import ../rows { Rows, group_size, is_partition }
import ./lists { count_in_step, positions }

// The withheld records, if there's a blank and its group would be large enough.
pub spec fn to_blank(rows: Rows, fields: [Field], min_group_size: Int, blank: Str?) -> List<Size> {
  text = blank else return []
  alike = rows.released.count(row => is_all_blank(row, fields, text))
  if rows.withheld.size + alike >= min_group_size { rows.withheld } else { [] }
}

// Neither coarsening a record nor blanking it can say anything false.
pub spec fn makes_true_rows(records: [List<Text>], fields: [Field], blank: Str?) -> Bool {
  (every original: List<Text>, row: List<Text>, levels: List<Size> {
    if is_coarsened(original, row, fields, levels) { is_true_of(original, row, fields) }
  })
    and every original in records {
      every row: List<Text> {
        if blank is some(text) and is_blanked(original, row, fields, text) {
          is_true_of(original, row, fields)
        }
      }
    }
}

// Both halves of that hold once the input is accepted.
pub proof fn rows_are_true(records: [List<Text>], fields: [Field], blank: Str?) {
  require accepts_blank(fields, blank), every each in fields { has_ladders(records, each) }
  claim every original: List<Text>, row: List<Text>, levels: List<Size> {
    if is_coarsened(original, row, fields, levels) { is_true_of(original, row, fields) }
  }

  claim every original in records {
    every row: List<Text> {
      if blank is some(text) and is_blanked(original, row, fields, text) {
        is_true_of(original, row, fields)
      }
    }
  } by {
    if blank is some(text) {
      prove every each in fields { can_show(text, original, each) } by {
        blank_is_true(text, original, each)
      }
    }
  }
}

proof fn blank_is_true(blank: Str, record: [Text], field: Field) {
  require is_on_all_or_none(blank, field.hierarchy.given), value_at(record, field, 0) is not none
  claim can_show(blank, record, field)

  // A blank that's on any ladder is on all of them.
  field.hierarchy.reaches_common_label(record[field.column], blank)
}

pub proof fn stay_distinct(a: [Size], b: [Size], size: Int) {
  require is_partition(a, b, size)
  claim (a + b).all_distinct(at => at)

  prove every at in b { not a.has(at) }
}

// How many of the records at these positions are blanked to this row.
pub spec fn blanked_count(
  row: [Text],
  sources: [Size],
  records: [List<Text>],
  fields: [Field],
  blank: Str?,
) -> Int {
  text = blank else return 0
  sources.count(at => at < records.size and is_blanked(records[at], row, fields, text))
}

pub proof fn count_added(
  rows: [List<Text>],
  released: [List<Text>],
  added: [Size],
  records: [List<Text>],
  fields: [Field],
  blank: Str?,
) {
  require rows.size == released.size + added.size, rows[..released.size] == released
  require every at, source in added {
    source < records.size
      and blank is some(text)
      and is_blanked(records[source], rows[released.size + at], fields, text)
  }

  claim every row: List<Text> {
    rows.count_of(row) == released.count_of(row) + blanked_count(row, added, records, fields, blank)
  } by {
    if blank is some(text) {
      prove every at, source in added {
        is_blanked(records[source], row, fields, text) == (rows[released.size + at] == row)
      }
    }
  }
}

// What's counted in the ordinary release's rows can be counted straight from the table.
pub proof fn count_in_table(
  problem: Problem,
  coarse: [List<Text>],
  levels: [Size],
  rows: Rows,
  blank: Str,
) {
  spec fields = problem.fields
  spec records = problem.records

  require coarse.size == records.size, records.size <= Size.max_items()
  require every at, source in records {
    is_coarsened(source, coarse[at], fields, levels)
      and problem.is_outlier(source, levels)
        == (group_size(coarse[at], coarse, fields) < problem.min_group_size)
  }

  require rows.released
    == coarse.filter(each => group_size(each, coarse, fields) >= problem.min_group_size)
  require rows.withheld == positions(Size(coarse.size))
    .filter(at => is_too_rare(at, coarse, fields, problem.min_group_size))

  claim rows.withheld.size + rows.released.count(row => is_all_blank(row, fields, blank))
      == problem.blank_group_size(levels, blank) by {
    prove every at, source in records {
      problem.is_shown_as_blank(source, levels, blank) == is_all_blank(coarse[at], fields, blank)
    }

    count_in_step(
      positions(Size(coarse.size)),
      at => is_too_rare(at, coarse, fields, problem.min_group_size),
      records,
      record => problem.is_outlier(record, levels),
    )
    count_in_step(
      coarse,
      row => group_size(row, coarse, fields) >= problem.min_group_size
        and is_all_blank(row, fields, blank),
      records,
      record => not problem.is_outlier(record, levels)
        and problem.is_shown_as_blank(record, levels, blank),
    )
  }

  claim every row: List<Text> {
    blanked_count(row, rows.withheld, records, fields, blank)
      == problem.blanked_copies(row, levels, blank)
  } by {
    count_in_step(
      positions(Size(coarse.size)),
      at => is_too_rare(at, coarse, fields, problem.min_group_size)
        and at < records.size
        and is_blanked(records[at], row, fields, blank),
      records,
      record => problem.is_outlier(record, levels) and is_blanked(record, row, fields, blank),
    )
  }
}
