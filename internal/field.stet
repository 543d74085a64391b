// The identifying fields of a table, and what it means to coarsen one record.

import ./hierarchy { Hierarchy, is_first_with, is_on_all_or_none }

// A column that could help to single someone out. Columns count from 0.
pub data Field { column: Size, hierarchy: Hierarchy }

// Returns a copy of the record in which each field has its value at the given level. The caller has
// checked that each field's value has a ladder.
pub fn coarsened(record: [Text], fields: [Field], levels: [Size]) -> List<Text> {
  proved require has_distinct_columns(fields)
  claim is_coarsened(record, result, fields, levels)

  var coarse = copy record
  for at, field in fields {
    ladder = field.hierarchy.ladder(record[field.column]) else panic("the values were checked")
    coarse[field.column] = ladder[levels[at]]
  }

  coarse
}

// Returns the position of a field whose column is also an earlier field's.
pub fn find_repeated_column(fields: [Field]) -> Size? {
  claim (result is none) == has_distinct_columns(fields)
  claim if result is some(at) {
    at < fields.size and fields.count(each => each.column == fields[at].column) >= 2
  }

  var seen = Set<Size>()
  for at, field in fields {
    invariant every column: Size {
      seen.has(column) == fields[..at].any(earlier => earlier.column == column)
    }

    if seen.has(field.column) { return at }
    seen.add(field.column)
  }

  none
}

pub spec fn has_distinct_columns(fields: [Field]) -> Bool {
  every j in 0..fields.size {
    every i in 0..j { fields[i].column != fields[j].column }
  }
}

// Every record has this field, with a value that has a ladder.
pub spec fn has_ladders(records: [List<Text>], field: Field) -> Bool {
  every record in records { value_at(record, field, 0) is not none }
}

// Each field of `coarse` is on the ladder of the original value, at that field's level, and every
// other column is as it was.
pub spec fn is_coarsened(
  original: [Text],
  coarse: [Text],
  fields: [Field],
  levels: [Size],
) -> Bool {
  coarse.size == original.size
    and (every at, field in fields {
      field.column < original.size
        and at < levels.size
        and value_at(original, field, levels[at]) is some(value)
        and coarse[field.column] == value
    })
    and every column in 0..original.size {
      coarse[column] == original[column] or any field in fields { field.column == column }
    }
}

// Each field of `row` is the blank, and every other column is as it was.
pub spec fn is_blanked(original: [Text], row: [Text], fields: [Field], blank: Str) -> Bool {
  row.size == original.size
    and is_all_blank(row, fields, blank)
    and every column in 0..original.size {
      row[column] == original[column] or any field in fields { field.column == column }
    }
}

pub spec fn is_all_blank(row: [Text], fields: [Field], blank: Str) -> Bool {
  every field in fields { field.column < row.size and row[field.column] == blank }
}

pub spec fn is_true_of(original: [Text], row: [Text], fields: [Field]) -> Bool {
  opaque

  every field in fields {
    row.get(field.column) is some(shown) and can_show(shown, original, field)
  }
}

// If the text is on any of the field's ladders, it's on the record's own.
pub spec fn can_show(text: Str, record: [Text], field: Field) -> Bool {
  (every ladder in field.hierarchy.given { not ladder.has(text) })
    or any level in 0..field.hierarchy.level_count { value_at(record, field, level) == text }
}

// A label that's on every ladder of a field is true of everyone, and one that's on none says
// nothing. Any other would be false of some record.
pub spec fn accepts_blank(fields: [Field], blank: Str?) -> Bool {
  text = blank else return true
  every each in fields { is_on_all_or_none(text, each.hierarchy.given) }
}

// The first field that refuses the blank has this column, and this is its first ladder that has it.
pub spec fn first_misleads_at(column: Size, ladder: Size, fields: [Field], blank: Str?) -> Bool {
  text = blank else return false
  any at, each in fields {
    each.column == column
      and accepts_blank(fields[..at], blank)
      and not is_on_all_or_none(text, each.hierarchy.given)
      and is_first_with(text, ladder, each.hierarchy.given)
  }
}

// Two original records have the same value in every field at that field's level.
pub spec fn ladders_meet(a: [Text], b: [Text], fields: [Field], levels: [Size]) -> Bool {
  every at, field in fields {
    at < levels.size and value_at(a, field, levels[at]) == value_at(b, field, levels[at])
  }
}

pub spec fn value_at(record: [Text], field: Field, level: Int) -> Text? {
  field.hierarchy.name_at(try record.get(field.column), level)
}
