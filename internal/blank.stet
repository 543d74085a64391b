// Puts the withheld records back among the rows to publish, with a blank in each listed column.

import ./field { Field, is_all_blank, is_blanked }
import ./proofs/blanking { to_blank }
import ./rows { Rows, has_large_groups, is_partition }

// A reader sees the blanked rows as one more group, so they're added only if it's large enough.
pub fn add_blanked_rows(
  take rows: Rows,
  records: [List<Text>],
  fields: [Field],
  min_group_size: Int,
  blank: Str?,
) -> Rows {
  spec given = old rows
  spec added = to_blank(given, fields, min_group_size, blank)

  proved require rows.released.size == rows.sources.size
  proved require is_partition(rows.sources, rows.withheld, records.size)
  proved require has_large_groups(rows.released, fields, min_group_size)

  claim has_large_groups(result.released, fields, min_group_size)
  claim result.withheld == given.withheld and result.released.size == result.sources.size
  claim result.sources == given.sources + added and result.sources.all_distinct(at => at)
  claim result.released[..given.sources.size] == given.released
  claim every at, source in added {
    blank is some(text)
      and is_blanked(records[source], result.released[given.sources.size + at], fields, text)
  }

  text = blank else return rows

  // The blank may also be a label on every ladder, and then released rows can be in that group too.
  alike = rows.released.count(record => shows_only(text, record, fields))
  if rows.withheld.size + alike < min_group_size { return rows }

  proof blanking.stay_distinct(rows.sources, rows.withheld, records.size)
  rows.released.append(rows.withheld.map(at => blanked(records[at], fields, text)))
  rows.sources.extend(rows.withheld)
  rows
}

// The withheld records that have a row. Either all of them do, or none does.
pub fn blanked_among(withheld: [Size], sources: [Size]) -> List<Size> {
  if withheld.first() is some(at) and sources.has(at) { withheld } else { [] }
}

fn shows_only(blank: Str, record: [Text], fields: [Field]) -> Bool {
  claim result == is_all_blank(record, fields, blank)

  fields.all(field => record[field.column] == blank)
}

fn blanked(record: [Text], fields: [Field], blank: Str) -> List<Text> {
  claim is_blanked(record, result, fields, blank)

  var row = copy record
  for field in fields { row[field.column] = blank }
  row
}
