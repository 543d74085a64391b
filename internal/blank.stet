// Puts the withheld records back among the rows to publish, with a blank in each listed column.

import ./field { Field }
import ./withhold { Split }

// A reader sees the blanked rows as one more group, so they're added only if it's large enough.
pub fn add_blanked_rows(
  take split: Split,
  records: [List<Text>],
  fields: [Field],
  min_group_size: Int,
  blank: Str?,
) -> Split {
  text = blank else return split

  // The blank may also be a label on the ladders, and then released rows can be in that group too.
  alike = split.released.count(record => shows_only(text, record, fields))
  if split.withheld.size + alike < min_group_size { return split }

  split.released.append(split.withheld.map(at => blanked(records[at], fields, text)))
  split.sources.extend(split.withheld)
  split
}

// The withheld records that have a row. Either all of them do, or none does.
pub fn blanked_among(withheld: [Size], sources: [Size]) -> List<Size> {
  if withheld.first() is some(at) and sources.has(at) { withheld } else { [] }
}

fn shows_only(blank: Str, record: [Text], fields: [Field]) -> Bool {
  fields.all(field => record[field.column] == blank)
}

fn blanked(record: [Text], fields: [Field], blank: Str) -> List<Text> {
  var row = copy record
  for field in fields { row[field.column] = blank }
  row
}
