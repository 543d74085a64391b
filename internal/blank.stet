// Puts the withheld records back among the rows to publish, with a blank in each listed column.

import ./field { Field, is_all_blank, is_blanked }
import ./order { in_text_order, is_in_text_order }
import ./proofs/blanking { accounts_for_all, blanked_count, has_large_groups, to_blank }
import ./withhold { Split, is_partition }

// Adds any blanked rows, and sorts them in with the others.
pub fn rows_to_publish(
  take split: Split,
  records: [List<Text>],
  fields: [Field],
  min_group_size: Int,
  blank: Str?,
) -> Split {
  spec given = old split
  spec added = to_blank(given, fields, min_group_size, blank)

  proved require split.released.size == split.sources.size
  proved require is_partition(split.sources, split.withheld, records.size)
  proved require has_large_groups(split.released, fields, min_group_size)

  claim has_large_groups(result.released, fields, min_group_size)
  claim is_in_text_order(result.released, result.sources)
  claim result.withheld == given.withheld
    and blanked_among(result.withheld, result.sources) == added
  claim accounts_for_all(result.sources, result.withheld, added, records.size)
  claim if added.is_empty() { is_permutation(result.released, given.released) }
  claim every at, source in result.sources {
    if added.has(source) {
      blank is some(text) and is_blanked(records[source], result.released[at], fields, text)
    } else {
      any from, other in given.sources {
        other == source and given.released[from] == result.released[at]
      }
    }
  }

  claim every row: List<Text> {
    result.released.count_of(row)
      == given.released.count_of(row) + blanked_count(row, added, records, fields, blank)
  }

  prove every at in given.withheld { not given.sources.has(at) }
  unsorted = add_blanked_rows(split, records, fields, min_group_size, blank)
  proof blanking.count_added(unsorted.released, given.released, added, records, fields, blank)
  sorted = in_text_order(unsorted)
  prove every at in given.withheld { sorted.sources.has(at) == not added.is_empty() }
  sorted
}

// A reader sees the blanked rows as one more group, so they're added only if it's large enough.
fn add_blanked_rows(
  take split: Split,
  records: [List<Text>],
  fields: [Field],
  min_group_size: Int,
  blank: Str?,
) -> Split {
  spec given = old split
  spec added = to_blank(given, fields, min_group_size, blank)

  proved require split.released.size == split.sources.size
  proved require is_partition(split.sources, split.withheld, records.size)
  proved require has_large_groups(split.released, fields, min_group_size)

  claim has_large_groups(result.released, fields, min_group_size)
  claim result.withheld == given.withheld and result.released.size == result.sources.size
  claim result.sources == given.sources + added and result.sources.all_distinct(at => at)
  claim result.released[..given.sources.size] == given.released
  claim every at, source in added {
    blank is some(text)
      and is_blanked(records[source], result.released[given.sources.size + at], fields, text)
  }

  text = blank else return split

  // The blank may also be a label on every ladder, and then released rows can be in that group too.
  alike = split.released.count(record => shows_only(text, record, fields))
  if split.withheld.size + alike < min_group_size { return split }

  proof blanking.stay_distinct(split.sources, split.withheld, records.size)
  split.released.append(split.withheld.map(at => blanked(records[at], fields, text)))
  split.sources.extend(split.withheld)
  split
}

// The withheld records that have a row. Either all of them do, or none does.
pub fn blanked_among(withheld: [Size], sources: [Size]) -> List<Size> {
  if withheld.first() is some(at) and sources.has(at) { withheld } else { [] }
}

fn shows_only(blank: Str, record: [Text], fields: [Field]) -> Bool {
  claim result == is_all_blank(record, fields, blank)

  fields.all(field => record[field.column] == blank)
}

fn blanked(record: [Text], fields: [Field], blank: Str) -> List<Text> {
  claim is_blanked(record, result, fields, blank)

  var row = copy record
  for field in fields { row[field.column] = blank }
  row
}
