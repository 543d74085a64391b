// The last step of either call, which turns its rows into those that are published.

import ./blank { add_blanked_rows, blanked_among }
import ./field { Field, is_blanked }
import ./order { in_text_order, is_in_text_order }
import ./proofs/blanking { blanked_count, to_blank }
import ./rows { Rows, accounts_for_all, has_large_groups, is_partition }

// Adds any blanked rows, and sorts all the rows by their text.
pub fn rows_to_publish(
  take rows: Rows,
  records: [List<Text>],
  fields: [Field],
  min_group_size: Int,
  blank: Str?,
) -> Rows {
  spec given = old rows
  spec added = to_blank(given, fields, min_group_size, blank)

  proved require rows.released.size == rows.sources.size
  proved require is_partition(rows.sources, rows.withheld, records.size)
  proved require has_large_groups(rows.released, fields, min_group_size)

  claim has_large_groups(result.released, fields, min_group_size)
  claim is_in_text_order(result.released, result.sources)
  claim result.withheld == given.withheld
    and blanked_among(result.withheld, result.sources) == added
  claim accounts_for_all(result.sources, result.withheld, added, records.size)
  claim if added.is_empty() { is_permutation(result.released, given.released) }
  claim every at, source in result.sources {
    if added.has(source) {
      blank is some(text) and is_blanked(records[source], result.released[at], fields, text)
    } else {
      any from, other in given.sources {
        other == source and given.released[from] == result.released[at]
      }
    }
  }

  claim every row: List<Text> {
    result.released.count_of(row)
      == given.released.count_of(row) + blanked_count(row, added, records, fields, blank)
  }

  prove every at in given.withheld { not given.sources.has(at) }
  unsorted = add_blanked_rows(rows, records, fields, min_group_size, blank)
  proof blanking.count_added(unsorted.released, given.released, added, records, fields, blank)
  sorted = in_text_order(unsorted)
  prove every at in given.withheld { sorted.sources.has(at) == not added.is_empty() }
  sorted
}
