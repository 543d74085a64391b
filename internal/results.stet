// What the two calls return.

import ./blank { blanked_among }
import ./column { max_value_loss }
import ./rows { Rows }

// Only `records` is meant to be published. The rest is for whoever holds the original table.
pub data Release {
  // The coarsened records and any blanked rows, sorted by their own text: column by column, and
  // byte by byte.
  records: List<List<Text>>,
  // Where each of those was in the table, rising among identical records. Keep this private, since
  // the table's order can give away what was coarsened.
  sources: List<Size>,
  // Where each withheld record was in the table, in rising order, whether or not it was blanked.
  withheld: List<Size>,
  // The level that was chosen for each field, where 0 is the original value.
  levels: List<Size>,
  // The share of the listed fields' detail that was lost, from 0 to 1.
  loss: F64,
  // How many combinations of levels were tried.
  tried: Int,
  // If this is false, the budget ran out, and other levels might lose less. The release meets the
  // rules either way.
  is_finished: Bool,
}

// Where each blanked record was in the table, in rising order. It isn't a field, since a new field
// would break callers' patterns that take a Release apart.
pub fn Release.blanked(self) -> List<Size> { blanked_among(@withheld, @sources) }

// What `release_by_groups` returns. Fields without a comment are as in a `Release`, and here too,
// only `records` is meant to be published.
pub data GroupRelease {
  records: List<List<Text>>,
  sources: List<Size>,
  withheld: List<Size>,
  // For each released record, the level of each field. A blanked row has an empty list.
  levels: List<List<Size>>,
  loss: F64,
  tried: Int,
  // The ordinary search finished, and no group from either start can be split. Even so, some other
  // grouping might lose less.
  is_finished: Bool,
}

pub fn GroupRelease.blanked(self) -> List<Size> { blanked_among(@withheld, @sources) }

// The levels of each record in the table, or none if it's withheld.
pub spec fn GroupRelease.levels_by_source(self, record_count: Int) -> List<List<Size>?> {
  by_source(@levels, @sources, @withheld, record_count)
}

// Puts the records' levels in the order of the rows. A blanked row gets an empty list.
pub fn levels_by_row(levels: [List<Size>?], rows: Rows) -> List<List<Size>> {
  proved require every source, shown in levels { (shown is none) == rows.withheld.has(source) }
  proved require every source, shown in levels { shown is none or rows.sources.has(source) }
  claim result.size == rows.sources.size
  claim every at, source in rows.sources { result[at] == (levels[source] else []) }
  claim by_source(result, rows.sources, rows.withheld, levels.size) == levels

  rows.sources.map(source => levels[source] else [])
}

spec fn by_source(
  by_row: [List<Size>],
  sources: [Size],
  withheld: [Size],
  record_count: Int,
) -> List<List<Size>?> {
  range_list(0, record_count).map(source => levels_of_source(source, by_row, sources, withheld))
}

spec fn levels_of_source(
  source: Int,
  by_row: [List<Size>],
  sources: [Size],
  withheld: [Size],
) -> List<Size>? {
  if withheld.any(at => at == source) { return none }
  by_row.get(try sources.find_where(each => each == source))
}

pub fn loss_share(loss: Int, value_count: Int) -> F64 {
  if value_count == 0 { 0.0 } else { F64(loss) / F64(value_count * max_value_loss) }
}
