// Writes a release in which each record has levels of its own, or none if it's withheld.

import ./column { Column }
import ./field { Field, coarsened, has_distinct_columns, is_coarsened }
import ./withhold { Split, is_partition }

// Turns positions in the columns' levels into the numbers that the hierarchies give those levels.
pub fn numbered(places: [List<Size>?], columns: [Column]) -> List<List<Size>?> {
  places.map(shown => shown.map(each => level_numbers(each, columns)))
}

fn level_numbers(places: [Size], columns: [Column]) -> List<Size> {
  List.filled_by(columns.size, at => columns[at].levels[places[at]].number)
}

pub fn coarsen_each(records: [List<Text>], fields: [Field], levels: [List<Size>?]) -> Split {
  proved require has_distinct_columns(fields) and levels.size == records.size
  claim is_partition(result.sources, result.withheld, records.size)
  claim result.released.size == result.sources.size
  claim every at, source in result.sources {
    levels[source] is some(shown)
      and is_coarsened(records[source], result.released[at], fields, shown)
  }

  var released = List<List<Text>>(), sources = List<Size>(), withheld = List<Size>()
  for at, record in records {
    if levels[at] is some(shown) {
      released.push(coarsened(record, fields, shown))
      sources.push(at)
    } else {
      withheld.push(at)
    }
  }

  Split { released, sources, withheld }
}
