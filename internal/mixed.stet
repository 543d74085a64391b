// Writes a release in which each record has levels of its own, or none if it's withheld.

import ./column { Column }
import ./field { Field, coarsened }
import ./withhold { Split }

// Turns positions in the columns' levels into the numbers that the hierarchies give those levels.
pub fn numbered(places: [List<Size>?], columns: [Column]) -> List<List<Size>?> {
  places.map(shown => shown.map(each => level_numbers(each, columns)))
}

fn level_numbers(places: [Size], columns: [Column]) -> List<Size> {
  List.filled_by(columns.size, at => columns[at].levels[places[at]].number)
}

pub fn coarsen_each(records: [List<Text>], fields: [Field], levels: [List<Size>?]) -> Split {
  var released = List<List<Text>>(), sources = List<Size>(), withheld = List<Size>()
  for at, record in records {
    if levels[at] is some(shown) {
      released.push(coarsened(record, fields, shown))
      sources.push(at)
    } else {
      withheld.push(at)
    }
  }

  Split { released, sources, withheld }
}
