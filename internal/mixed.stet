// Writes a release in which each record has levels of its own, or none if it's withheld.

import ./field { Field, coarsened, has_distinct_columns }
import ./proofs/lists { positions }
import ./proofs/mixing { are_numbered, follows, is_released }
import ./splitting { Splitter }
import ./withhold { Split, is_partition }

// Turns positions in the columns' levels into the numbers that the hierarchies give those levels.
pub fn numbered(places: [List<Size>?], splitter: Splitter) -> List<List<Size>?> {
  claim are_numbered(places, result, splitter.whole())

  places.map(shown => shown.map(each => level_numbers(each, splitter)))
}

fn level_numbers(places: [Size], splitter: Splitter) -> List<Size> {
  claim result == splitter.whole().numbered(places)

  List.filled_by(places.size, at => splitter.columns[at].levels[places[at]].number)
}

pub fn coarsen_each(records: [List<Text>], fields: [Field], levels: [List<Size>?]) -> Split {
  proved require has_distinct_columns(fields) and levels.size == records.size
  claim is_partition(result.sources, result.withheld, records.size)
  claim follows(result, levels, records, fields)

  var released = List<List<Text>>(), sources = List<Size>(), withheld = List<Size>()
  for at, record in records {
    invariant sources == positions(at).filter(done => is_released(done, levels))
    invariant withheld == positions(at).filter(done => not is_released(done, levels))

    if levels[at] is some(shown) {
      released.push(coarsened(record, fields, shown))
      sources.push(at)
    } else {
      withheld.push(at)
    }
  }

  Split { released, sources, withheld }
}
