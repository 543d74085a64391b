// Writes a release in which each record has levels of its own, or none if it's withheld.

import ../column { Column, levels_of }
import ../field { Field, coarsened, has_distinct_columns }
import ../proofs/lists { positions }
import ../rows { Rows, is_partition }
import ./proofs/in_text { are_levels_of, follows, is_released }

pub fn levels_of_each(tiers: [List<Size>?], columns: [Column]) -> List<List<Size>?> {
  claim are_levels_of(tiers, result, columns)

  tiers.map(shown => shown.map(each => levels_of(each, columns)))
}

pub fn coarsen_each(records: [List<Text>], fields: [Field], levels: [List<Size>?]) -> Rows {
  proved require has_distinct_columns(fields) and levels.size == records.size
  claim is_partition(result.sources, result.withheld, records.size)
  claim follows(result, levels, records, fields)

  var released = List<List<Text>>(), sources = List<Size>(), withheld = List<Size>()
  for at, record in records {
    invariant sources == positions(at).filter(done => is_released(done, levels))
    invariant withheld == positions(at).filter(done => not is_released(done, levels))

    if levels[at] is some(shown) {
      released.push(coarsened(record, fields, shown))
      sources.push(at)
    } else {
      withheld.push(at)
    }
  }

  Rows { released, sources, withheld }
}
