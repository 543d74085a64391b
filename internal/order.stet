// Puts the released records in an order that comes from their own text, since the table's order
// could give away what was coarsened.

import ./rows { Rows }

// A released record, and its source.
type Row = (List<Text>, Size)

pub fn in_text_order(take rows: Rows) -> Rows {
  spec given = old rows

  proved require rows.released.size == rows.sources.size and rows.sources.all_distinct(at => at)
  claim is_in_text_order(result.released, result.sources)

  // Nothing changes but the order, and each record keeps its source.
  claim is_permutation(result.released, given.released)
  claim is_permutation(result.sources, given.sources) and result.withheld == given.withheld
  claim every at, source in result.sources {
    any from, other in given.sources {
      other == source and given.released[from] == result.released[at]
    }
  }

  var paired = List<Row>()
  for at, record in take rows.released {
    invariant paired.map(row => row.0) == given.released[..at]
    invariant paired.map(row => row.1) == given.sources[..at]

    paired.push((record, rows.sources[at]))
  }

  spec unsorted = paired
  proof rows_are_ordered(paired)
  paired.sort()
  spec sorted = paired
  proof permutation_distinct(sorted, unsorted, row => row.1)
  proof sorted_rows_rise(sorted)

  var released = List<List<Text>>(), sources = List<Size>()
  for at, (record, source) in take paired {
    invariant released == sorted[..at].map(row => row.0)
    invariant sources == sorted[..at].map(row => row.1)

    released.push(record)
    sources.push(source)
  }

  Rows { released, sources, withheld: take rows.withheld }
}

// `<` compares records column by column and values byte by byte, and puts a prefix first. A source
// only breaks a tie between identical records, which nobody can tell apart.
pub spec fn is_in_text_order(records: [List<Text>], sources: [Size]) -> Bool {
  records.size == sources.size and every at in 1..records.size {
    (records[at - 1], sources[at - 1]) < (records[at], sources[at])
  }
}

proof fn rows_are_ordered(rows: [Row]) { claim is_strict_weak_order(rows, (a, b) => a < b) }

// No two rows tie, since their sources differ.
proof fn sorted_rows_rise(rows: [Row]) {
  require rows.sorted((a, b) => a < b), rows.all_distinct(row => row.1)
  claim is_in_text_order(rows.map(row => row.0), rows.map(row => row.1))
}

// The same records have just one text order, whatever their sources are.
pub proof fn one_text_order(
  a: [List<Text>],
  a_sources: [Size],
  b: [List<Text>],
  b_sources: [Size],
) {
  require is_permutation(a, b), is_in_text_order(a, a_sources), is_in_text_order(b, b_sources)
  claim a == b

  text_order_is_sorted(a, a_sources)
}

proof fn text_order_is_sorted(records: [List<Text>], sources: [Size]) {
  require is_in_text_order(records, sources)
  claim records.sorted((x, y) => x < y)

  if records.size > 0 {
    text_order_is_sorted(records[..records.size - 1], sources[..records.size - 1])
  }
}
