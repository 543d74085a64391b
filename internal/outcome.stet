// What a combination of levels withholds and loses, straight from the table and the ladders.
//
// These are the words of `release`'s claims. They follow README.md, and share no code or constant
// with the search that they judge.

import ./field { Field, value_at }

// In millionths, the share of its column's other distinct values that a value can't be told from.
pub spec fn value_loss(record: [Text], records: [List<Text>], field: Field, level: Int) -> Int {
  values = distinct_values(records, field.column)
  name = value_at(record, field, level)
  share_of_others(values.count(value => field.hierarchy.name_at(value, level) == name), values.size)
}

pub spec fn share_of_others(covered: Int, distinct: Int) -> Int {
  if covered <= 1 or distinct <= 1 { 0 } else { ((covered - 1) * 1_000_000).ceil_div(distinct - 1) }
}

pub spec fn distinct_values(records: [List<Text>], column: Int) -> List<Text> {
  last = records.last() else return []
  earlier = distinct_values(records[..records.size - 1], column)
  if last.get(column) is some(value) and not earlier.has(value) {
    earlier + [value]
  } else {
    earlier
  }
}
