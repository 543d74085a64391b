// A release's rows, and the words in which claims count their groups and sources.

import ./field { Field }

// `sources` and `withheld` are positions in the table, and `released[i]` was at `sources[i]`. A
// position is in both lists only once its record has been blanked.
pub data Rows { released: List<List<Text>>, sources: List<Size>, withheld: List<Size> }

pub spec fn has_large_groups(rows: [List<Text>], fields: [Field], min_group_size: Int) -> Bool {
  every row in rows { group_size(row, rows, fields) >= min_group_size }
}

// How many of the records have the same value as this one in every listed field.
pub spec fn group_size(record: [Text], records: [List<Text>], fields: [Field]) -> Int {
  records.count(other => look_alike(record, other, fields))
}

pub spec fn look_alike(a: [Text], b: [Text], fields: [Field]) -> Bool {
  every field in fields { a.get(field.column) == b.get(field.column) }
}

// Each record has one row or is withheld, or else all the withheld are blanked, and each has one
// row.
pub spec fn accounts_for_all(
  sources: [Size],
  withheld: [Size],
  blanked: [Size],
  size: Int,
) -> Bool {
  if blanked.is_empty() {
    is_partition(sources, withheld, size)
  } else {
    blanked == withheld and is_rising_below(withheld, size) and is_partition(sources, [], size)
  }
}

// Each position below `size` is in just one of two lists, once, and they hold nothing else. The
// second list rises.
pub spec fn is_partition(a: [Size], b: [Size], size: Int) -> Bool {
  a.size + b.size == size
    and a.all_distinct(at => at)
    and (every at in a { at < size })
    and is_rising_below(b, size)
    and every at in 0..size { a.has(at) != b.has(at) }
}

pub spec fn is_rising_below(list: [Size], end: Int) -> Bool {
  every j, at in list {
    at < end and every i in 0..j { list[i] < at }
  }
}
