// Withholds the coarsened records whose group is too small.
//
// This counts the very text that's released, and shares nothing with the search, so a fault in the
// search can't expose anyone.

import ../field { Field, is_coarsened, ladders_meet }
import ../proofs/lists { count_in_step, positions }
import ../rows { Rows, group_size, is_partition, look_alike }

pub fn withhold_outliers(
  take records: List<List<Text>>,
  fields: [Field],
  min_group_size: Int,
) -> Rows {
  spec all = old records

  // Groups are large enough among the released records alone.
  claim every record in result.released {
    group_size(record, result.released, fields) >= min_group_size
  }

  claim is_partition(result.sources, result.withheld, all.size)
  claim result.released == all.filter(each => group_size(each, all, fields) >= min_group_size)
  claim result.released.size == result.sources.size
  claim every at, source in result.sources { result.released[at] == all[source] }
  claim result.withheld
    == positions(all.size).filter(at => is_too_rare(at, all, fields, min_group_size))
  claim result.withheld.size == all.count(each => group_size(each, all, fields) < min_group_size)

  sizes = group_sizes(records, fields)
  var released = List<List<Text>>(), sources = List<Size>(), withheld = List<Size>()
  for at, record in take records {
    invariant released == all[..at].filter(each => group_size(each, all, fields) >= min_group_size)

    if sizes[at] >= min_group_size {
      released.push(record)
      sources.push(at)
    } else {
      withheld.push(at)
    }
  }

  prove every record in released { group_size(record, released, fields) >= min_group_size } by {
    groups_stay_whole(record, all, all, fields, min_group_size)
  }

  Rows { released, sources, withheld }
}

// Returns the size of each record's group.
fn group_sizes(records: [List<Text>], fields: [Field]) -> List<Int> {
  claim result.size == records.size
  claim every at, record in records { result[at] == group_size(record, records, fields) }

  descriptions = records.map(record => description(record, fields))
  var counts = Map<List<Str>, Int>()
  for at, each in descriptions {
    invariant every key: List<Str> {
      (counts.get(key) else 0) == descriptions[..at].count(other => other == key)
    }

    counts.increment(each)
  }

  prove every at, record in records {
    descriptions.count(other => other == descriptions[at]) == group_size(record, records, fields)
  } by {
    count_alike(record, descriptions[at], records, descriptions, fields)
  }

  descriptions.map(each => counts[each])
}

fn description(record: [Text], fields: [Field]) -> List<Str> {
  claim describes(result, record, fields)

  fields.map(field => record[field.column][..])
}

spec fn describes(values: [Str], record: [Text], fields: [Field]) -> Bool {
  values.size == fields.size and every at, field in fields {
    field.column < record.size and values[at] == record[field.column]
  }
}

pub spec fn is_too_rare(
  at: Size,
  records: [List<Text>],
  fields: [Field],
  min_group_size: Int,
) -> Bool {
  at < records.size and group_size(records[at], records, fields) < min_group_size
}

// Withholding small groups takes nobody out of a large one.
proof fn groups_stay_whole(
  record: [Text],
  some_of: [List<Text>],
  all: [List<Text>],
  fields: [Field],
  min_group_size: Int,
) {
  require group_size(record, all, fields) >= min_group_size
  claim group_size(
    record,
    some_of.filter(each => group_size(each, all, fields) >= min_group_size),
    fields,
  ) == group_size(record, some_of, fields)

  prove every other in some_of {
    if look_alike(record, other, fields) {
      group_size(other, all, fields) == group_size(record, all, fields)
    }
  }
}

// Counting equal descriptions is counting the records that look alike.
proof fn count_alike(
  record: [Text],
  values: [Str],
  records: [List<Text>],
  descriptions: [List<Str>],
  fields: [Field],
) {
  require describes(values, record, fields), descriptions.size == records.size
  require every at, other in records { describes(descriptions[at], other, fields) }
  claim descriptions.count(other => other == values) == group_size(record, records, fields)

  if records.size > 0 {
    last = records.size - 1
    count_alike(record, values, records[..last], descriptions[..last], fields)
  }
}

// A coarsened record's group is made of the records whose ladders meet its source's.
pub proof fn count_meeting(
  source: [Text],
  record: [Text],
  sources: [List<Text>],
  records: [List<Text>],
  fields: [Field],
  levels: [Size],
) {
  require is_coarsened(source, record, fields, levels), sources.size == records.size
  require every at, other in sources { is_coarsened(other, records[at], fields, levels) }
  claim sources.count(other => ladders_meet(source, other, fields, levels))
    == group_size(record, records, fields)

  // Each record is compared by itself first, which keeps the search short for an importer too.
  prove every at, other in sources {
    ladders_meet(source, other, fields, levels) == look_alike(record, records[at], fields)
  }

  // The two lists pass their tests at the same positions, so their counts are equal.
  count_in_step(
    sources,
    other => ladders_meet(source, other, fields, levels),
    records,
    other => look_alike(record, other, fields),
  )
}
