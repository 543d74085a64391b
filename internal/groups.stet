// The records that could be released at some combination of levels, arranged by group.
//
// Making a field finer can only split groups, so the search gets each combination's groups from the
// last one's, in a pass over a single column.

import ./column { Column }

// `records` has the members of one group after another, and `ends` has where each group ends.
// Outliers are left out, since no finer level can bring one back.
pub type Groups { pub readonly records: List<Size>, ends: List<Size>, min_size: Int }

// What a split would do: who becomes an outlier, and what the others lose in that column.
pub data Preview { outliers: List<Size>, loss: Int }

// Starts with the whole table as one group.
pub fn Groups.new(record_count: Size, min_size: Int) -> Groups {
  if record_count < min_size { return Groups { records: [], ends: [], min_size } }
  Groups { records: List.filled_by(record_count, at => Size(at)), ends: [record_count], min_size }
}

// Splits each group by the column's labels at this level, and drops the parts that are too small.
pub fn Groups.split(self, column: Column, level: Size) -> Groups {
  var records = List<Size>(), ends = List<Size>(), tally = Tally.new(column, level)
  var next_slot = List.filled(tally.counts.size, 0)
  records.reserve(@records.size)
  for group in 0..@ends.size {
    members = @members(group)
    tally.count(members, column, level)
    for label in tally.seen {
      if tally.counts[label] < @min_size { continue }
      next_slot[label] = records.size
      records.grow_by(tally.counts[label], 0)
      ends.push(records.size)
    }

    for at, label in tally.labels {
      if tally.counts[label] < @min_size { continue }
      records[next_slot[label]] = members[at]
      next_slot[label] += 1
    }
  }

  Groups { records, ends, min_size: @min_size }
}

// Says what `split` would do, without moving any record. Returns none as soon as it has found too
// many outliers.
pub fn Groups.preview(self, column: Column, level: Size, max_outliers: Int) -> Preview? {
  var outliers = List<Size>(), loss = 0, tally = Tally.new(column, level)
  losses = column.levels[level].losses
  for group in 0..@ends.size {
    members = @members(group)
    tally.count(members, column, level)
    var has_outliers = false
    for label in tally.seen {
      count = tally.counts[label]
      if count < @min_size { has_outliers = true } else { loss += count * losses[label] }
    }

    if not has_outliers { continue }
    for at, label in tally.labels {
      if tally.counts[label] < @min_size { outliers.push(members[at]) }
    }

    if outliers.size > max_outliers { return none }
  }

  Preview { outliers, loss }
}

fn Groups.members(self, group: Size) -> [Size] {
  start = if group == 0 { 0 } else { @ends[group - 1] }
  @records[start..@ends[group]]
}

// The labels of one group: each member's, the distinct ones, and how often each label occurs.
type Tally { labels: List<u32>, seen: List<u32>, counts: List<Int> }

fn Tally.new(column: Column, level: Size) -> Tally {
  Tally { labels: [], seen: [], counts: List.filled(column.levels[level].losses.size, 0) }
}

// Clears only the counts that the last group used, so that a small group takes little time.
fn Tally.count(edit self, members: [Size], column: Column, level: Size) {
  for label in @seen { @counts[label] = 0 }
  @seen.clear()
  @labels.clear()
  for record in members { @labels.push(column.label(record, level)) }
  for label in @labels {
    if @counts[label] == 0 { @seen.push(label) }
    @counts[label] += 1
  }
}
