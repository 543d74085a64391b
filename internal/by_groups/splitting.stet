// What one group shows, and how it's split into groups that show more.
//
// A group is a list of positions in the table.
//
// No choice here may depend on the order of the records or on how their values were numbered, or
// the release would give that order away. So it decides by sizes, losses, fields and text alone.

import ../column { Column, max_value_loss }
import ../field { Field }
import ../proofs/table { Table }
import ./proofs/refining { agree, is_shown, memberships, share_out }

// A table, with a column of numbers for each field, and the size below which a group is too small.
pub data Splitter { records: [List<Text>], fields: [Field], columns: [Column], min_size: Int }

pub spec fn Splitter.table(self) -> Table {
  Table { columns: @columns, record_count: @records.size, min_size: @min_size }
}

// The finest tier at which all the members agree. They must agree at the coarsest.
pub fn shown_tier(members: [Size], column: Column) -> Size {
  claim is_shown(members, column, result)

  var tier: Size = 0
  for at, member in members {
    invariant tier < column.tiers.size and agree(members[..at], column, tier)
    invariant every finer in 0..tier { not agree(members, column, finer) }

    while column.label(member, tier) != column.label(members[0], tier) { tier += 1 }

    // The members that agreed at a finer tier still do.
    prove every done in members[..at] {
      column.label_of(done, tier) == column.label_of(members[0], tier)
    }
  }

  tier
}

// The groups that one field makes, and how much less they lose in that field.
pub data Split { groups: List<List<Size>>, saved: Int }

// Splits a group by whichever of these fields saves the most, or returns none if none can split it.
// Each field that's tried in vain is added to `failed`.
pub fn Splitter.best_split(
  self,
  members: [Size],
  fields: [Size],
  edit failed: List<Size>,
) -> Split? {
  claim if result is some(split) { share_out(split.groups, members, @min_size) }

  // A split leaves at least two groups that are large enough.
  if members.size / 2 < @min_size { return none }

  var best: Split? = none
  for field in fields {
    split = @split_by(members, field) else {
      failed.push(field)
      continue
    }

    // No field can save more than everything, and a tie goes to the earlier one.
    if split.saved == members.size * max_value_loss { return split }
    if best is some(earlier) and earlier.saved >= split.saved { continue }
    best = split
  }

  best
}

// Splits a group at the first tier below the one it shows that leaves more than one group.
fn Splitter.split_by(self, members: [Size], field: Size) -> Split? {
  claim if result is some(split) { share_out(split.groups, members, @min_size) }

  column = @columns[field]
  shown = shown_tier(members, column)
  for tier in reverse 0..shown {
    groups = @divide(members, field, tier)
    if groups.size > 1 {
      loss_after = groups.sum(group => group_loss(group, column, shown_tier(group, column)))
      return Split { groups, saved: group_loss(members, column, shown) - loss_after }
    }
  }

  none
}

// The members agree at the tier that they show, so each loses the same.
fn group_loss(members: [Size], column: Column, shown: Size) -> Int {
  members.size * column.loss(members[..1], shown)
}

// Makes a group of each large part, and one of all the small parts, which the smallest large part
// joins if they need it.
fn Splitter.divide(self, members: [Size], field: Size, tier: Size) -> List<List<Size>> {
  claim share_out(result, members, @min_size)

  parts = parts_of(members, @columns[field], tier)
  spec all = parts
  var groups = List<List<Size>>(), rest = List<Size>()
  for at, (_, part) in take parts {
    invariant every group in groups { group.size >= @min_size }
    invariant every record: Size {
      memberships(record, groups) + rest.count_of(record)
        == all[..at].sum(each => each.1.count_of(record))
    }

    if part.size >= @min_size { groups.push(part) } else { rest.extend(part) }
  }

  if rest.is_empty() { return groups }
  if rest.size < @min_size {
    smallest = groups.find_min_by(group => (group.size, @part_name(group[0], field, tier)))
      else panic("the whole group was large enough")
    rest.append(groups.remove(smallest))
  }

  groups.push(rest)
  groups
}

// Each label that the members have at this tier, and who has it.
fn parts_of(members: [Size], column: Column, tier: Size) -> List<(u32, List<Size>)> {
  claim every record: Size {
    result.sum(each => each.1.count_of(record)) == members.count_of(record)
  }

  parts = members.group_by(member => column.label(member, tier))
  prove every record: Size {
    parts.entry_list().sum(entry => entry.value.count_of(record)) == members.count_of(record)
  } by {
    // A count can be added up part by part.
    sum_by_groups(
      members,
      member => column.label(member, tier),
      parts,
      member => Int(member == record),
    )
  }

  parts.into_list()
}

// The value by which a record was put in its part. A tier also stands for the levels just
// above it that merge nothing more, and a split gets to the coarsest of them first. They make the
// same parts, but their values may be in another order.
fn Splitter.part_name(self, record: Size, field: Size, tier: Size) -> Str {
  listed = @fields[field]
  ladder =
    listed.hierarchy.ladder(@records[record][listed.column]) else panic("the values were checked")
  ladder[@columns[field].level_of(tier + 1) - 1]
}
