// What stays true of groups as they're split, in terms of the columns' numbers.

import ../../column { Column, max_value_loss }
import ../../ordinary/groups { Groups }
import ../../proofs/lists { positions }
import ../../proofs/table { Table, is_as_fine }

// How often a record is in the groups.
pub spec fn memberships(record: Size, groups: [List<Size>]) -> Int {
  groups.sum(group => group.count_of(record))
}

// Between them the groups have just these members, and each group is large enough.
pub spec fn share_out(groups: [List<Size>], members: [Size], min_size: Int) -> Bool {
  (every record: Size { memberships(record, groups) == members.count_of(record) })
    and every group in groups { group.size >= min_size }
}

pub spec fn agree(members: [Size], column: Column, tier: Int) -> Bool {
  every member in members {
    column.label_of(member, tier) == column.label_of(members[0], tier)
  }
}

pub spec fn is_shown(members: [Size], column: Column, tier: Int) -> Bool {
  agree(members, column, tier) and every finer in 0..tier { not agree(members, column, finer) }
}

// The groups hold just the records that the starting tiers keep, once each. Each is large enough,
// and is inside one of the starting groups.
pub spec fn are_groups_from(start: [Size], groups: [List<Size>], table: Table) -> Bool {
  (every record: Size {
    memberships(record, groups) == Int(record < table.record_count and table.keeps(start, record))
  }) and every group in groups { is_group_from(start, group, table) }
}

pub spec fn is_group_from(start: [Size], group: [Size], table: Table) -> Bool {
  opaque

  group.size >= table.min_size and every a in group {
    every b in group { table.are_alike(start, a, b) }
  }
}

pub proof fn split_stays_inside(start: [Size], group: [Size], split: [List<Size>], table: Table) {
  require is_group_from(start, group, table), share_out(split, group, table.min_size)
  claim every part in split { is_group_from(start, part, table) }
}

pub proof fn starting_groups(start: [Size], groups: Groups, lists: [List<Size>], table: Table) {
  require table.has_groups(start, groups), groups.are_listed_in(lists)
  claim are_groups_from(start, lists, table)

  // Each list is its members' peers, so they're all alike.
  prove every group in lists { is_group_from(start, group, table) }
}

// Each member has the tiers that its group shows.
pub spec fn has_shown_tiers(group: [Size], tiers: [List<Size>?], columns: [Column]) -> Bool {
  every member in group {
    member < tiers.size and tiers[member] is some(shown) and are_shown(group, columns, shown)
  }
}

pub spec fn are_shown(group: [Size], columns: [Column], shown: [Size]) -> Bool {
  opaque

  shown.size == columns.size
    and every field, column in columns { is_shown(group, column, shown[field]) }
}

// Each record that's released has the same tiers and labels as enough others.
pub spec fn hides_everyone(tiers: [List<Size>?], table: Table) -> Bool {
  tiers.size == table.record_count and every record, each in tiers {
    if each is some(shown) {
      table.has_tiers(shown) and lookalikes(record, shown, tiers, table).size >= table.min_size
    }
  }
}

pub spec fn lookalikes(
  record: Int,
  shown: [Size],
  tiers: [List<Size>?],
  table: Table,
) -> List<Size> {
  opaque

  positions(table.record_count).filter(other => is_lookalike(record, other, shown, tiers, table))
}

pub spec fn is_lookalike(
  record: Int,
  other: Size,
  shown: [Size],
  tiers: [List<Size>?],
  table: Table,
) -> Bool {
  other < tiers.size
    and tiers[other] is some(same)
    and same == shown
    and table.are_alike(shown, record, other)
}

// Just the outliers at the starting tiers are withheld, and no other record is coarser than there.
pub spec fn refines(start: [Size], tiers: [List<Size>?], table: Table) -> Bool {
  tiers.size == table.record_count and every record, each in tiers {
    if each is some(shown) {
      table.keeps(start, record) and is_as_fine(shown, start)
    } else {
      not table.keeps(start, record)
    }
  }
}

pub proof fn shown_tiers_are_sound(
  start: [Size],
  groups: [List<Size>],
  tiers: [List<Size>?],
  table: Table,
) {
  require table.has_tiers(start),
    are_groups_from(start, groups, table),
    tiers.size == table.record_count
  require every group in groups { has_shown_tiers(group, tiers, table.columns) }
  require every record in positions(table.record_count) {
    (tiers[record] is none) == (memberships(record, groups) == 0)
  }

  claim hides_everyone(tiers, table) and refines(start, tiers, table)

  prove every record, each in tiers {
    if each is some(shown) {
      is_as_fine(shown, start) and lookalikes(record, shown, tiers, table).size >= table.min_size
    }
  } by {
    if each is some(shown) and groups.first_where(group => group.has(Size(record))) is some(group) {
      group_hides_member(start, group, Size(record), shown, tiers, table)
    }
  }
}

proof fn group_hides_member(
  start: [Size],
  group: [Size],
  record: Size,
  shown: [Size],
  tiers: [List<Size>?],
  table: Table,
) {
  require table.has_tiers(start), is_group_from(start, group, table), group.has(record)
  require every member: Size { group.count_of(member) <= 1 }
  require tiers.size == table.record_count
  require has_shown_tiers(group, tiers, table.columns), are_shown(group, table.columns, shown)
  claim is_as_fine(shown, start) and lookalikes(record, shown, tiers, table).size >= table.min_size

  prove every field, column in table.columns { agree(group, column, start[field]) }
  prove every member in group { is_lookalike(record, member, shown, tiers, table) }

  prove every member in group { positions(table.record_count)[member] == member }

  pigeonhole(group, member => member, lookalikes(record, shown, tiers, table))
}

// What the table loses if each record has tiers of its own, or none if it's withheld.
pub spec fn loss_by_groups(tiers: [List<Size>?], table: Table) -> Int {
  opaque

  claim result >= 0

  range_list(0, table.columns.size).sum(field => field_loss_by_groups(field, tiers, table))
}

pub spec fn field_loss_by_groups(field: Int, tiers: [List<Size>?], table: Table) -> Int {
  opaque

  claim result >= 0

  positions(table.record_count).sum(record => value_loss_by_groups(record, field, tiers, table))
}

pub spec fn value_loss_by_groups(
  record: Int,
  field: Int,
  tiers: [List<Size>?],
  table: Table,
) -> Int {
  if 0 <= record < tiers.size and tiers[record] is some(shown) {
    table.value_loss(shown, field, record)
  } else {
    max_value_loss
  }
}

pub proof fn refining_loses_no_more(start: [Size], tiers: [List<Size>?], table: Table) {
  require table.has_tiers(start), refines(start, tiers, table)
  claim loss_by_groups(tiers, table) <= table.loss(start)

  prove every field, column in table.columns {
    field_loss_by_groups(field, tiers, table) <= table.field_loss(start, field)
  } by {
    prove every record in positions(table.record_count) {
      value_loss_by_groups(record, field, tiers, table)
        <= if table.keeps(start, record) {
          table.value_loss(start, field, record)
        } else {
          max_value_loss
        }
    } by {
      if tiers[record] is some(shown) {
        column.finer_loses_no_more(record, shown[field], start[field])
      }
    }
  }
}
