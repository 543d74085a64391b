// What stays true of groups as they're split, in terms of the columns' numbers.

import ../column { Column, whole_loss }
import ../groups { Groups }
import ./lists { once_is_distinct, positions }
import ./table { Table, is_as_fine }

// How often a record is in the groups.
pub spec fn memberships(record: Size, groups: [List<Size>]) -> Int {
  groups.sum(group => group.count_of(record))
}

// Between them the groups have just these members, and each group is large enough.
pub spec fn share_out(groups: [List<Size>], members: [Size], min_size: Int) -> Bool {
  (every record: Size { memberships(record, groups) == members.count_of(record) })
    and every group in groups { group.size >= min_size }
}

pub spec fn agree(members: [Size], column: Column, level: Int) -> Bool {
  every member in members {
    column.label_of(member, level) == column.label_of(members[0], level)
  }
}

pub spec fn is_shown(members: [Size], column: Column, level: Int) -> Bool {
  agree(members, column, level) and every finer in 0..level { not agree(members, column, finer) }
}

// The groups hold just the records that the starting levels keep, once each. Each is large enough,
// and is inside one of the starting groups.
pub spec fn are_groups_from(start: [Size], groups: [List<Size>], whole: Table) -> Bool {
  (every record: Size {
    memberships(record, groups) == Int(record < whole.record_count and whole.keeps(start, record))
  }) and every group in groups { is_group_from(start, group, whole) }
}

pub spec fn is_group_from(start: [Size], group: [Size], whole: Table) -> Bool {
  opaque

  group.size >= whole.min_size and every a in group {
    every b in group { whole.are_alike(start, a, b) }
  }
}

pub proof fn split_stays_inside(start: [Size], group: [Size], split: [List<Size>], whole: Table) {
  require is_group_from(start, group, whole), share_out(split, group, whole.min_size)
  claim every part in split { is_group_from(start, part, whole) }

  prove every part in split {
    every member in part { group.has(member) }
  }
}

pub proof fn starting_groups(start: [Size], groups: Groups, lists: [List<Size>], whole: Table) {
  require whole.has_groups(start, groups), groups.are_listed_in(lists)
  claim are_groups_from(start, lists, whole)

  // Each list is its members' peers, so they're all alike.
  prove every group in lists { is_group_from(start, group, whole) }
}

// Each member has the levels that its group shows.
pub spec fn has_shown_levels(group: [Size], levels: [List<Size>?], columns: [Column]) -> Bool {
  every member in group {
    member < levels.size and levels[member] is some(shown) and are_shown(group, columns, shown)
  }
}

pub spec fn are_shown(group: [Size], columns: [Column], shown: [Size]) -> Bool {
  opaque

  shown.size == columns.size
    and every field, column in columns { is_shown(group, column, shown[field]) }
}

// Each record that's released has the same levels and labels as enough others.
pub spec fn hides_everyone(levels: [List<Size>?], whole: Table) -> Bool {
  levels.size == whole.record_count and every record, each in levels {
    if each is some(shown) {
      whole.has_levels(shown) and lookalikes(record, shown, levels, whole).size >= whole.min_size
    }
  }
}

pub spec fn lookalikes(
  record: Int,
  shown: [Size],
  levels: [List<Size>?],
  whole: Table,
) -> List<Size> {
  opaque

  positions(whole.record_count).filter(other => is_lookalike(record, other, shown, levels, whole))
}

pub spec fn is_lookalike(
  record: Int,
  other: Size,
  shown: [Size],
  levels: [List<Size>?],
  whole: Table,
) -> Bool {
  other < levels.size
    and levels[other] is some(same)
    and same == shown
    and whole.are_alike(shown, record, other)
}

// Just the outliers at the starting levels are withheld, and no other record is coarser than there.
pub spec fn refines(start: [Size], levels: [List<Size>?], whole: Table) -> Bool {
  levels.size == whole.record_count and every record, each in levels {
    if each is some(shown) {
      whole.keeps(start, record) and is_as_fine(shown, start)
    } else {
      not whole.keeps(start, record)
    }
  }
}

pub proof fn shown_levels_are_sound(
  start: [Size],
  groups: [List<Size>],
  levels: [List<Size>?],
  whole: Table,
) {
  require whole.has_levels(start),
    are_groups_from(start, groups, whole),
    levels.size == whole.record_count
  require every group in groups { has_shown_levels(group, levels, whole.columns) }
  require every record in positions(whole.record_count) {
    (levels[record] is none) == (memberships(record, groups) == 0)
  }

  claim hides_everyone(levels, whole) and refines(start, levels, whole)

  prove every record, each in levels {
    if each is some(shown) {
      is_as_fine(shown, start) and lookalikes(record, shown, levels, whole).size >= whole.min_size
    }
  } by {
    if each is some(shown) and groups.first_where(group => group.has(Size(record))) is some(group) {
      group_hides_member(start, group, Size(record), shown, levels, whole)
    }
  }
}

proof fn group_hides_member(
  start: [Size],
  group: [Size],
  record: Size,
  shown: [Size],
  levels: [List<Size>?],
  whole: Table,
) {
  require whole.has_levels(start), is_group_from(start, group, whole), group.has(record)
  require every member: Size { group.count_of(member) <= 1 }
  require levels.size == whole.record_count
  require has_shown_levels(group, levels, whole.columns), are_shown(group, whole.columns, shown)
  claim is_as_fine(shown, start) and lookalikes(record, shown, levels, whole).size >= whole.min_size

  prove every field, column in whole.columns { agree(group, column, start[field]) }
  prove every member in group { is_lookalike(record, member, shown, levels, whole) }

  prove every member in group { positions(whole.record_count)[member] == member }

  once_is_distinct(group)
  pigeonhole(group, member => member, lookalikes(record, shown, levels, whole))
}

// What the table loses if each record has levels of its own, or none if it's withheld.
pub spec fn mixed_loss(levels: [List<Size>?], whole: Table) -> Int {
  opaque

  claim result >= 0

  range_list(0, whole.columns.size).sum(field => mixed_field_loss(field, levels, whole))
}

pub spec fn mixed_field_loss(field: Int, levels: [List<Size>?], whole: Table) -> Int {
  opaque

  claim result >= 0

  positions(whole.record_count).sum(record => mixed_value_loss(record, field, levels, whole))
}

pub spec fn mixed_value_loss(record: Int, field: Int, levels: [List<Size>?], whole: Table) -> Int {
  if 0 <= record < levels.size and levels[record] is some(shown) {
    whole.value_loss(shown, field, record)
  } else {
    whole_loss
  }
}

pub proof fn refining_loses_no_more(start: [Size], levels: [List<Size>?], whole: Table) {
  require whole.has_levels(start), refines(start, levels, whole)
  claim mixed_loss(levels, whole) <= whole.loss(start)

  prove every field, column in whole.columns {
    mixed_field_loss(field, levels, whole) <= whole.field_loss(start, field)
  } by {
    prove every record in positions(whole.record_count) {
      mixed_value_loss(record, field, levels, whole)
        <= if whole.keeps(start, record) {
          whole.value_loss(start, field, record)
        } else {
          whole_loss
        }
    } by {
      if levels[record] is some(shown) {
        column.finer_loses_no_more(record, shown[field], start[field])
      }
    }
  }
}
