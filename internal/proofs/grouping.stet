// What stays true of groups as they're split, in terms of the columns' numbers.

import ../column { Column }

// How often a record is in the groups.
pub spec fn memberships(record: Size, groups: [List<Size>]) -> Int {
  groups.sum(group => group.count_of(record))
}

// Between them the groups have just these members, and each group is large enough.
pub spec fn share_out(groups: [List<Size>], members: [Size], min_size: Int) -> Bool {
  (every record: Size { memberships(record, groups) == members.count_of(record) })
    and every group in groups { group.size >= min_size }
}

pub spec fn agree(members: [Size], column: Column, level: Int) -> Bool {
  every member in members {
    column.label_of(member, level) == column.label_of(members[0], level)
  }
}

pub spec fn is_shown(members: [Size], column: Column, level: Int) -> Bool {
  agree(members, column, level) and every finer in 0..level { not agree(members, column, finer) }
}
