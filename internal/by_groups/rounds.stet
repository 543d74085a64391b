// Chooses tiers for each record, by splitting groups in rounds from each of two starts.

import ../column { max_value_loss }
import ../ordinary/groups { Groups }
import ../proofs/lists { positions }
import ./pending { Pending, add_pending, every_field, members_of }
import ./proofs/refining {
  are_groups_from, field_loss_by_groups, has_shown_tiers, hides_everyone, loss_by_groups,
  memberships, refines, value_loss_by_groups,
}
import ./splitting { Splitter, shown_tier }

// Where the rounds ended. For each record in the table, `tiers` has a tier for each column, or none
// if the record is withheld. It's finished if no group could be split further.
pub data Ending { tiers: List<List<Size>?>, loss: Int, is_finished: Bool }

// Starts from the coarsest tiers and from the ordinary release's, and keeps what loses less.
pub fn from_both_starts(splitter: Splitter, ordinary: [Size], max_rounds: Int) -> Ending {
  spec table = splitter.table()

  proved require table.has_tiers(ordinary)
  claim hides_everyone(result.tiers, table)
  claim result.loss == loss_by_groups(result.tiers, table) and result.loss <= table.loss(ordinary)
  claim every record, shown in result.tiers {
    if shown is none { not table.keeps(ordinary, record) }
  }

  coarsest = splitter.columns.map(column => Size(column.tiers.size - 1))
  proof table.finer_withholds_more(ordinary, coarsest)
  first = from_start(splitter, coarsest, max_rounds)
  second = from_start(splitter, ordinary, max_rounds)
  proof refining.refining_loses_no_more(ordinary, second.tiers, table)
  is_finished = first.is_finished and second.is_finished
  better = if second.loss < first.loss { take second } else { take first }
  Ending { ..better, is_finished }
}

// Withholds the groups that are too small at the starting tiers, and splits the others.
fn from_start(splitter: Splitter, start: [Size], max_rounds: Int) -> Ending {
  spec table = splitter.table()

  proved require table.has_tiers(start)
  claim hides_everyone(result.tiers, table) and refines(start, result.tiers, table)
  claim result.loss == loss_by_groups(result.tiers, table)

  (groups, is_finished) = run_rounds(splitter, start, max_rounds)
  tiers = tiers_by_record(splitter, groups)
  proof refining.shown_tiers_are_sound(start, groups, tiers, table)
  loss = total_loss(splitter, tiers)
  Ending { tiers, loss, is_finished }
}

fn groups_at(splitter: Splitter, tiers: [Size]) -> List<List<Size>> {
  spec table = splitter.table()

  proved require table.has_tiers(tiers)
  claim are_groups_from(tiers, result, table)

  var groups = Groups.new(splitter.records.size, splitter.min_size)
  for field, column in splitter.columns {
    invariant table.has_groups(tiers[..field], groups)

    proof table.step_splits(tiers[..field], tiers[..field + 1], field, groups)
    groups = groups.split(column, tiers[field])
  }

  lists = groups.lists()
  proof refining.starting_groups(tiers, groups, lists, table)
  lists
}

// Returns the groups after the last round, and whether none of them can be split.
fn run_rounds(splitter: Splitter, start: [Size], max_rounds: Int) -> (List<List<Size>>, Bool) {
  proved require splitter.table().has_tiers(start)
  claim are_groups_from(start, result.0, splitter.table())

  var groups = List<Pending>()
  add_pending(edit groups, groups_at(splitter, start), every_field(splitter.columns.size))

  // A group that one round can't split is set aside, since no later round could.
  var settled = List<List<Size>>()
  for _ in 0..max_rounds {
    // This is why the budget may run out after any round.
    invariant are_groups_from(start, settled + members_of(groups), splitter.table())

    if groups.is_empty() { break }
    groups = run_round(splitter, groups, edit settled, proof_only(start))
  }

  is_finished = not groups.any(group => can_split(splitter, group))
  for group in take groups { settled.push(group.members) }
  (settled, is_finished)
}

fn can_split(splitter: Splitter, group: Pending) -> Bool {
  var failed = List<Size>()
  splitter.best_split(group.members, group.fields_to_try, edit failed) is not none
}

// Returns the new groups, and adds those that can't be split to `settled`.
fn run_round(
  splitter: Splitter,
  take groups: List<Pending>,
  edit settled: List<List<Size>>,
  start: ProofOnly<List<Size>>,
) -> List<Pending> {
  spec table = splitter.table()

  proved require are_groups_from(start, settled + members_of(groups), table)
  claim are_groups_from(start, settled + members_of(result), table)

  var next = List<Pending>()
  for at, group in take groups {
    invariant every record: Size {
      memberships(record, settled) + memberships(record, members_of(next))
        == memberships(record, old settled) + memberships(record, members_of((old groups)[..at]))
    }

    var failed = List<Size>()
    if splitter.best_split(group.members, group.fields_to_try, edit failed) is some(split) {
      proof refining.split_stays_inside(start, group.members, split.groups, table)
      add_pending(edit next, take split.groups, group.fields_left(failed))
    } else {
      settled.push(group.members)
    }
  }

  next
}

fn tiers_by_record(splitter: Splitter, groups: [List<Size>]) -> List<List<Size>?> {
  proved require every record: Size { memberships(record, groups) <= 1 }
  claim result.size == splitter.records.size
  claim every group in groups { has_shown_tiers(group, result, splitter.columns) }
  claim every record in positions(result.size) {
    (result[record] is none) == (memberships(record, groups) == 0)
  }

  var tiers: List<List<Size>?> = List.filled(splitter.records.size, none)
  for at, group in groups {
    invariant every done in groups[..at] { has_shown_tiers(done, tiers, splitter.columns) }

    // No record is in two groups, so no tiers are overwritten.
    prove every done in groups[..at] {
      every member in done { not group.has(member) }
    }

    spec before = tiers
    shown = splitter.columns.map(column => shown_tier(group, column))
    for i, member in group {
      invariant every record in positions(tiers.size) {
        tiers[record] == if group[..i].has(record) { some(shown) } else { before[record] }
      }

      tiers[member] = shown
    }
  }

  tiers
}

fn total_loss(splitter: Splitter, tiers: [List<Size>?]) -> Int {
  spec table = splitter.table()

  proved require tiers.size == table.record_count
  claim result == loss_by_groups(tiers, table)

  var loss = 0
  for field, column in splitter.columns {
    invariant loss == range_list(0, field).sum(done => field_loss_by_groups(done, tiers, table))

    spec before = loss
    for record, shown in tiers {
      invariant loss
        == before + positions(record).sum(done => value_loss_by_groups(done, field, tiers, table))

      loss += if shown is some(each) { column.loss([record], each[field]) } else { max_value_loss }
    }
  }

  loss
}
