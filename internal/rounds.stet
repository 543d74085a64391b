// Chooses levels for each record, by splitting groups in rounds from each of two starts.

import ./column { Column, whole_loss }
import ./groups { Groups }
import ./splitting { Splitter, shown_level }

// For each record in the table, `levels` has a position in each column's levels, or none if the
// record is withheld. It's finished if no group could be split further.
pub data Grouping { levels: List<List<Size>?>, loss: Int, is_finished: Bool }

// Starts from the coarsest levels and from the ordinary release's, and keeps what loses less.
pub fn from_both_starts(splitter: Splitter, ordinary: [Size], max_rounds: Int) -> Grouping {
  coarsest = splitter.columns.map(column => Size(column.levels.size - 1))
  first = from_start(splitter, coarsest, max_rounds)
  second = from_start(splitter, ordinary, max_rounds)
  is_finished = first.is_finished and second.is_finished
  better = if second.loss < first.loss { take second } else { take first }
  Grouping { ..better, is_finished }
}

// Withholds the groups that are too small at the starting levels, and splits the others.
fn from_start(splitter: Splitter, start: [Size], max_rounds: Int) -> Grouping {
  (groups, is_finished) = run_rounds(splitter, groups_at(splitter, start), max_rounds)
  levels = levels_by_record(splitter, groups)
  loss = total_loss(splitter.columns, levels)
  Grouping { levels, loss, is_finished }
}

fn groups_at(splitter: Splitter, levels: [Size]) -> List<List<Size>> {
  var groups = Groups.new(splitter.records.size, splitter.min_size)
  for field, column in splitter.columns { groups = groups.split(column, levels[field]) }
  groups.lists()
}

// Returns the groups after the last round, and whether none of them can be split.
fn run_rounds(
  splitter: Splitter,
  take groups: List<List<Size>>,
  max_rounds: Int,
) -> (List<List<Size>>, Bool) {
  // A group that one round can't split is set aside, since no later round could.
  var settled = List<List<Size>>()
  for _ in 0..max_rounds {
    if groups.is_empty() { break }
    groups = run_round(splitter, groups, edit settled)
  }

  is_finished = groups.all(group => splitter.best_split(group) is none)
  settled.append(groups)
  (settled, is_finished)
}

// Returns the new groups, and adds those that can't be split to `settled`.
fn run_round(
  splitter: Splitter,
  groups: [List<Size>],
  edit settled: List<List<Size>>,
) -> List<List<Size>> {
  var next = List<List<Size>>()
  for group in groups {
    if splitter.best_split(group) is some(split) { next.append(split) } else { settled.push(group) }
  }

  next
}

fn levels_by_record(splitter: Splitter, groups: [List<Size>]) -> List<List<Size>?> {
  var levels: List<List<Size>?> = List.filled(splitter.records.size, none)
  for group in groups {
    shown = splitter.columns.map(column => shown_level(group, column))
    for member in group { levels[member] = shown }
  }

  levels
}

fn total_loss(columns: [Column], levels: [List<Size>?]) -> Int {
  var loss = 0
  for field, column in columns {
    for record, shown in levels {
      loss += if shown is some(each) { column.loss([record], each[field]) } else { whole_loss }
    }
  }

  loss
}
