// A model of the release by groups, which works on text, straight from the ladders. It follows
// README.md, and calls the package only for the ordinary release.

import coarsen { GroupRelease }
import ./model { Problem, Row, row_is_before, value_is_before }
import ./problems { release_of }

type Group = List<Size>

// `names[field][level]` has each record's value, and `losses[field][level]` what each value loses.
pub data Model {
  problem: Problem,
  names: List<List<List<Text>>>,
  losses: List<List<Map<Text, Int>>>,
}

data Ending { groups: List<Group>, withheld: List<Size>, loss: Int, is_finished: Bool }

pub fn Model.new(problem: Problem) -> Model {
  var model = Model { problem, names: [], losses: [] }
  for field, column in problem.columns {
    level_count = problem.ladders[field][0].size
    model.losses.push(List.filled_by(level_count, level => problem.losses(field, level)))
    model.names.push(List.filled_by(level_count, level => {
      problem.records.map(record => problem.name_at(field, record[column], level))
    }))
  }

  model
}

fn Model.shows(self, group: Group, field: Int) -> Size {
  @names[field].find_where(names => group.all(at => names[at] == names[group[0]]))
    else panic("a group agrees at the coarsest level")
}

fn Model.loss(self, group: Group, field: Int) -> Int {
  level = @shows(group, field)
  group.sum(at => @losses[field][level][@names[field][level][at]])
}

fn Model.split(self, group: Group, field: Int) -> List<Group>? {
  minimum = @problem.min_group_size
  for level in reverse 0..@shows(group, field) {
    names = @names[field][level]
    var values = Set.of(group.map(at => names[at])).keys()
    values.sort_with((a, b) => value_is_before(a, b))
    parts = values.map(value => group.filter(at => names[at] == value))

    // The sort is stable, so parts of one size stay in the order of their values.
    var groups = parts.filter(part => part.size >= minimum).sorted_by(part => part.size)
    var small = parts.filter(part => part.size < minimum).flat_map(part => part)
    if 0 < small.size < minimum { small += groups.remove(0) }
    if small.size > 0 { groups.push(small) }
    if groups.size > 1 { return groups }
  }

  none
}

fn Model.after_round(self, group: Group) -> List<Group> {
  var options = List<(Int, Int, List<Group>)>()
  for field in 0..@names.size {
    groups = @split(group, field) else continue
    saved = @loss(group, field) - groups.sum(each => @loss(each, field))
    options.push((-saved, field, groups))
  }

  if options.sorted().first() is some(best) { best.2 } else { [group] }
}

fn Model.run(self, start: [Size], budget: Int) -> Ending {
  all = List
    .filled_by(@problem.records.size, at => Size(at))
    .group_by(at => List.filled_by(start.size, field => @names[field][start[field]][at]))
    .values()
  withheld = all.filter(each => each.size < @problem.min_group_size).flat_map(each => each).sorted()
  var groups = all.filter(each => each.size >= @problem.min_group_size)
  for _ in 0..budget {
    next = groups.flat_map(group => @after_round(group))
    if next == groups { break }
    groups = next
  }

  var loss = withheld.size * start.size * 1_000_000
  for field in 0..start.size { loss += groups.sum(group => @loss(group, field)) }
  Ending { groups, withheld, loss, is_finished: groups.all(group => @after_round(group).size == 1) }
}

pub fn Model.release(self, budget: Int) -> GroupRelease {
  ordinary = release_of(@problem, budget)
  first = @run(@names.map(levels => Size(levels.size - 1)), budget)
  second = @run(ordinary.levels, budget)
  best = if first.loss <= second.loss { first } else { second }

  var rows = List<Row>(), levels = Map<Size, List<Size>>()
  for group in best.groups {
    shown = List.filled_by(@names.size, field => @shows(group, field))
    for source in group {
      var record = copy @problem.records[source]
      for field, column in @problem.columns { record[column] = @names[field][shown[field]][source] }
      rows.push(Row { record, source })
      levels[source] = shown
    }
  }

  for row in @problem.blanked_rows(rows, best.withheld) {
    rows.push(row)
    levels[row.source] = []
  }

  rows.sort_with(row_is_before)
  whole = @problem.records.size * @names.size * 1_000_000
  GroupRelease {
    records: rows.map(row => row.record),
    sources: rows.map(row => row.source),
    withheld: best.withheld,
    levels: rows.map(row => levels[row.source]),
    loss: if whole == 0 { 0.0 } else { F64(best.loss) / F64(whole) },
    tried: ordinary.tried,
    is_finished: ordinary.is_finished and first.is_finished and second.is_finished,
  }
}
