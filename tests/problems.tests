// Draws problems at random, and gives them to the package.

import coarsen { Field, GroupRelease, Release, Rules }
import random { Rng }
import ./model { Problem }
import ./samples { field_of }

pub fn release_of(problem: Problem, budget: Int) -> Release {
  coarsen.release(problem.records, fields_of(problem), rules_of(problem, budget), problem.blank)
}

pub fn by_groups(problem: Problem, budget: Int) -> GroupRelease {
  rules = rules_of(problem, budget)
  coarsen.release_by_groups(problem.records, fields_of(problem), rules, problem.blank)
}

fn fields_of(problem: Problem) -> List<Field> {
  List.filled_by(problem.ladders.size, at => field_of(problem.ladders[at], problem.columns[at]))
}

fn rules_of(problem: Problem, budget: Int) -> Rules {
  Rules { min_group_size: problem.min_group_size, max_withheld: problem.max_withheld, budget }
}

// A random tree, which may have several roots, and levels that merge nothing. The same names are
// used at every level.
fn random_ladders(edit rng: Rng) -> List<List<Text>> {
  var width = 1 + rng.below(6)
  var paths: List<List<Int>> = List.filled_by(width, value => [value])
  for _ in 0..rng.below(4) {
    next_width = 1 + rng.below(width)
    parents = List.filled_by(width, _ => rng.below(next_width))
    for edit path in paths { path.push(parents[path[path.size - 1]]) }
    width = next_width
  }

  paths.map(path => path.map(name => "{name}"))
}

// The fields are in any order, among two columns that aren't listed.
fn random_columns(edit rng: Rng, field_count: Size) -> List<Size> {
  var columns = List.filled_by(field_count + 2, column => Size(column))
  rng.shuffle(edit columns)
  columns[..field_count]
}

// The other columns hold the id, and records differ in how many of those they end with.
fn record_of(id: Int, values: [Int], columns: [Size]) -> List<Text> {
  var record: List<Text> = List.filled((columns.max() else 0) + 1 + id % 3, "id {id}")
  for field, column in columns { record[column] = "{values[field]}" }
  record
}

// Low values are the commoner, so that there are outliers.
fn skewed_value(edit rng: Rng, width: Int) -> Int { min(rng.below(width), rng.below(width)) }

pub fn random_problem(seed: Int) -> Problem {
  var rng = random.new(seed), records = List<List<Text>>()
  ladders = List.filled_by(rng.below(5), _ => random_ladders(edit rng))
  columns = random_columns(edit rng, ladders.size)
  for id in 0..rng.below(25) {
    records.push(record_of(id, ladders.map(each => skewed_value(edit rng, each.size)), columns))
  }

  max_withheld = rng.below(1 + rng.below(records.size + 2))
  Problem { records, columns, ladders, min_group_size: 1 + rng.below(4), max_withheld }
}

// Half of the blanks are labels from the ladders, and most of those are refused.
pub fn with_blank(take problem: Problem, seed: Int) -> Problem {
  var rng = random.new(seed)
  labels = problem.ladders.flat_map(ladders => ladders.flat_map(ladder => ladder))
  blanks: List<Text> = if labels.is_empty() or rng.below(2) == 0 { ["", "-", "z"] } else { labels }
  Problem { ..problem, blank: blanks[rng.below(blanks.size)] }
}

// Ends every ladder with the blank, so that it's accepted, and released rows may show it too.
pub fn with_blank_on_top(take problem: Problem) -> Problem {
  blank = problem.blank else panic("there's a blank")
  for edit ladders in problem.ladders {
    for edit ladder in ladders { ladder.push(blank) }
  }

  problem
}

// Each level merges the values below it in pairs.
fn halving_ladders(level_count: Int) -> List<List<Text>> {
  List.filled_by(
    1 << (level_count - 1),
    value => List.filled_by(level_count, level => "{value >> level}"),
  )
}

// Each shape has the number of levels of each field.
const larger_shapes: List<List<Int>> = [[2, 2, 2, 2, 2, 2, 2, 2], [3, 2, 3, 2, 3, 3], [7, 5, 6]]

// Most records are close to one of a few kinds, so the fields depend on each other, and the best
// levels are far from both the coarsest and the finest.
pub fn larger_problem(seed: Int) -> Problem {
  var rng = random.new(seed), records = List<List<Text>>()
  ladders = larger_shapes[seed % larger_shapes.size].map(halving_ladders)
  columns = random_columns(edit rng, ladders.size)
  kinds = List.filled_by(3 + rng.below(8), _ => ladders.map(each => rng.below(each.size)))
  for id in 0..60 + rng.below(140) {
    var values = copy kinds[skewed_value(edit rng, kinds.size)]
    field = skewed_value(edit rng, values.size)
    values[field] = skewed_value(edit rng, ladders[field].size)
    records.push(record_of(id, values, columns))
  }

  max_withheld = rng.below(records.size / 3)
  Problem { records, columns, ladders, min_group_size: 2 + rng.below(5), max_withheld }
}

// Gives each level above 0 labels of its own, in an order of its own. A value that no other has
// joined yet may be repeated instead, to fill the level.
pub fn relabeled(take problem: Problem, seed: Int) -> Problem {
  var rng = random.new(seed)
  for edit ladders in problem.ladders {
    for level in 1..ladders[0].size {
      names = ladders.map(ladder => ladder[level])
      labels = Map.of(names, name => (name, "{rng.below(20)}/{level}/{name}"))
      for edit ladder in ladders {
        is_filler = names.count(name => name == ladder[level]) == 1 and rng.below(3) == 0
        ladder[level] = if is_filler { ladder[level - 1] } else { labels[ladder[level]] }
      }
    }
  }

  problem
}
