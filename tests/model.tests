// Compares the package with a model that tries every combination of levels, straight from the
// ladders. The model follows README.md, and calls none of the package's code.

import coarsen { Field, Hierarchy, Release, Rules }
import random { Rng }

// Field i is column i, and `ladders[i]` is its hierarchy.
data Problem {
  records: List<List<Text>>,
  ladders: List<List<List<Text>>>,
  min_group_size: Int,
  max_withheld: Int,
}

data Outcome { levels: List<Size>, records: List<List<Text>>, withheld: List<Size>, loss: Int }

fn Problem.name_at(self, field: Int, value: Str, level: Int) -> Text {
  ladder = @ladders[field].first_where(each => each[0] == value) else panic("it has a ladder")
  ladder[level]
}

// In millionths, rounded up.
fn Problem.value_loss(self, field: Int, name: Str, level: Int) -> Int {
  values = Set.of(@records.map(record => record[field]))
  others = values.count(value => @name_at(field, value, level) == name) - 1
  if others == 0 { 0 } else { (others * 1_000_000).ceil_div(values.size - 1) }
}

fn Problem.outcome(self, levels: [Size]) -> Outcome {
  var coarse = copy @records
  for edit record in coarse {
    for field, level in levels { record[field] = @name_at(field, record[field], level) }
  }

  var outcome = Outcome { levels, records: [], withheld: [], loss: 0 }
  for at, record in coarse {
    if coarse.count(other => other[..levels.size] == record[..levels.size]) < @min_group_size {
      outcome.withheld.push(at)
      outcome.loss += levels.size * 1_000_000
    } else {
      outcome.records.push(record)
      for field, level in levels { outcome.loss += @value_loss(field, record[field], level) }
    }
  }

  outcome
}

fn Problem.every_outcome(self) -> List<Outcome> {
  var combinations: List<List<Size>> = [[]]
  for ladders in @ladders {
    combinations = combinations.flat_map(start => {
      List.filled_by(ladders[0].size, level => start + [Size(level)])
    })
  }

  combinations.map(levels => @outcome(levels))
}

fn Problem.best(self, outcomes: [Outcome]) -> Outcome? {
  allowed = outcomes.filter(outcome => outcome.withheld.size <= @max_withheld)
  allowed.min_by(outcome => (outcome.loss, outcome.withheld.size, outcome.levels))
}

fn Problem.release(self, budget: Int) -> Release {
  fields = List.filled_by(@ladders.size, column => {
    Field { column, hierarchy: Hierarchy.new(@ladders[column]) }
  })

  rules = Rules { min_group_size: @min_group_size, max_withheld: @max_withheld, budget }
  coarsen.release(@records, fields, rules)
}

fn expect_agreement(problem: Problem, release: Release, outcome: Outcome) {
  expect release.levels == outcome.levels
  expect release.records == outcome.records and release.withheld == outcome.withheld
  whole = problem.records.size * problem.ladders.size * 1_000_000
  expect release.loss == if whole == 0 { 0.0 } else { F64(outcome.loss) / F64(whole) }
}

// A random tree, which may have several roots, and levels that merge nothing. The same names are
// used at every level.
fn random_ladders(edit rng: Rng) -> List<List<Text>> {
  var width = 1 + rng.below(6)
  var paths: List<List<Int>> = List.filled_by(width, value => [value])
  for _ in 0..rng.below(4) {
    next_width = 1 + rng.below(width)
    parents = List.filled_by(width, _ => rng.below(next_width))
    for edit path in paths { path.push(parents[path[path.size - 1]]) }
    width = next_width
  }

  paths.map(path => path.map(name => "{name}"))
}

// Low values are the commoner, so that there are outliers. The last column isn't a field.
fn random_problem(seed: Int) -> Problem {
  var rng = random.new(seed), records = List<List<Text>>()
  ladders = List.filled_by(rng.below(5), _ => random_ladders(edit rng))
  for id in 0..rng.below(25) {
    values = ladders.map(each => "{min(rng.below(each.size), rng.below(each.size))}")
    records.push(values + ["id {id}"])
  }

  max_withheld = rng.below(1 + rng.below(records.size + 2))
  Problem { records, ladders, min_group_size: 1 + rng.below(4), max_withheld }
}

// Tries every budget, from 1 up to the one that lets the search finish.
fn check_against_model(problem: Problem) {
  outcomes = problem.every_outcome()
  best = problem.best(outcomes) else {
    fewest = outcomes.map(outcome => outcome.withheld.size).min() else panic("there's always one")
    for budget in [1, outcomes.size] {
      expect problem.release(budget) fails :too_many_outliers(fewest)
    }

    return
  }

  // A budget of one try for each combination is always enough.
  full = problem.release(outcomes.size)
  expect full.is_finished
  expect_agreement(problem, full, best)

  var last_loss = 1.0
  for budget in 1..=full.tried {
    release = problem.release(budget)
    expect release.tried == budget and release.is_finished == (budget == full.tried)
    expect release.withheld.size <= problem.max_withheld and release.loss <= last_loss
    expect_agreement(problem, release, problem.outcome(release.levels))
    last_loss = release.loss
  }
}

test "it agrees with the model on any table" (seed: Int) {
  check_against_model(random_problem(seed))
}

test "it agrees with the model on a fixed run of tables" {
  set_time_limit(120s)
  for seed in 0..1000 { check_against_model(random_problem(seed)) }
}
