// Compares the ordinary release with its model, and with itself on a reordered table.

import coarsen { Release }
import random
import ./model { Outcome, Problem, row_is_before }
import ./problems { larger_problem, random_problem, release_of, with_blank, with_blank_on_top }

fn expect_agreement(problem: Problem, release: Release, outcome: Outcome) {
  expect release.levels == outcome.levels
  blanked = problem.blanked_rows(outcome.rows, outcome.withheld)
  expect release.blanked() == blanked.map(row => row.source)
  var rows = outcome.rows + blanked
  rows.sort_with(row_is_before)
  expect release.records == rows.map(row => row.record)
  expect release.sources == rows.map(row => row.source) and release.withheld == outcome.withheld
  whole = problem.records.size * problem.ladders.size * 1_000_000
  expect release.loss == if whole == 0 { 0.0 } else { F64(outcome.loss) / F64(whole) }
}

// Tries every budget, from 1 up to the one that lets the search finish.
fn check_against_model(problem: Problem) {
  outcomes = problem.every_outcome()
  best = problem.best(outcomes) else {
    fewest = outcomes.map(outcome => outcome.withheld.size).min() else panic("there's always one")
    for budget in [1, outcomes.size] {
      expect release_of(problem, budget) fails :too_many_outliers(fewest)
    }

    return
  }

  // A budget of one try for each combination is always enough.
  full = release_of(problem, outcomes.size)
  expect full.is_finished
  expect_agreement(problem, full, best)

  var last_loss = 1.0
  for budget in 1..=full.tried {
    release = release_of(problem, budget)
    expect release.tried == budget and release.is_finished == (budget == full.tried)
    expect release.withheld.size <= problem.max_withheld and release.loss <= last_loss
    expect_agreement(problem, release, problem.outcome(release.levels))
    last_loss = release.loss
  }
}

test "it agrees with the model on any table" (seed: Int) {
  check_against_model(random_problem(seed))
}

test "it agrees with the model on a fixed run of tables" {
  set_time_limit(120s)
  for seed in 0..1000 { check_against_model(random_problem(seed)) }
}

test "it finds the best levels for larger tables, with many fields or tall ladders" {
  set_time_limit(120s)
  for seed in 0..24 {
    problem = larger_problem(seed)
    outcomes = problem.every_outcome()
    best = problem.best(outcomes) else panic("the coarsest levels make one group")
    release = release_of(problem, outcomes.size)
    expect release.is_finished
    expect_agreement(problem, release, best)
  }
}

// The values are made of few pieces, so that records often tie, or start with one another.
test "it orders records of any text as the model does" (seed: Int) {
  pieces: List<Text> = ["\0", " ", ",", "10", "9", "B", "a", "a long start", "é", "\u{ff5e}", "😀"]
  var rng = random.new(seed)
  values = List.filled_by(1 + rng.below(20), _ => {
    List.filled_by(rng.below(3), _ => pieces[rng.below(pieces.size)]).join("")
  })

  records = List.filled_by(rng.below(200), _ => {
    List.filled_by(rng.below(4), _ => values[rng.below(values.size)])
  })

  check_against_model(Problem {
    records,
    columns: [],
    ladders: [],
    min_group_size: 1,
    max_withheld: 0,
  })
}

// Reorders the table, and compares the releases at every budget, up to the one that finishes.
fn check_reorderings(problem: Problem, seed: Int) {
  var rng = random.new(seed), shuffled = copy problem.records, budget = 1
  loop {
    rng.shuffle(edit shuffled)
    by_fields = shuffled.sorted_by(record => problem.description(record))
    others = [shuffled, by_fields, problem.records.reversed()].map(records => Problem {
      ..problem,
      records,
    })

    release = release_of(problem, budget) catch :too_many_outliers(count) {
      for other in others {
        expect release_of(other, budget) fails :too_many_outliers(count)
      }

      return
    }

    for other in others {
      again = release_of(other, budget)
      expect again == Release { ..release, sources: again.sources, withheld: again.withheld }
    }

    if release.is_finished { return }
    budget += 1
  }
}

test "reordering any table changes only the positions in its release" (seed: Int) {
  check_reorderings(random_problem(seed), seed)
}

test "reordering changes only the positions on a fixed run of tables, small and larger" {
  set_time_limit(120s)
  for seed in 0..1000 { check_reorderings(random_problem(seed), seed) }
  for seed in 0..6 { check_reorderings(larger_problem(seed), seed) }
}

fn check_with_blank(seed: Int) {
  var problem = with_blank(random_problem(seed), seed)
  if problem.blank_refusal() is some((column, ladder)) {
    expect release_of(problem, 1) fails :misleading_blank(column, ladder)
    problem = with_blank_on_top(problem)
  }

  check_against_model(problem)
  check_reorderings(problem, seed)
}

test "with a blank, it agrees with the model on any table, in any order" (seed: Int) {
  check_with_blank(seed)
}

test "with a blank, it agrees with the model on a fixed run of tables" {
  set_time_limit(120s)
  for seed in 0..1000 { check_with_blank(seed) }
}
