// Compares the release by groups with its model, and with itself on a reordered table.

import coarsen { GroupRelease }
import random
import ./group_model { Model }
import ./model { Problem }
import ./problems {
  by_groups, larger_problem, random_problem, relabeled, release_of, with_blank, with_blank_on_top,
}

// These don't go through the model, so they'd catch a mistake that it shared.
fn expect_no_harm(problem: Problem, release: GroupRelease, budget: Int) {
  ordinary = release_of(problem, budget)
  expect release.loss <= ordinary.loss and release.withheld.all(at => ordinary.withheld.has(at))
  expect release.records
    .group_by(record => problem.description(record))
    .all((_, alike) => alike.size >= problem.min_group_size)
}

// Tries every budget, from 1 up to the one that finishes, each with the rows in two other orders.
fn check_every_budget(problem: Problem, seed: Int) {
  model = Model.new(problem)
  var rng = random.new(seed), shuffled = copy problem.records, budget = 1
  loop {
    expected = model.release(budget) catch :too_many_outliers(count) {
      expect by_groups(problem, budget) fails :too_many_outliers(count)
      return
    }

    release = by_groups(problem, budget)
    expect release == expected
    expect release.blanked() == expected.withheld.filter(at => expected.sources.has(at))
    expect_no_harm(problem, release, budget)

    rng.shuffle(edit shuffled)
    for records in [shuffled, problem.records.reversed()] {
      again = by_groups(Problem { ..problem, records }, budget)
      expect again == GroupRelease { ..release, sources: again.sources, withheld: again.withheld }
    }

    if release.is_finished { return }
    budget += 1
  }
}

test "a release by groups agrees with the model on any table, in any order" (seed: Int) {
  check_every_budget(relabeled(random_problem(seed), seed), seed)
}

test "a release by groups agrees with the model on a fixed run of tables" {
  set_time_limit(120s)
  for seed in 0..1000 {
    check_every_budget(relabeled(random_problem(seed), seed), seed)
  }
}

test "a release by groups agrees with the model on larger tables" {
  set_time_limit(120s)
  for seed in 0..6 {
    problem = larger_problem(seed)
    check_every_budget(relabeled(problem, seed), seed)
  }
}

fn check_with_blank(seed: Int) {
  var problem = with_blank(relabeled(random_problem(seed), seed), seed)
  if problem.blank_refusal() is some((column, ladder)) {
    expect by_groups(problem, 1) fails :misleading_blank(column, ladder)

    // On top of the ladders, the refused label would have two meanings.
    problem = with_blank_on_top(Problem { ..problem, blank: "*" })
  }

  check_every_budget(problem, seed)
}

test "with a blank, a release by groups agrees with the model on any table" (seed: Int) {
  check_with_blank(seed)
}

test "with a blank, a release by groups agrees with the model on a fixed run of tables" {
  set_time_limit(120s)
  for seed in 0..1000 { check_with_blank(seed) }
}
