// Compares the package with a model that tries every combination of levels, straight from the
// ladders. The model follows README.md, and calls none of the package's code.

import coarsen { Field, Hierarchy, Release, Rules }
import random { Rng }

// Field i is in `columns[i]`, and `ladders[i]` is its hierarchy.
pub data Problem {
  records: List<List<Text>>,
  columns: List<Size>,
  ladders: List<List<List<Text>>>,
  min_group_size: Int,
  max_withheld: Int,
  blank: Text? = none,
}

pub data Row { record: List<Text>, source: Size }
data Outcome { levels: List<Size>, rows: List<Row>, withheld: List<Size>, loss: Int }

pub fn Problem.name_at(self, field: Int, value: Str, level: Int) -> Text {
  ladder = @ladders[field].first_where(each => each[0] == value) else panic("it has a ladder")
  ladder[level]
}

// What each name at this level loses, in millionths, rounded up.
pub fn Problem.losses(self, field: Int, level: Int) -> Map<Text, Int> {
  values = Set.of(@records.map(record => record[@columns[field]]))
  names = values.map(value => @name_at(field, value, level))
  Map.of(names, name => {
    others = names.count(other => other == name) - 1
    (name, if others == 0 { 0 } else { (others * 1_000_000).ceil_div(values.size - 1) })
  })
}

pub fn Problem.description(self, record: [Text]) -> List<Text> {
  @columns.map(column => record[column])
}

fn Problem.outcome(self, levels: [Size]) -> Outcome {
  var coarse = copy @records, sizes = Map<List<Text>, Int>()
  for edit record in coarse {
    for field, column in @columns {
      record[column] = @name_at(field, record[column], levels[field])
    }

    sizes.increment(@description(record))
  }

  losses = List.filled_by(levels.size, field => @losses(field, levels[field]))
  var outcome = Outcome { levels, rows: [], withheld: [], loss: 0 }
  for at, record in coarse {
    if sizes[@description(record)] < @min_group_size {
      outcome.withheld.push(at)
      outcome.loss += levels.size * 1_000_000
    } else {
      outcome.rows.push(Row { record, source: at })
      for field, column in @columns { outcome.loss += losses[field][record[column]] }
    }
  }

  outcome
}

fn Problem.every_outcome(self) -> List<Outcome> {
  var combinations: List<List<Size>> = [[]]
  for ladders in @ladders {
    combinations = combinations.flat_map(start => {
      List.filled_by(ladders[0].size, level => start + [Size(level)])
    })
  }

  combinations.map(levels => @outcome(levels))
}

fn Problem.best(self, outcomes: [Outcome]) -> Outcome? {
  allowed = outcomes.filter(outcome => outcome.withheld.size <= @max_withheld)
  allowed.min_by(outcome => (outcome.loss, outcome.withheld.size, outcome.levels))
}

pub fn Problem.fields(self) -> List<Field> {
  List.filled_by(@ladders.size, field => {
    Field { column: @columns[field], hierarchy: Hierarchy.new(@ladders[field]) }
  })
}

pub fn Problem.rules(self, budget: Int) -> Rules {
  Rules { min_group_size: @min_group_size, max_withheld: @max_withheld, budget }
}

pub fn Problem.release(self, budget: Int) -> Release {
  coarsen.release(@records, @fields(), @rules(budget), @blank)
}

// The column and the ladder for which the blank is refused, if it is.
pub fn Problem.blank_refusal(self) -> (Size, Size)? {
  blank = try @blank
  for field, ladders in @ladders {
    if 0 < ladders.count(ladder => ladder.has(blank)) < ladders.size {
      return (@columns[field], try ladders.find_where(ladder => ladder.has(blank)))
    }
  }

  none
}

// A row for each withheld record, or none if publishing them would leave any group too small.
pub fn Problem.blanked_rows(self, released: [Row], withheld: [Size]) -> List<Row> {
  blank = @blank else return []
  rows = withheld.map(source => {
    var record = copy @records[source]
    for column in @columns { record[column] = blank }
    Row { record, source }
  })

  groups = (released + rows).group_by(row => @description(row.record))
  if groups.all((_, alike) => alike.size >= @min_group_size) { rows } else { [] }
}

pub fn value_is_before(a: Str, b: Str) -> Bool {
  for at in 0..min(a.size, b.size) {
    if a[at] != b[at] { return a[at] < b[at] }
  }

  a.size < b.size
}

pub fn row_is_before(a: Row, b: Row) -> Bool {
  for at in 0..min(a.record.size, b.record.size) {
    if a.record[at] != b.record[at] { return value_is_before(a.record[at], b.record[at]) }
  }

  if a.record.size != b.record.size { a.record.size < b.record.size } else { a.source < b.source }
}

fn expect_agreement(problem: Problem, release: Release, outcome: Outcome) {
  expect release.levels == outcome.levels
  blanked = problem.blanked_rows(outcome.rows, outcome.withheld)
  expect release.blanked() == blanked.map(row => row.source)
  var rows = outcome.rows + blanked
  rows.sort_with(row_is_before)
  expect release.records == rows.map(row => row.record)
  expect release.sources == rows.map(row => row.source) and release.withheld == outcome.withheld
  whole = problem.records.size * problem.ladders.size * 1_000_000
  expect release.loss == if whole == 0 { 0.0 } else { F64(outcome.loss) / F64(whole) }
}

// A random tree, which may have several roots, and levels that merge nothing. The same names are
// used at every level.
fn random_ladders(edit rng: Rng) -> List<List<Text>> {
  var width = 1 + rng.below(6)
  var paths: List<List<Int>> = List.filled_by(width, value => [value])
  for _ in 0..rng.below(4) {
    next_width = 1 + rng.below(width)
    parents = List.filled_by(width, _ => rng.below(next_width))
    for edit path in paths { path.push(parents[path[path.size - 1]]) }
    width = next_width
  }

  paths.map(path => path.map(name => "{name}"))
}

// The fields are in any order, among two columns that aren't listed.
fn random_columns(edit rng: Rng, field_count: Size) -> List<Size> {
  var columns = List.filled_by(field_count + 2, column => Size(column))
  rng.shuffle(edit columns)
  columns[..field_count]
}

// The other columns hold the id, and records differ in how many of those they end with.
fn record_of(id: Int, values: [Int], columns: [Size]) -> List<Text> {
  var record: List<Text> = List.filled((columns.max() else 0) + 1 + id % 3, "id {id}")
  for field, column in columns { record[column] = "{values[field]}" }
  record
}

// Low values are the commoner, so that there are outliers.
fn skewed_value(edit rng: Rng, width: Int) -> Int { min(rng.below(width), rng.below(width)) }

pub fn random_problem(seed: Int) -> Problem {
  var rng = random.new(seed), records = List<List<Text>>()
  ladders = List.filled_by(rng.below(5), _ => random_ladders(edit rng))
  columns = random_columns(edit rng, ladders.size)
  for id in 0..rng.below(25) {
    records.push(record_of(id, ladders.map(each => skewed_value(edit rng, each.size)), columns))
  }

  max_withheld = rng.below(1 + rng.below(records.size + 2))
  Problem { records, columns, ladders, min_group_size: 1 + rng.below(4), max_withheld }
}

// Half of the blanks are labels from the ladders, and most of those are refused.
pub fn with_blank(take problem: Problem, seed: Int) -> Problem {
  var rng = random.new(seed)
  labels = problem.ladders.flat_map(ladders => ladders.flat_map(ladder => ladder))
  blanks: List<Text> = if labels.is_empty() or rng.below(2) == 0 { ["", "-", "z"] } else { labels }
  Problem { ..problem, blank: blanks[rng.below(blanks.size)] }
}

// Ends every ladder with the blank, so that it's accepted, and released rows may show it too.
pub fn with_blank_on_top(take problem: Problem) -> Problem {
  blank = problem.blank else panic("there's a blank")
  for edit ladders in problem.ladders {
    for edit ladder in ladders { ladder.push(blank) }
  }

  problem
}

// Each level merges the values below it in pairs.
fn halving_ladders(level_count: Int) -> List<List<Text>> {
  List.filled_by(
    1 << (level_count - 1),
    value => List.filled_by(level_count, level => "{value >> level}"),
  )
}

// Each shape has the number of levels of each field.
pub const larger_shapes: List<List<Int>> = [[2, 2, 2, 2, 2, 2, 2, 2], [3, 2, 3, 2, 3, 3], [7, 5, 6]]

// Most records are close to one of a few kinds, so the fields depend on each other, and the best
// levels are far from both the coarsest and the finest.
pub fn larger_problem(seed: Int, level_counts: [Int]) -> Problem {
  var rng = random.new(seed), records = List<List<Text>>()
  ladders = level_counts.map(halving_ladders)
  columns = random_columns(edit rng, ladders.size)
  kinds = List.filled_by(3 + rng.below(8), _ => ladders.map(each => rng.below(each.size)))
  for id in 0..60 + rng.below(140) {
    var values = copy kinds[skewed_value(edit rng, kinds.size)]
    field = skewed_value(edit rng, values.size)
    values[field] = skewed_value(edit rng, ladders[field].size)
    records.push(record_of(id, values, columns))
  }

  max_withheld = rng.below(records.size / 3)
  Problem { records, columns, ladders, min_group_size: 2 + rng.below(5), max_withheld }
}

// Tries every budget, from 1 up to the one that lets the search finish.
fn check_against_model(problem: Problem) {
  outcomes = problem.every_outcome()
  best = problem.best(outcomes) else {
    fewest = outcomes.map(outcome => outcome.withheld.size).min() else panic("there's always one")
    for budget in [1, outcomes.size] {
      expect problem.release(budget) fails :too_many_outliers(fewest)
    }

    return
  }

  // A budget of one try for each combination is always enough.
  full = problem.release(outcomes.size)
  expect full.is_finished
  expect_agreement(problem, full, best)

  var last_loss = 1.0
  for budget in 1..=full.tried {
    release = problem.release(budget)
    expect release.tried == budget and release.is_finished == (budget == full.tried)
    expect release.withheld.size <= problem.max_withheld and release.loss <= last_loss
    expect_agreement(problem, release, problem.outcome(release.levels))
    last_loss = release.loss
  }
}

test "it agrees with the model on any table" (seed: Int) {
  check_against_model(random_problem(seed))
}

test "it agrees with the model on a fixed run of tables" {
  set_time_limit(120s)
  for seed in 0..1000 { check_against_model(random_problem(seed)) }
}

test "it finds the best levels for larger tables, with many fields or tall ladders" {
  set_time_limit(120s)
  for seed in 0..24 {
    problem = larger_problem(seed, larger_shapes[seed % larger_shapes.size])
    outcomes = problem.every_outcome()
    best = problem.best(outcomes) else panic("the coarsest levels make one group")
    release = problem.release(outcomes.size)
    expect release.is_finished
    expect_agreement(problem, release, best)
  }
}

// The values are made of few pieces, so that records often tie, or start with one another.
test "it orders records of any text as the model does" (seed: Int) {
  pieces: List<Text> = ["\0", " ", ",", "10", "9", "B", "a", "a long start", "é", "\u{ff5e}", "😀"]
  var rng = random.new(seed)
  values = List.filled_by(1 + rng.below(20), _ => {
    List.filled_by(rng.below(3), _ => pieces[rng.below(pieces.size)]).join("")
  })

  records = List.filled_by(rng.below(200), _ => {
    List.filled_by(rng.below(4), _ => values[rng.below(values.size)])
  })

  check_against_model(Problem {
    records,
    columns: [],
    ladders: [],
    min_group_size: 1,
    max_withheld: 0,
  })
}

// Reorders the table, and compares the releases at every budget, up to the one that finishes.
fn check_reorderings(problem: Problem, seed: Int) {
  var rng = random.new(seed), shuffled = copy problem.records, budget = 1
  loop {
    rng.shuffle(edit shuffled)
    by_fields = shuffled.sorted_by(record => problem.description(record))
    others = [shuffled, by_fields, problem.records.reversed()].map(records => Problem {
      ..problem,
      records,
    })

    release = problem.release(budget) catch :too_many_outliers(count) {
      for other in others { expect other.release(budget) fails :too_many_outliers(count) }
      return
    }

    for other in others {
      again = other.release(budget)
      expect again == Release { ..release, sources: again.sources, withheld: again.withheld }
    }

    if release.is_finished { return }
    budget += 1
  }
}

test "reordering any table changes only the positions in its release" (seed: Int) {
  check_reorderings(random_problem(seed), seed)
}

test "reordering changes only the positions on a fixed run of tables, small and larger" {
  set_time_limit(120s)
  for seed in 0..1000 { check_reorderings(random_problem(seed), seed) }
  for seed in 0..6 {
    check_reorderings(larger_problem(seed, larger_shapes[seed % larger_shapes.size]), seed)
  }
}

fn check_with_blank(seed: Int) {
  var problem = with_blank(random_problem(seed), seed)
  if problem.blank_refusal() is some((column, ladder)) {
    expect problem.release(1) fails :misleading_blank(column, ladder)
    problem = with_blank_on_top(problem)
  }

  check_against_model(problem)
  check_reorderings(problem, seed)
}

test "with a blank, it agrees with the model on any table, in any order" (seed: Int) {
  check_with_blank(seed)
}

test "with a blank, it agrees with the model on a fixed run of tables" {
  set_time_limit(120s)
  for seed in 0..1000 { check_with_blank(seed) }
}
