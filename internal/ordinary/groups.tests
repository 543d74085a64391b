import ../field { Field }
import ../hierarchy { Hierarchy }

type Digit = Int where 0 <= it <= 3

// Tier 0 is the digit, and tier 1 says whether it's odd.
fn column_of(digits: [Int]) -> Column {
  hierarchy = Hierarchy.new([["0", "even"], ["1", "odd"], ["2", "even"], ["3", "odd"]])
  Column.new(digits.map(digit => ["{digit}"]), Field { column: 0, hierarchy })
}

test "each split keeps the parts that are large enough" {
  column = column_of([0, 1, 2, 1, 0, 3])
  halves = Groups.new(6, 2).split(column, 1)
  expect halves.records == [0, 2, 4, 1, 3, 5] and halves.ends == [3, 6]
  pairs = halves.split(column, 0)
  expect pairs.records == [0, 4, 1, 3] and pairs.ends == [2, 4]
}

test "a table that's smaller than a group has no groups" {
  expect Groups.new(2, 3).records.is_empty() and Groups.new(3, 3).records == [0, 1, 2]
}

test "a preview gives up only beyond its limit" {
  column = column_of([0, 1, 2, 1, 0, 3])
  expect Groups.new(6, 2).preview(column, 0, 2) == Preview { outliers: [2, 5], loss: 0 }
  expect Groups.new(6, 2).preview(column, 0, 1) is none
}

test "a preview agrees with the split" (pairs: List<(Digit, Digit)>, min_size: Digit) {
  second = column_of(pairs.map(pair => pair.1))
  groups = Groups.new(pairs.size, min_size).split(column_of(pairs.map(pair => pair.0)), 0)
  for tier in 0..second.tiers.size {
    preview = groups.preview(second, tier, pairs.size) else panic("there's room for everyone")
    kept = groups.split(second, tier).records
    expect (kept + preview.outliers).sorted() == groups.records.sorted()
    expect preview.loss == second.loss(kept, tier)
  }
}
