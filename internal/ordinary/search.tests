import ../field { Field }
import ../hierarchy { Hierarchy }
import ../rules

// Each character of a row is a field, with the ladder a or b, "ab", "*", or c or d, "cd", "*".
fn search_rows(
  rows: [Str],
  min_group_size: rules.Positive,
  max_withheld: rules.Count,
  budget: rules.Positive = 999,
) -> Found {
  hierarchy =
    Hierarchy.new([["a", "ab", "*"], ["b", "ab", "*"], ["c", "cd", "*"], ["d", "cd", "*"]])
  records = rows.map(row => row.char_list().map(letter => "{letter}"))
  columns = List.filled_by(rows[0].size, column => Column.new(records, Field { column, hierarchy }))
  search(columns, records.size, rules.Rules { min_group_size, max_withheld, budget })
}

test "it coarsens only the field that needs it, and only as far as it has to" {
  result = search_rows(["aa", "ab", "cc", "cd"], 2, 0)
  expect result.levels == [0, 1] and result.loss == 4 * 333_334 and result.is_finished
}

test "it withholds an outlier only if that's allowed, and loses less" {
  expect search_rows(["a", "a", "b", "b", "c"], 2, 0).levels == [2]
  expect search_rows(["a", "a", "b", "b", "c"], 2, 1).levels == [0]
  expect search_rows(["a", "b", "c", "d"], 2, 4).levels == [1]
}

test "a tie goes to fewer withheld records, and then to the first field" {
  expect search_rows(["a", "c"], 2, 2).levels == [2]
  expect search_rows(["aa", "ac", "ca", "cc"], 2, 0).levels == [0, 2]
}

test "it backs out of a first step that looked best" {
  // Any one field can be kept whole, but only the last two can be kept together.
  rows = ["aaa", "caa", "acc", "ccc"]
  expect search_rows(rows, 2, 0).levels == [2, 0, 0]
  cut_short = search_rows(rows, 2, 0, budget: 6)
  expect cut_short.levels == [0, 2, 2] and not cut_short.is_finished
}

test "a budget of one gives the coarsest levels" {
  result = search_rows(["aa", "aa", "cc", "cc"], 2, 0, budget: 1)
  expect result.levels == [2, 2] and result.tried == 1 and not result.is_finished
}

test "it fails if the coarsest levels withhold too many" {
  expect search_rows(["a", "b"], 3, 1) fails TooManyOutliers { outliers: 2 }
}
