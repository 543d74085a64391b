import ../hierarchy { Hierarchy }

fn fields_at(columns: [Size]) -> List<Field> {
  columns.map(column => Field { column, hierarchy: Hierarchy.new([]) })
}

test "a group of just the minimum size is released, and a smaller one is withheld" {
  records: List<List<Text>> = [["a", "flu"], ["b", "flu"], ["a", "gout"]]
  expect withhold_outliers(records, fields_at([0]), 2)
    == Rows { released: [["a", "flu"], ["a", "gout"]], sources: [0, 2], withheld: [1] }
  expect withhold_outliers(records, fields_at([0]), 3).withheld == [0, 1, 2]
}

test "values that are each common can still be a rare combination" {
  records: List<List<Text>> = [["a", "x"], ["a", "y"], ["b", "x"], ["b", "y"]]
  expect withhold_outliers(records, fields_at([0, 1]), 2).released.is_empty()
}

test "values don't run together across fields" {
  records: List<List<Text>> = [["ab", "c"], ["a", "bc"], ["abc", ""]]
  expect withhold_outliers(records, fields_at([0, 1]), 2).released.is_empty()
}
