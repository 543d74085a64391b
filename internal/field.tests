fn sample_fields() -> List<Field> {
  [
    Field { column: 2, hierarchy: Hierarchy.new([["Bend", "Deschutes", "Oregon"]]) },
    Field { column: 0, hierarchy: Hierarchy.new([["31", "30-39"]]) },
  ]
}

test "each field climbs its own ladder, and other columns are left alone" {
  record: List<Text> = ["31", "flu", "Bend"]
  expect coarsened(record, sample_fields(), [0, 0]) == record
  expect coarsened(record, sample_fields(), [2, 0]) == ["31", "flu", "Oregon"]
  expect coarsened(record, sample_fields(), [1, 1]) == ["30-39", "flu", "Deschutes"]
}

test "a column that's listed twice is found" {
  expect find_repeated_column(sample_fields()) is none
  expect find_repeated_column(sample_fields() + sample_fields()) == 2
}
