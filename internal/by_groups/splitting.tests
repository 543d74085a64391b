import /tests/samples { age_ladders, field_of, rows }

// Splits a table of one field into groups of two or more, and returns their values.
fn split_values(values: [Str], ladders: [List<Text>]) -> List<Text>? {
  records: List<List<Text>> = values.map(value => [value])
  fields = [field_of(ladders)]
  columns = [Column.new(records, fields[0])]
  splitter = Splitter { records, fields, columns, min_size: 2 }
  var failed = List<Size>()
  split = try splitter.best_split(List.filled_by(values.size, at => Size(at)), [0], edit failed)
  split.groups.map(group => group.map(at => values[at]).sorted().join(" ")).sorted()
}

fn split_ages(ages: [Str]) -> List<Text>? { split_values(ages, age_ladders()) }

test "each large part becomes a group, and the small parts stay together" {
  expect split_ages(["31", "42", "34", "47"]) == ["31 34", "42 47"]
  expect split_ages(["31", "52", "34", "97"]) == ["31 34", "52 97"]
}

test "too few are joined by the smallest large part, or on a tie by the first by bytes" {
  expect split_ages(["31", "32", "33", "41", "42", "97"]) == ["31 32 33", "41 42 97"]
  expect split_ages(["41", "42", "31", "32", "97"]) == ["31 32 97", "41 42"]
}

test "a finer level is tried if a level leaves one group" {
  expect split_ages(["34", "34", "31", "31", "97"]) == ["31 31 97", "34 34"]
}

test "a group isn't split if every level leaves one group" {
  expect split_ages(["31", "31", "31", "97"]) is none
  expect split_ages(["31", "42", "53", "64"]) is none
  expect split_ages(["31", "31", "31", "31"]) is none
}

test "a tie goes by the level that's divided by, even if it merges nothing" {
  ladders: List<List<Text>> = [["a", "Z", "*"], ["b", "Y", "*"], ["c", "X", "*"]]
  expect split_values(["a", "a", "b", "b", "c"], ladders) == ["a a", "b b c"]
}

test "a field is said to have failed only if it was tried and couldn't split the group" {
  records: List<List<Text>> = [
    ["a", "a", "a", "a", "a"],
    ["a", "a", "a", "b", "a"],
    ["a", "b", "a", "a", "a"],
    ["a", "c", "b", "b", "a"],
  ]

  fields = List.filled_by(5, column => field_of(rows("a,* b,* c,*"), column))
  columns = fields.map(each => Column.new(records, each))
  splitter = Splitter { records, fields, columns, min_size: 2 }

  // Field 1 saves half, and field 3 saves everything, so field 4 isn't tried.
  var failed = List<Size>()
  expect splitter.best_split([0, 1, 2, 3], [0, 1, 2, 3, 4], edit failed)
    == Split { groups: [[0, 2], [1, 3]], saved: 4 * max_value_loss }
  expect failed == [0, 2]
}
