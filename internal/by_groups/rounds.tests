import ../column { Column }
import /tests/samples { age, age_ladders, field_of }

// Makes groups of two or more, as if the ordinary release had chosen this tier.
fn group_ages(ages: [Str], ordinary: Size, max_rounds: Int) -> Ending {
  records: List<List<Text>> = ages.map(years => [years])
  fields = [age()]
  columns = [Column.new(records, fields[0])]
  from_both_starts(Splitter { records, fields, columns, min_size: 2 }, [ordinary], max_rounds)
}

fn Ending.age_tiers(self) -> Text {
  @tiers.map(tiers => if tiers is some(each) { "{each[0]}" } else { "-" }).join(" ")
}

test "each round splits once, and the last round may finish the job" {
  ages = ["31", "31", "34", "34", "42", "47"]
  one = group_ages(ages, ordinary: 2, max_rounds: 1)
  expect one.age_tiers() == "1 1 1 1 1 1" and one.loss == 6 * 333_334 and not one.is_finished

  two = group_ages(ages, ordinary: 2, max_rounds: each(2, Int.max_value()))
  expect two.age_tiers() == "0 0 0 0 1 1" and two.loss == 2 * 333_334 and two.is_finished
}

test "it's unfinished if the start that lost could go on" {
  ending = group_ages(["31", "31", "34", "34", "42", "47"], ordinary: 1, max_rounds: 1)
  expect ending.age_tiers() == "0 0 0 0 1 1" and not ending.is_finished
}

test "a start withholds its outliers, which lose everything" {
  ending = group_ages(["34", "34", "31", "31", "97"], ordinary: 0, max_rounds: 100)
  expect ending.age_tiers() == "0 0 0 0 -" and ending.loss == max_value_loss
}

// With the 97, the second field saves more, and leaves groups of three. Without it, the first saves
// more, and leaves groups of four.
test "it's unfinished if only the second start could go on" {
  var ladders = age_ladders()
  for years, edit ladder in ladders {
    ladder.insert(2, if years < 50 { "young" } else { "old" })
  }

  ages = [31, 31, 34, 34, 42, 42, 47, 47, 97]
  others = [1, 30, 40, 10, 11, 12, 20, 21, 22]
  records: List<List<Text>> = List.filled_by(9, at => ["{ages[at]}", "{others[at]}"])
  fields = [field_of(ladders), field_of(ladders, column: 1)]
  columns = fields.map(each => Column.new(records, each))
  splitter = Splitter { records, fields, columns, min_size: 2 }
  expect from_both_starts(splitter, [3, 2], max_rounds: 1).is_finished
  expect not from_both_starts(splitter, [2, 2], max_rounds: 1).is_finished
}
