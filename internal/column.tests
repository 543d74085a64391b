fn column_of(towns: [Str]) -> Column {
  hierarchy = Hierarchy.new([
    ["Bend", "Deschutes", "Oregon", "*"],
    ["Sisters", "Deschutes", "Oregon", "*"],
    ["Salem", "Marion", "Oregon", "*"],
    ["Boise", "Ada", "Idaho", "*"],
  ])

  Column.new(towns.map(town => [town]), Field { column: 0, hierarchy })
}

test "a value loses the share of the others that it's merged with" {
  column = column_of(["Bend", "Sisters", "Salem", "Boise", "Bend"])
  expect [0, 1, 2, 3].map(tier => column.loss([0], tier)) == [0, 333_334, 666_667, 1_000_000]
  expect [0, 1, 2, 3].map(tier => column.loss([3], tier)) == [0, 0, 0, 1_000_000]
  expect column.loss([0, 2, 4], 1) == 666_668
}

test "records share a label where their ladders have met" {
  column = column_of(["Bend", "Sisters", "Salem"])
  expect column.label(0, 0) != column.label(1, 0)
  expect column.label(0, 1) == column.label(1, 1) and column.label(0, 1) != column.label(2, 1)
}

test "ladders that no record uses don't count" {
  expect column_of(["Bend", "Sisters"]).loss([0], 1) == max_value_loss
}

test "a level that merges nothing is left out" {
  expect column_of(["Bend", "Salem"]).tiers.map(tier => tier.level) == [0, 2]
  expect column_of(["Bend", "Bend"]).tiers.size == 1
  expect column_of([]).tiers.size == 1
}
