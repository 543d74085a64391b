// Examples of the ordinary release.

import coarsen { Field, Hierarchy, ReleaseError, Rules }
import ./samples { age, allowing, questions, rows, sex, survey }

// These ladders never meet, so Idaho and Oregon stay apart.
fn towns() -> Field {
  hierarchy = Hierarchy.new([
    ["Bend", "Deschutes", "Oregon"],
    ["Sisters", "Deschutes", "Oregon"],
    ["Salem", "Marion", "Oregon"],
    ["Boise", "Ada", "Idaho"],
  ])

  Field { column: 1, hierarchy }
}

const patients: List<List<Text>> = [
  ["31", "Bend", "flu"],
  ["52", "Salem", "gout"],
  ["97", "Boise", "flu"],
  ["34", "Sisters", "asthma"],
  ["58", "Salem", "flu"],
]

test "it returns the coarsened records, and says what it withheld" {
  release = coarsen.release(patients, [age(), towns()], allowing(1))
  expect release.records == [
    ["30s", "Deschutes", "asthma"],
    ["30s", "Deschutes", "flu"],
    ["50s", "Marion", "flu"],
    ["50s", "Marion", "gout"],
  ]

  expect release.sources == [3, 0, 4, 1] and release.withheld == [2]
  expect release.levels == [1, 1] and release.is_finished

  // Four ages lose a quarter, two towns lose a third, and the withheld record loses two values.
  expect release.loss.to_fixed(4) == "0.3667"
}

test "a search that's cut short says so, and still meets the rules" {
  release = coarsen.release(patients, [age(), towns()], allowing(1, budget: 1))
  expect release.records.all(record => record[..2] == ["*", "Oregon"])
  expect release.withheld == [2] and release.tried == 1 and not release.is_finished
}

test "many fields need a large budget, even if the table needs no coarsening" {
  records = survey(List.filled(5, "no") + List.filled(5, "yes"), 100)
  rules = Rules { min_group_size: 5, max_withheld: 0, budget: 1000 }
  cut_short = coarsen.release(records, questions(100), rules)
  expect cut_short.records == records.map(record => record[..11] + List.filled(89, Text("*")))
  expect cut_short.loss == 0.89 and not cut_short.is_finished

  full = coarsen.release(records, questions(100), Rules { ..rules, budget: 5051 })
  expect full.records == records and full.tried == 5051 and full.is_finished
}

test "it says what allowance it would need" {
  expect coarsen.release(patients, [age(), towns()], allowing(0)) fails :too_many_outliers(1)
}

test "groups of one need no coarsening" {
  release = coarsen.release(patients, [age(), towns()], Rules { ..allowing(1), min_group_size: 1 })
  expect release.records == patients.sorted() and release.loss == 0.0
}

test "an empty table gives an empty release" {
  release = coarsen.release([], [age(), towns()], allowing(1))
  expect release.records.is_empty() and release.withheld.is_empty()
  expect release.levels == [0, 0] and release.loss == 0.0 and release.is_finished
}

test "with no fields, the table is one group" {
  expect coarsen.release(patients, [], allowing(1)).records == patients.sorted()
  expect coarsen.release(patients[..1], [], allowing(1)).withheld == [0]
  expect coarsen.release(patients, [], Rules {
    ..allowing(1),
    min_group_size: 6,
  }) fails :too_many_outliers(5)
}

test "the rules can be as large as an Int" {
  most = Int.max_value()
  rules = Rules { min_group_size: most, max_withheld: most, budget: most }
  release = coarsen.release(patients, [age(), towns()], rules)
  expect release.withheld == [0, 1, 2, 3, 4] and release.loss == 1.0 and release.is_finished
}

test "a table that doesn't fit its fields is refused" {
  expect coarsen.release(patients, [towns(), age(), towns()], allowing(1)) fails :repeated_column(1)
  expect coarsen.release(patients + [["31"]], [age(), towns()], allowing(1)) fails :missing_column(
    5,
    1,
  )
  expect coarsen.release([["31", "bend"]], [age(), towns()], allowing(1)) fails :unknown_value(0, 1)
  expect coarsen.release([["30s", "Bend"]], [age(), towns()], allowing(1)) fails :unknown_value(
    0,
    0,
  )
}

test "a refusal names the record and the column, whichever they are" {
  at = each(0..patients.size)
  column = each(0, 1)
  fields = [towns(), age()]
  var records = copy patients
  records[at][column] = "?"
  expect coarsen.release(records, fields, allowing(1)) fails :unknown_value(at, column)

  records[at] = ["31"]
  expect coarsen.release(records, fields, allowing(1)) fails :missing_column(at, 1)
}

fn expect_unknown_value(records: [List<Text>], fields: [Field], at: Size, column: Size) {
  rules = allowing(1)
  expect coarsen.release(records, fields, rules) fails :unknown_value(at, column)
  expect coarsen.release_by_groups(records, fields, rules) fails :unknown_value(at, column)
}

test "an unknown value is refused for the first field as listed, even if it could be withheld" {
  records = rows("31,F 31,F 200,X")
  expect_unknown_value(records, [age(), sex()], at: 2, column: 0)
  expect_unknown_value(records, [sex(), age()], at: 2, column: 1)
}

test "of several records with an unknown value, the first is named" {
  records = rows("31,X 200,F")
  expect_unknown_value(records, [age(), sex()], at: 0, column: 1)
  expect_unknown_value(records, [sex(), age()], at: 0, column: 1)
}

test "an error says where the trouble is" {
  expect "{ReleaseError.repeated_column(1)}" == "column 1 is listed twice"
  expect "{ReleaseError.missing_column(5, 1)}" == "record 5 has no column 1"
  expect "{ReleaseError.unknown_value(5, 1)}"
    == "record 5 has a value in column 1 that has no ladder"
  expect "{ReleaseError.too_many_outliers(3)}"
    == "even at the coarsest levels, max_withheld would have to be 3"
  expect "{ReleaseError.misleading_blank(1, 5)}"
    == "the blank is on ladder 5 of column 1, but not on all of its ladders"
}
