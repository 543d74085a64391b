// Checks that the order of the released records comes from their own text alone.

import coarsen { Field, Hierarchy, Release, Rules }
import ./samples { sex }

fn release_by_sex(
  records: [List<Text>],
  column: Size,
  min_group_size: Int,
  budget: Int = 100,
) -> Release {
  coarsen.release(records, [sex(column)], Rules { min_group_size, max_withheld: 0, budget })
}

const women_first: List<List<Text>> = [["F", "flu"], ["F", "gout"], ["M", "asthma"], ["M", "flu"]]

test "a table that's sorted by sex isn't released with the women first" {
  release = release_by_sex(women_first, column: 0, min_group_size: 3)
  expect release.records == [["*", "asthma"], ["*", "flu"], ["*", "flu"], ["*", "gout"]]
  expect release.sources == [2, 0, 3, 1]
}

test "the same table backwards gives the same records" {
  release = release_by_sex(women_first.reversed(), column: 0, min_group_size: 3)
  expect release.records == [["*", "asthma"], ["*", "flu"], ["*", "flu"], ["*", "gout"]]
  expect release.sources == [1, 0, 3, 2]
}

test "README.md's example is sorted by the column that isn't listed" {
  ages = Hierarchy.new([["31", "30s", "any"], ["34", "30s", "any"], ["97", "90s", "any"]])
  towns = Hierarchy.new([
    ["Bend", "Deschutes County", "Oregon"],
    ["Sisters", "Deschutes County", "Oregon"],
    ["Burns", "Harney County", "Oregon"],
  ])

  release = coarsen.release(
    [["31", "Bend", "flu"], ["97", "Burns", "gout"], ["34", "Sisters", "asthma"]],
    [Field { column: 0, hierarchy: ages }, Field { column: 1, hierarchy: towns }],
    Rules { min_group_size: 2, max_withheld: 1, budget: 1000 },
  )

  expect release.records
    == [["30s", "Deschutes County", "asthma"], ["30s", "Deschutes County", "flu"]]
  expect release.sources == [2, 0] and release.withheld == [1]
}

const sex_last: List<List<Text>> = [["gout", "F"], ["flu", "M"], ["flu", "F"], ["asthma", "M"]]

test "column 0 decides first, even if it isn't listed and nothing is coarsened" {
  release = release_by_sex(sex_last, column: 1, min_group_size: 2)
  expect release.records == [["asthma", "M"], ["flu", "F"], ["flu", "M"], ["gout", "F"]]
  expect release.sources == [3, 2, 1, 0]
}

test "an unfinished release is sorted too, and not by the values that it hides" {
  release = release_by_sex(sex_last, column: 1, min_group_size: 2, budget: 1)
  expect release.records == [["asthma", "*"], ["flu", "*"], ["flu", "*"], ["gout", "*"]]
  expect release.sources == [3, 1, 2, 0] and not release.is_finished
}

test "values compare by their bytes, and the start of a value or a record comes first" {
  records: List<List<Text>> = [
    ["b"],
    ["a", "z"],
    ["B"],
    ["9"],
    ["10"],
    ["a"],
    ["a b"],
    ["\u{e9}"],
    [""],
    [],
  ]
  release = coarsen.release(records, [], Rules { min_group_size: 1, max_withheld: 0, budget: 100 })
  expect release.sources == [9, 8, 4, 3, 2, 5, 1, 6, 0, 7]
  expect release.records == release.sources.map(source => records[source])
}
