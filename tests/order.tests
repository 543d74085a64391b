// Checks that the order of the released records comes from their own text alone.

import coarsen { Field, Hierarchy, Release, Rules }

fn release_by_sex(
  records: [List<Text>],
  column: Size,
  min_group_size: Int,
  budget: Int = 100,
) -> Release {
  sex = Field { column, hierarchy: Hierarchy.new([["F", "*"], ["M", "*"]]) }
  coarsen.release(records, [sex], Rules { min_group_size, max_withheld: 0, budget })
}

const women_first: List<List<Text>> = [["F", "flu"], ["F", "gout"], ["M", "asthma"], ["M", "flu"]]

test "a table that's sorted by sex isn't released with the women first" {
  release = release_by_sex(women_first, column: 0, min_group_size: 3)
  expect release.records == [["*", "asthma"], ["*", "flu"], ["*", "flu"], ["*", "gout"]]
  expect release.sources == [2, 0, 3, 1]
}

test "the same table backwards gives the same records" {
  release = release_by_sex(women_first.reversed(), column: 0, min_group_size: 3)
  expect release.records == [["*", "asthma"], ["*", "flu"], ["*", "flu"], ["*", "gout"]]
  expect release.sources == [1, 0, 3, 2]
}
