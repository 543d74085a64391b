// Examples of a release by groups.

import coarsen { AmbiguousLabel, Field, GroupRelease, ReleaseError, Rules }
import ./samples { age, allowing, field_of, questions, rows, sex, survey }

fn by_age(ages: Str, rules: Rules = allowing(0)) -> GroupRelease {
  coarsen.release_by_groups(rows(ages), [age()], rules)
}

test "common ages stay exact, and rare ones show their decade" {
  release = by_age("31 31 34 34 42 47")
  expect release.records == rows("31 31 34 34 40s 40s")
  expect release.levels == [[0], [0], [0], [0], [1], [1]]
  expect release.loss == 666_668.0 / 6e6 and release.is_finished
  expect coarsen.release(rows("31 31 34 34 42 47"), [age()], allowing(0)).loss
    == 3.0 * 666_668.0 / 6e6
}

test "a coarser value is free if it covers no other value in the table" {
  ordinary = coarsen.release(rows("31 34 52 52"), [age()], allowing(0))
  expect ordinary.records == rows("30s 30s 50s 50s") and ordinary.loss == 0.25

  by_groups = by_age("31 34 52 52")
  expect by_groups.records == rows("30s 30s 52 52") and by_groups.loss == 0.25
}

test "a budget of one gives one try and one round" {
  release = by_age("31 31 34 34 42 47", allowing(0, budget: 1))
  expect release.records == rows("30s 30s 30s 30s 40s 40s")
  expect release.tried == 1 and not release.is_finished
}

test "each start gets the whole budget in rounds, even if the search needs less" {
  ladders: List<List<Text>> =
    List.filled_by(9, n => ["{n}", "{n / 2}/2", "{n / 4}/4", "{n / 8}/8", "*"])
  fields = [field_of(ladders)]
  records = rows("0 0 1 1 2 2 3 3 4 4 5 5 6 6 7 7 8")
  expect coarsen.release(records, fields, allowing(0, budget: 2)).is_finished

  two = coarsen.release_by_groups(records, fields, allowing(0, budget: 2))
  expect two.records == rows("* * * * * 1/2 1/2 1/2 1/2 2/2 2/2 2/2 2/2 3/2 3/2 3/2 3/2")
  expect two.tried == 2 and not two.is_finished

  three = coarsen.release_by_groups(records, fields, allowing(0, budget: 3))
  expect three.records == rows("* * * 1 1 2 2 3 3 4 4 5 5 6 6 7 7")
  expect three.tried == 2 and three.is_finished
}

test "ages that can't be split by decade are split by exact age" {
  release = by_age("34 34 31 31 97")
  expect release.records == rows("* * * 34 34") and release.sources == [2, 3, 4, 0, 1]
  expect release.levels == [[2], [2], [2], [0], [0]]
  expect release.loss == 0.6 and release.is_finished
  expect coarsen.release(rows("34 34 31 31 97"), [age()], allowing(0)).loss == 1.0
}

test "the second start wins if withholding loses less" {
  release = by_age("34 34 31 31 97", allowing(1))
  expect release.records == rows("31 31 34 34") and release.sources == [2, 3, 0, 1]
  expect release.withheld == [4] and release.loss == 0.2 and release.is_finished
}

test "the first start wins a tie" {
  release = by_age("31 31 52 97", allowing(2))
  expect release.records == rows("* * 31 31") and release.sources == [2, 3, 0, 1]
  expect release.withheld.is_empty() and release.loss == 0.5 and release.is_finished
}

test "a larger allowance can lose more" {
  one = by_age("31 34 34 38 97", allowing(1))
  expect one.records == rows("30s 30s 34 34") and one.withheld == [4]
  expect one.loss.to_fixed(3) == "0.467" and one.is_finished

  three = by_age("31 34 34 38 97", allowing(3))
  expect three.records == rows("* * * 34 34") and three.withheld.is_empty()
  expect three.loss == 0.6 and three.is_finished
}

test "a group is split by the field that saves the most" {
  release = coarsen.release_by_groups(rows("31,F 34,M 42,F 47,M"), [age(), sex()], allowing(0))
  expect release.records == rows("*,F *,F *,M *,M") and release.sources == [0, 2, 1, 3]
  expect release.loss == 0.5 and release.is_finished
}

test "a tie between fields goes to the one that's listed first" {
  records = rows("31,F 31,M 42,F 42,M")
  age_first = coarsen.release_by_groups(records, [age(), sex()], allowing(0))
  expect age_first.records == rows("31,* 31,* 42,* 42,*") and age_first.is_finished

  sex_first = coarsen.release_by_groups(records, [sex(), age()], allowing(0))
  expect sex_first.records == rows("*,F *,F *,M *,M") and sex_first.is_finished
  expect sex_first.levels.all(levels => levels == [0, 2])
}

test "the order of the fields can change the loss" {
  records = rows("31,F 31,F 42,F 42,M 47,M 47,M")
  expect coarsen.release_by_groups(records, [age(), sex()], allowing(0)).loss.to_fixed(3) == "0.167"
  expect coarsen.release_by_groups(records, [sex(), age()], allowing(0)).loss == 0.375
}

test "one rare record erases a common value, unless it may be withheld" {
  fields = [field_of(rows("F,* M,* X,*"))]
  records = rows("F ".repeat(1000) + "M ".repeat(1001) + "X")
  erased = coarsen.release_by_groups(records, fields, allowing(0))
  expect erased.records == rows("* ".repeat(1001) + "M ".repeat(1001))

  kept = coarsen.release_by_groups(records, fields, allowing(1))
  expect kept.records == records[..2001] and kept.withheld == [2001]
}

test "the rounds can give a table back, even if the search was cut short" {
  records = survey(List.filled(5, "no") + List.filled(5, "yes"), 100)
  rules = Rules { min_group_size: 5, max_withheld: 0, budget: 1000 }
  release = coarsen.release_by_groups(records, questions(100), rules)
  expect release.records == records and release.loss == 0.0 and not release.is_finished
}

test "a reader of both releases can single someone out, as README.md warns" {
  common = "31,cold 31,flu 34,cold 34,flu 52,cold 52,flu"
  records = rows("42,flu 42,cold 47,gout 31,flu 31,cold 34,flu 34,cold 52,flu 52,cold")
  ordinary = coarsen.release(records, [age()], allowing(1))
  expect ordinary.records == rows("{common} 42,cold 42,flu").sorted()
  expect ordinary.withheld == [2] and ordinary.loss == 1.0 / 9.0

  by_groups = coarsen.release_by_groups(records, [age()], allowing(1))
  expect by_groups.records == rows("{common} 40s,cold 40s,flu 40s,gout").sorted()
  expect by_groups.withheld.is_empty() and by_groups.loss == 1.0 / 12.0
}

fn city(albany_is_in: Str, column: Size = 0) -> Field {
  field_of([["New York", "New York", "*"], ["Albany", albany_is_in, "*"]], column)
}

test "a label with two meanings is refused, even if the table doesn't use it" {
  records = rows("Albany Albany")
  expect coarsen.release_by_groups(records, [city("New York")], allowing(0)) fails AmbiguousLabel {
    column: 0,
    finer_level: 0,
    coarser_level: 1,
    ladder: 1,
  }

  expect coarsen.release(records, [city("New York")], allowing(0)).records == records
  release = coarsen.release_by_groups(records, [city("Upstate")], allowing(0))
  expect release.records == records and release.is_finished
}

test "that error names the first such field's column, and never the label" {
  fields = [age(), city("New York", column: 7), city("New York", column: 3)]
  expect coarsen.release_by_groups([], fields, allowing(0)) fails AmbiguousLabel { column: 7, .. }
  expect "{AmbiguousLabel { column: 7, finer_level: 0, coarser_level: 2, ladder: 5 }}"
    == "column 7 has one label at levels 0 and 2, but ladder 5 has it at only one of them"
}

test "that error names the first ladder that has the label at only the coarser level" {
  fields = [field_of(rows("a,p,* b,q,p c,a,* d,a,*"))]
  expect coarsen.release(rows("a a"), fields, allowing(0)).records == rows("a a")
  expect coarsen.release_by_groups(rows("a a"), fields, allowing(0)) fails AmbiguousLabel {
    column: 0,
    finer_level: 0,
    coarser_level: 1,
    ladder: 2,
  }
}

test "labels that only look alike aren't refused" {
  expect coarsen.release_by_groups(rows("Albany Albany"), [city("New York ")], allowing(0)) succeeds
}

test "each of the ordinary release's errors comes before a label's" {
  fields = [city("New York")]
  expect coarsen.release_by_groups(
    [],
    [fields[0], age()],
    allowing(0),
  ) fails ReleaseError.repeated_column(0)
  expect coarsen.release_by_groups([[]], fields, allowing(0)) fails ReleaseError.missing_column(
    0,
    0,
  )
  expect coarsen.release_by_groups(
    rows("Troy"),
    fields,
    allowing(0),
  ) fails ReleaseError.unknown_value(0, 0)
  expect coarsen.release_by_groups(
    rows("Albany"),
    fields,
    allowing(0),
  ) fails ReleaseError.too_many_outliers(1)
}

test "a release by groups may have no records, or no fields" {
  empty = by_age("")
  expect empty.records.is_empty() and empty.loss == 0.0 and empty.is_finished

  unlisted = coarsen.release_by_groups(rows("d c b a"), [], allowing(0))
  expect unlisted.records == rows("a b c d") and unlisted.levels == [[], [], [], []]
  expect unlisted.loss == 0.0 and unlisted.is_finished
}

test "its rules can be as large as an Int" {
  most = Int.max_value()
  release = by_age("31 31 34 34", Rules { min_group_size: most, max_withheld: most, budget: most })
  expect release.withheld == [0, 1, 2, 3] and release.loss == 1.0 and release.is_finished
}
