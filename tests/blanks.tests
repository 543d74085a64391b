// Examples of withheld records that are kept as blanked rows.

import coarsen { AmbiguousLabel, Field, Release, ReleaseError, Rules }
import ./samples { age, age_ladders, age_to_decade, allowing, field_of, rows, sex }

fn patients() -> List<List<Text>> { rows("31,flu 52,gout 31,asthma 97,cold") }

test "withheld records appear as blanked rows, and still count as withheld" {
  release = coarsen.release(patients(), [age()], allowing(2), blank: "-")
  expect release.records == rows("-,cold -,gout 31,asthma 31,flu")
  expect release.sources == [3, 1, 2, 0]
  expect release.withheld == [1, 3] and release.blanked() == [1, 3]
  expect release.levels == [0] and release.loss == 0.5
}

test "blanked rows are sorted by the blank's text, which may be empty" {
  unknown = coarsen.release(patients(), [age()], allowing(2), blank: "unknown")
  expect unknown.records == rows("31,asthma 31,flu unknown,cold unknown,gout")
  expect unknown.sources == [2, 0, 3, 1]

  empty = coarsen.release(patients(), [age()], allowing(2), blank: "")
  expect empty.records == rows(",cold ,gout 31,asthma 31,flu") and empty.sources == [3, 1, 2, 0]
}

test "without a blank, nothing is blanked" {
  release = coarsen.release(patients(), [age()], allowing(2))
  expect release.records == rows("31,asthma 31,flu")
  expect release.withheld == [1, 3] and release.blanked().is_empty()
}

test "blanked records use up the allowance" {
  release = coarsen.release(patients(), [age()], allowing(1), blank: "-")
  expect release.records == rows("*,asthma *,cold *,flu *,gout") and release.loss == 1.0
  expect release.withheld.is_empty() and release.blanked().is_empty()
}

test "every listed column is blanked, and sources rise among identical blanked rows" {
  records = rows("flu,52,M flu,31,F cold,31,F flu,97,F gout,42,M cold,42,M")
  fields = [age(column: 1), sex(column: 2)]
  release = coarsen.release(records, fields, allowing(2), blank: "-")
  expect release.records == rows("cold,31,F cold,42,M flu,-,- flu,-,- flu,31,F gout,42,M")
  expect release.sources == [2, 5, 0, 3, 1, 4]
  expect release.withheld == [0, 3] and release.blanked() == [0, 3]
  expect release.levels == [0, 0] and release.loss == 1.0 / 3.0
}

test "every record may be blanked, if the allowance covers them all" {
  records = rows("31 52 97")
  release = coarsen.release(records, [age_to_decade()], allowing(3), blank: "-")
  expect release.records == rows("- - -") and release.sources == [0, 1, 2] and release.loss == 1.0
  expect coarsen.release(records, [age_to_decade()], allowing(2), "-") fails :too_many_outliers(3)
}

test "a lone outlier isn't blanked, since its row would single it out" {
  records = rows("31,flu 97,gout 31,asthma")
  release = coarsen.release(records, [age()], allowing(1), blank: "-")
  expect release.records == rows("31,asthma 31,flu")
  expect release.withheld == [1] and release.blanked().is_empty()
  expect release == coarsen.release(records, [age()], allowing(1))
}

test "a lone outlier is blanked if released rows show the blank in every listed column" {
  records = rows("?,?,flu 97,F,gout ?,?,cold 31,F,flu 31,F,cold")
  fields = [
    field_of([["?", "?"], ["31", "?"], ["97", "?"]]),
    field_of([["?", "?"], ["F", "?"]], column: 1),
  ]

  release = coarsen.release(records, fields, allowing(1), blank: "?")
  expect release.records == rows("31,F,cold 31,F,flu ?,?,cold ?,?,flu ?,?,gout")
  expect release.sources == [4, 3, 2, 0, 1] and release.blanked() == [1]

  // Rows that show it in just one of the two are no cover.
  uncovered = coarsen.release(rows("?,F 97,F ?,F 31,? 31,?"), fields, allowing(1), blank: "?")
  expect uncovered.withheld == [1] and uncovered.blanked().is_empty()
}

test "with no listed fields, a table that's too small isn't published whole" {
  release = coarsen.release(rows("31,flu"), [], allowing(1), blank: "-")
  expect release.records.is_empty() and release.withheld == [0] and release.blanked().is_empty()
}

test "a caller can still take a release apart by the fields that it had before blanks" {
  Release { records, sources: _, withheld: _, levels: _, loss: _, tried: _, is_finished: _ } =
    coarsen.release(patients(), [age()], allowing(2))
  expect records == rows("31,asthma 31,flu")
}

test "a release by groups that withholds nobody blanks nobody" {
  release = coarsen.release_by_groups(patients(), [age()], allowing(2), blank: "-")
  expect release.records == rows("*,cold *,gout 31,asthma 31,flu") and release.loss == 0.5
  expect release.withheld.is_empty() and release.blanked().is_empty()
}

test "by groups, a blanked row has no levels" {
  records = rows("97 31 31 42 47 52")
  release = coarsen.release_by_groups(records, [age_to_decade()], allowing(2), blank: "-")
  expect release.records == rows("- - 31 31 40s 40s") and release.sources == [0, 5, 1, 2, 3, 4]
  expect release.levels == [[], [], [0], [0], [1], [1]]
  expect release.withheld == [0, 5] and release.blanked() == [0, 5] and release.loss == 2.5 / 6.0
}

test "by groups too, every record may be blanked if the allowance covers them all" {
  records = rows("31 52 97")
  fields = [age_to_decade()]
  release = coarsen.release_by_groups(records, fields, allowing(3), blank: "-")
  expect release.records == rows("- - -") and release.sources == [0, 1, 2] and release.loss == 1.0
  expect coarsen.release_by_groups(records, fields, allowing(2), "-") fails :too_many_outliers(3)
}

test "by groups too, a lone outlier isn't blanked" {
  records = rows("34 34 31 31 97")
  release = coarsen.release_by_groups(records, [age()], allowing(1), blank: "-")
  expect release.records == rows("31 31 34 34")
  expect release.withheld == [4] and release.blanked().is_empty()
}

test "either call blanks records of any length" {
  records = rows("31 31,flu,x 52,gout 97")
  ordinary = coarsen.release(records, [age_to_decade()], allowing(2), blank: "-")
  expect ordinary.records == rows("- -,gout 31 31,flu,x") and ordinary.sources == [3, 2, 0, 1]
  expect ordinary.withheld == [2, 3] and ordinary.blanked() == [2, 3] and ordinary.loss == 0.5

  by_groups = coarsen.release_by_groups(records, [age_to_decade()], allowing(2), blank: "-")
  expect by_groups.records == ordinary.records and by_groups.sources == ordinary.sources
  expect by_groups.withheld == [2, 3] and by_groups.blanked() == [2, 3] and by_groups.loss == 0.5
}

fn expect_refusal(
  records: [List<Text>],
  fields: [Field],
  rules: Rules,
  blank: Str,
  column: Size,
  ladder: Size,
) {
  expect coarsen.release(records, fields, rules, blank) fails :misleading_blank(column, ladder)
  expect coarsen.release_by_groups(
    records, fields, rules, blank,
  ) fails ReleaseError.misleading_blank(column, ladder)
}

fn age_or(other: Str) -> Field { field_of(age_ladders() + rows("{other},{other},*")) }

test "a blank that's a real age or decade is refused, whether or not the table uses it" {
  records = rows(each("31,flu 31,asthma 97,gout", ""))
  expect_refusal(records, [age()], allowing(1), "31", column: 0, ladder: 31)
  expect_refusal(records, [age()], allowing(1), "30s", column: 0, ladder: 30)
  expect_refusal(records, [age()], allowing(1), "50s", column: 0, ladder: 50)
}

test "a blank that's on no ladder is accepted, even if it looks like a label" {
  records = rows("31,flu 31,asthma 97,gout")
  blank = each("-", "30s ")
  ordinary = coarsen.release(records, [age()], allowing(1), blank)
  expect ordinary.records == rows("31,asthma 31,flu")
  expect ordinary.withheld == [2] and ordinary.blanked().is_empty()

  by_groups = coarsen.release_by_groups(records, [age()], allowing(1), blank)
  expect by_groups.records == ordinary.records
    and by_groups.withheld == [2]
    and by_groups.blanked().is_empty()
}

test "the empty blank is refused where cells can be empty" {
  records = rows(",flu ,asthma 97,gout")
  expect_refusal(records, [age_or("")], allowing(1), "", column: 0, ladder: 100)
}

test "a blank that's on every ladder is accepted, since it's true of everyone" {
  release = coarsen.release(patients(), [age()], allowing(2), blank: "*")
  expect release.records == rows("*,cold *,gout 31,asthma 31,flu")
  expect release.withheld == [1, 3] and release.blanked() == [1, 3]
}

test "a blank is refused for the first such field as listed, before any other error" {
  ages = age_or("unknown")
  sexes = field_of([["F", "*"], ["M", "*"], ["unknown", "*"]], column: 1)
  records = rows(each("31,F 31,F", "31,F", "200,F 31,F", "31"))
  expect_refusal(records, [ages, sexes], allowing(0), "unknown", column: 0, ladder: 100)
  expect_refusal(records, [sexes, ages], allowing(0), "unknown", column: 1, ladder: 2)
  expect_refusal(records, [age(), age(), sexes], allowing(0), "unknown", column: 1, ladder: 2)
}

test "a blank is on every ladder even if they have it at different levels" {
  fields = [field_of([["Bronx", "New York"], ["New York", "New York"]])]
  records = rows("Bronx Bronx")
  rules = allowing(0)
  expect_refusal(records, fields, rules, "Bronx", column: 0, ladder: 0)
  expect coarsen.release(records, fields, rules, "New York").records == records
  expect coarsen.release_by_groups(records, fields, rules, "New York") fails AmbiguousLabel {
    column: 0,
    finer_level: 0,
    coarser_level: 1,
    ladder: 0,
  }
}

test "repeated ladders count toward the position of the one that has the blank" {
  repeated = field_of(rows("F,* F,* M,* F,* M,*"), column: 3)
  expect_refusal([], [repeated], allowing(0), "M", column: 3, ladder: 2)
}

test "a field with no ladders accepts any blank" {
  fields = [field_of([])]
  expect coarsen.release([], fields, allowing(0), blank: "") succeeds
}
