// Coarsens the identifying fields of a table until every released record shares its description
// with enough others, and withholds a limited number of outliers.
//
// Each call claims what it promises, and then takes its steps. proved.stet has the promises that
// compare two calls.

pub module

import ./internal/by_groups/by_groups { Coarsened, coarsen_by_groups }
import ./internal/checks {
  check_input, check_labels, has_two_meanings, is_listed_twice, lacks_column, lacks_ladder,
}
import ./internal/errors
import ./internal/field {
  accepts_blank, first_misleads_at, is_all_blank, is_blanked, is_coarsened, is_true_of,
  ladders_meet,
}
import ./internal/hierarchy { has_clear_labels }
import ./internal/order { is_in_text_order }
import ./internal/ordinary/candidate { no_try_lost_less }
import ./internal/ordinary/groups { Groups }
import ./internal/ordinary/ordinary { choose_levels, coarsen_all }
import ./internal/outcome { Problem, are_levels }
import ./internal/publish { rows_to_publish }
import ./internal/results { levels_by_row, loss_share }
import ./internal/rows { accounts_for_all, group_size }
import ./internal/rules

pub type Hierarchy = hierarchy.Hierarchy
pub type HierarchyError = hierarchy.HierarchyError
pub type Field = field.Field
pub type Rules = rules.Rules
pub type Count = rules.Count
pub type Positive = rules.Positive
pub type Release = results.Release
pub type GroupRelease = results.GroupRelease
pub type ReleaseError = errors.ReleaseError
pub type AmbiguousLabel = errors.AmbiguousLabel

// Chooses a level for each field, so as to meet the rules with the least loss of detail that can be
// found within the budget, and returns the records at those levels.
//
// With a blank, the withheld records appear too, with the blank in each listed column, unless fewer
// than `min_group_size` rows would then show it in all of them. A blank that's on some of a field's
// ladders, but not on all, is refused.
pub fn release(records: [List<Text>], fields: [Field], rules: Rules, blank: Str? = none) -> Release
    fails ReleaseError {
  spec problem = Problem { records, fields, min_group_size: rules.min_group_size }

  // Nobody is released in a group that's too small, even as a blanked row.
  claim if succeeds {
    every record in result.records {
      group_size(record, result.records, fields) >= rules.min_group_size
    }
  }

  // Each released record is a truthful coarsening of its source, or is its source blanked.
  claim if succeeds {
    result.levels.size == fields.size
      and result.records.size == result.sources.size
      and every at, source in result.sources {
        source < records.size
          and if result.withheld.has(source) {
            blank is some(text) and is_blanked(records[source], result.records[at], fields, text)
          } else {
            is_coarsened(records[source], result.records[at], fields, result.levels)
          }
      }
  }

  // No row says anything false of its source, even if it's blanked.
  claim if succeeds {
    every at, source in result.sources { is_true_of(records[source], result.records[at], fields) }
  }

  // A record's place comes from its released text alone.
  claim if succeeds { is_in_text_order(result.records, result.sources) }

  // Each record is released as often as the table gives it at the chosen levels.
  claim if succeeds {
    every record: List<Text> {
      result.records.count_of(record)
        == problem.copies(record, result.levels)
          + if blank is some(text) and not result.blanked().is_empty() {
            problem.blanked_copies(record, result.levels, text)
          } else {
            0
          }
    }
  }

  // The withheld records are blanked just when there's a blank, and its group is large enough.
  claim if succeeds {
    if blank is some(text)
        and problem.blank_group_size(result.levels, text) >= rules.min_group_size {
      result.blanked() == result.withheld
    } else {
      result.blanked().is_empty()
    }
  }

  // Every record is accounted for, and few enough are withheld.
  claim if succeeds {
    accounts_for_all(result.sources, result.withheld, result.blanked(), records.size)
  }

  claim if succeeds { result.withheld.size <= rules.max_withheld }
  claim if succeeds {
    are_levels(result.levels, fields) and result.withheld.size == problem.outliers(result.levels)
  }

  // A record is withheld only if its group would be too small at the chosen levels.
  claim if succeeds {
    every at in result.withheld {
      at < records.size
        and records.count(other => ladders_meet(records[at], other, fields, result.levels))
          < rules.min_group_size
    }
  }

  // And then it always is.
  claim if succeeds {
    every at, record in records {
      if problem.is_outlier(record, result.levels) { result.withheld.has(at) }
    }
  }

  // The loss that's reported is what the chosen levels lose, as a share of all that could be lost.
  claim if succeeds {
    most = records.size * fields.size * 1_000_000
    identical(
      result.loss,
      if most == 0 { 0.0 } else { F64(problem.loss(result.levels)) / F64(most) },
    )
  }

  // If the search finished, no levels that keep to the allowance are better.
  claim if succeeds and result.is_finished {
    every levels: List<Size> {
      if are_levels(levels, fields) and problem.outliers(levels) <= rules.max_withheld {
        problem.is_as_good(result.levels, levels)
      }
    }
  }

  // Even if the budget ran out, it returns the least loss that it found.
  claim if succeeds { no_try_lost_less(problem.loss(result.levels)) }

  // The search keeps to its budget, and doesn't give up before that's spent.
  claim if succeeds { 1 <= result.tried <= rules.budget }
  claim if succeeds { result.is_finished or result.tried == rules.budget }

  // The tries that it counts are the work that it does, in calls that go through one column.
  claim if succeeds { Groups.preview.calls.size <= 2 * (result.tried - 1) }
  claim if succeeds { Groups.split.calls.size <= fields.size + result.tried - 1 }

  // A blank is refused just when it could be false of a record, whatever else is wrong.
  claim (fails :misleading_blank(_, _)) == not accepts_blank(fields, blank)

  // A table is refused only for the reason that the error gives.
  claim if fails error {
    match error {
      :misleading_blank(column, ladder) => first_misleads_at(column, ladder, fields, blank)
      :repeated_column(column) => is_listed_twice(column, fields)
      :missing_column(at, column) => lacks_column(at, column, records, fields)
      :unknown_value(at, column) => lacks_ladder(at, column, records, fields)
      :too_many_outliers(count) => count > rules.max_withheld and problem.needs_allowance(count)
    }
  }

  claim terminates

  check_input(records, fields, blank)
  (_, found) = choose_levels(records, fields, rules)
  rows = coarsen_all(records, fields, found.levels, rules.min_group_size)
  published = rows_to_publish(rows, records, fields, rules.min_group_size, blank)
  Release {
    records: published.released,
    sources: published.sources,
    withheld: published.withheld,
    levels: found.levels,
    loss: loss_share(found.loss, records.size * fields.size),
    tried: found.tried,
    is_finished: found.is_finished,
  }
}

// Splits the records into groups that each have levels of their own, so a column may mix levels. It
// never loses more than `release` does, but one rare record can still keep a large group coarse. It
// uses a blank in the same way.
pub fn release_by_groups(
  records: [List<Text>],
  fields: [Field],
  rules: Rules,
  blank: Str? = none,
) -> GroupRelease fails ReleaseError | AmbiguousLabel {
  spec problem = Problem { records, fields, min_group_size: rules.min_group_size }

  // Nobody is released in a group that's too small, even as a blanked row.
  claim if succeeds {
    every record in result.records {
      group_size(record, result.records, fields) >= rules.min_group_size
    }
  }

  // Each released record is a truthful coarsening of its source, at its own levels, or is its
  // source blanked, with no levels.
  claim if succeeds {
    result.levels.size == result.sources.size
      and result.records.size == result.sources.size
      and every at, source in result.sources {
        source < records.size
          and if result.withheld.has(source) {
            blank is some(text)
              and is_blanked(records[source], result.records[at], fields, text)
              and result.levels[at].is_empty()
          } else {
            is_coarsened(records[source], result.records[at], fields, result.levels[at])
          }
      }
  }

  // Given a blank, the withheld records are left out only if its group would be too small.
  claim if succeeds {
    if blank is some(text) {
      result.blanked() == result.withheld
        or result.withheld.size + result.records.count(row => is_all_blank(row, fields, text))
          < rules.min_group_size
    } else {
      result.blanked().is_empty()
    }
  }

  // No row says anything false of its source, even if it's blanked.
  claim if succeeds {
    every at, source in result.sources { is_true_of(records[source], result.records[at], fields) }
  }

  // A record's place comes from its released text alone.
  claim if succeeds { is_in_text_order(result.records, result.sources) }

  // Every record is accounted for, and few enough are withheld.
  claim if succeeds {
    accounts_for_all(result.sources, result.withheld, result.blanked(), records.size)
  }

  claim if succeeds { result.withheld.size <= rules.max_withheld }

  // The loss that's reported is what the reported levels lose.
  claim if succeeds {
    most = records.size * fields.size * 1_000_000
    lost = problem.loss_by_groups(result.levels_by_source(records.size))
    identical(result.loss, if most == 0 { 0.0 } else { F64(lost) / F64(most) })
  }

  // No label that's released has two meanings, and ladders are refused only for one that does.
  claim if succeeds {
    every each in fields { has_clear_labels(each.hierarchy.given) }
  }

  claim if fails AmbiguousLabel(error) { has_two_meanings(error, fields) }

  // A blank is refused just when it could be false of a record, whatever else is wrong.
  claim (fails ReleaseError(:misleading_blank(_, _))) == not accepts_blank(fields, blank)

  claim terminates

  check_input(records, fields, blank)
  (columns, found) = choose_levels(records, fields, rules)
  check_labels(fields)
  Coarsened { rows, levels, loss, is_finished } =
    coarsen_by_groups(records, fields, rules, columns, found.tiers)
  published = rows_to_publish(rows, records, fields, rules.min_group_size, blank)
  row_levels = levels_by_row(levels, published)
  GroupRelease {
    records: published.released,
    sources: published.sources,
    withheld: published.withheld,
    levels: row_levels,
    loss: loss_share(loss, records.size * fields.size),
    tried: found.tried,
    is_finished: found.is_finished and is_finished,
  }
}
