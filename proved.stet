// What's proved of two releases together.

import ./coarsen { AmbiguousLabel, Field, ReleaseError, Rules, release, release_by_groups }
import ./internal/field { accepts_blank }
import ./internal/order
import ./internal/outcome { Problem }
import ./internal/proofs/reordering

// However a table's rows are ordered, the same records are published, in the same order. If the
// budget runs out, it's only tested that the levels are the same (tests/against_model.tests).
pub proof fn row_order_is_hidden(
  a: List<List<Text>>,
  b: List<List<Text>>,
  fields: List<Field>,
  rules: Rules,
  blank: Str?,
) {
  require is_permutation(a, b)
  claim if release(a, fields, rules, blank) returns first
      and release(b, fields, rules, blank) returns second {
    if (first.is_finished and second.is_finished) or first.levels == second.levels {
      first.records == second.records
    }
  }

  if release(a, fields, rules, blank) returns first
      and release(b, fields, rules, blank) returns second {
    problem = Problem { records: a, fields, min_group_size: rules.min_group_size }
    reordered = Problem { ..problem, records: b }
    reordering.same_outcome(problem, reordered, first.levels)
    reordering.same_outcome(problem, reordered, second.levels)
    if blank is some(text) {
      reordering.same_blanks(problem, reordered, first.levels, text)
    }

    // Each finished search's levels are as good as the other's, and no two combinations tie.
    prove if first.is_finished and second.is_finished { first.levels == second.levels }
    if first.levels == second.levels {
      order.one_text_order(first.records, first.sources, second.records, second.sources)
    }
  }
}

// A release by groups loses no more than the ordinary release, and withholds nobody else.
pub proof fn groups_do_no_worse(
  records: List<List<Text>>,
  fields: List<Field>,
  rules: Rules,
  blank: Str?,
) {
  spec problem = Problem { records, fields, min_group_size: rules.min_group_size }

  claim if release(records, fields, rules, blank) returns ordinary
      and release_by_groups(records, fields, rules, blank) returns by_groups {
    problem.loss_by_groups(by_groups.levels_by_source(records.size))
        <= problem.loss(ordinary.levels)
      and (every at in by_groups.withheld { ordinary.withheld.has(at) })
      and by_groups.tried == ordinary.tried
      and (ordinary.is_finished or not by_groups.is_finished)
  }

  claim if release(records, fields, rules, blank) returns ordinary
      and release_by_groups(records, fields, rules, blank) returns by_groups {
    by_groups.loss <= ordinary.loss
  }

  if release(records, fields, rules, blank) returns ordinary
      and release_by_groups(records, fields, rules, blank) returns by_groups {
    most = records.size * fields.size * 1_000_000
    lost = problem.loss_by_groups(by_groups.levels_by_source(records.size))
    if most > 0 {
      rounding_keeps_order(lost, problem.loss(ordinary.levels), most)
    }
  }
}

proof fn rounding_keeps_order(less: Int, more: Int, most: Int) {
  require 0 <= less <= more <= Int.max_value(), 1 <= most <= Int.max_value()
  claim F64(less) / F64(most) <= F64(more) / F64(most)
}

// Apart from refusing a label with two meanings, the two calls fail alike.
pub proof fn both_fail_alike(
  records: List<List<Text>>,
  fields: List<Field>,
  rules: Rules,
  blank: Str?,
) {
  claim if release(records, fields, rules, blank) fails error
      and release_by_groups(records, fields, rules, blank) fails other {
    other is ReleaseError(same) and same == error
  }

  claim if release(records, fields, rules, blank) fails _
      and release_by_groups(records, fields, rules, blank) returns _ {
    false
  }

  claim if release(records, fields, rules, blank) returns _
      and release_by_groups(records, fields, rules, blank) fails other {
    other is AmbiguousLabel(_)
  }
}

// An accepted blank changes nothing that the ordinary release chooses, reports or fails with.
pub proof fn blank_only_adds_rows(
  records: List<List<Text>>,
  fields: List<Field>,
  rules: Rules,
  blank: Str?,
) {
  require accepts_blank(fields, blank)
  claim if release(records, fields, rules) returns without
      and release(records, fields, rules, blank) returns blanked {
    blanked.withheld == without.withheld
      and blanked.levels == without.levels
      and identical(blanked.loss, without.loss)
      and blanked.tried == without.tried
      and blanked.is_finished == without.is_finished
  }

  claim if release(records, fields, rules) fails error
      and release(records, fields, rules, blank) fails other {
    other == error
  }

  claim if release(records, fields, rules) fails _
      and release(records, fields, rules, blank) returns _ {
    false
  }

  claim if release(records, fields, rules) returns _
      and release(records, fields, rules, blank) fails _ {
    false
  }
}

// The same goes for a release by groups.
pub proof fn blank_only_adds_rows_to_groups(
  records: List<List<Text>>,
  fields: List<Field>,
  rules: Rules,
  blank: Str?,
) {
  require accepts_blank(fields, blank)
  claim if release_by_groups(records, fields, rules) returns without
      and release_by_groups(records, fields, rules, blank) returns blanked {
    blanked.withheld == without.withheld
      and blanked.levels_by_source(records.size) == without.levels_by_source(records.size)
      and identical(blanked.loss, without.loss)
      and blanked.tried == without.tried
      and blanked.is_finished == without.is_finished
  }

  claim if release_by_groups(records, fields, rules) fails error
      and release_by_groups(records, fields, rules, blank) fails other {
    other == error
  }

  claim if release_by_groups(records, fields, rules) fails _
      and release_by_groups(records, fields, rules, blank) returns _ {
    false
  }

  claim if release_by_groups(records, fields, rules) returns _
      and release_by_groups(records, fields, rules, blank) fails _ {
    false
  }
}
