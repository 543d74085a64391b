// What's proved of two releases together.

import ./coarsen { Field, Rules, release }
import ./internal/order
import ./internal/outcome { Problem }
import ./internal/proofs/reordering

// However a table's rows are ordered, the same records are published, in the same order. If the
// budget runs out, it's only tested that the levels are the same (tests/model.tests).
pub proof fn row_order_is_hidden(
  a: List<List<Text>>,
  b: List<List<Text>>,
  fields: List<Field>,
  rules: Rules,
) {
  require is_permutation(a, b)
  claim if release(a, fields, rules) returns first and release(b, fields, rules) returns second {
    if (first.is_finished and second.is_finished) or first.levels == second.levels {
      first.records == second.records
    }
  }

  if release(a, fields, rules) returns first and release(b, fields, rules) returns second {
    problem = Problem { records: a, fields, min_group_size: rules.min_group_size }
    reordered = Problem { ..problem, records: b }
    reordering.same_outcome(problem, reordered, first.levels)
    reordering.same_outcome(problem, reordered, second.levels)

    // Each finished search's levels are as good as the other's, and no two combinations tie.
    prove if first.is_finished and second.is_finished { first.levels == second.levels }
    if first.levels == second.levels {
      order.one_text_order(first.records, first.sources, second.records, second.sources)
    }
  }
}
