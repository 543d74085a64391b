// Finds the combination of tiers that loses least, by branch and bound.
//
// It starts from the coarsest combination, so it has an answer from its first try, and lowers one
// field at a time. From each combination it tries every open field, and follows the best step
// first. Once a step has been explored, its field is closed for the steps that remain, so no
// combination is tried twice. A field is also closed when lowering it withholds too many records,
// since finer tiers elsewhere could only withhold more.
//
// Its path mustn't depend on the order of the records or on how their values were numbered, or a
// search that's cut short would give that order away. So it decides by totals and fields alone.

part proofs/search

import ../column { Column, as_levels, levels_of }
import ../proofs/table { Table, is_as_fine }
import ../rules
import ./candidate { Candidate, Score, coarsest, is_below, no_try_lost_less }
import ./groups { Groups }

// Even the coarsest tiers would withhold `outliers` records, which is more than the rules allow.
pub data TooManyOutliers { outliers: Int }

pub data Found { tiers: List<Size>, levels: List<Size>, loss: Int, tried: Int, is_finished: Bool }

// A combination to go on from, and the fields that may still be lowered below it.
data Node { candidate: Candidate, groups: Groups, open_fields: List<Size> }

// A combination, and the steps from it that haven't been explored, with the best one last.
data Branch { candidate: Candidate, groups: Groups, steps: List<Step> }

// What comes of lowering one field. The path can hold a step for nearly every try, so a step keeps
// only what ranks it, and not its candidate, which grows with the number of fields.
data Step { field: Size, loss: Int, withheld: Int }

pub fn search(columns: [Column], record_count: Size, rules: rules.Rules) -> Found
    fails TooManyOutliers {
  spec table = Table { columns, record_count, min_size: rules.min_group_size }

  claim if succeeds { result.is_allowed(table, rules) }
  claim if succeeds and result.is_finished {
    every rival: List<Size> { not beats(rival, result.tiers, table, rules) }
  }

  claim if succeeds { no_try_lost_less(result.loss) }
  claim if fails error {
    error.outliers == table.withheld(table.coarsest()) and error.outliers > rules.max_withheld
  }

  claim if succeeds { 1 <= result.tried <= rules.budget }
  claim if succeeds { result.is_finished or result.tried == rules.budget }
  claim if succeeds { Groups.preview.calls.size <= 2 * (result.tried - 1) }
  claim if succeeds { Groups.split.calls.size <= columns.size + result.tried - 1 }

  (start, groups) = coarsest(columns, record_count, rules.min_group_size)
  if start.withheld > rules.max_withheld { fail TooManyOutliers { outliers: start.withheld } }

  proof start.has_true_loss(table)
  var best = start.score(), tried = 1, path = List<Branch>()
  open_fields = lowerable(start, List.filled_by(columns.size, field => Size(field)))
  var node = Node { candidate: start, groups, open_fields }
  loop {
    // Only the first node can have no open fields, so every later one uses up some budget.
    decreases (rules.budget - tried, Int(node.open_fields.is_empty()))
    invariant is_allowed(best, table, rules) and node.is_sound(table, rules)
    invariant every branch in path { branch.is_sound(table, rules) }
    invariant has_all_rivals(best.tiers, node, path, table, rules)
    invariant no_try_lost_less(best.loss)
    invariant every branch in path { branch.loses_at_least(best.loss, table) }

    // A try pays for its preview, and for one more and a split when its step's turn comes.
    invariant Groups.preview.calls.size + waiting(path) <= 2 * (tried - 1)
    invariant Groups.split.calls.size + waiting(path) <= columns.size + tried - 1

    spec best_before = best.tiers
    spec tried_before = tried
    var steps = List<Step>()
    for at, field in node.open_fields {
      invariant tried == tried_before + at
      invariant no_try_lost_less(best.loss)
      invariant Groups.preview.calls.size + waiting(path) + steps.size <= 2 * (tried - 1)
      invariant Groups.split.calls.size + waiting(path) + steps.size <= columns.size + tried - 1
      invariant is_allowed(best, table, rules)
      invariant every step in steps { step.is_sound(node.candidate.tiers, table, rules) }
      invariant is_as_good(best.tiers, best_before, table)
      invariant every step in steps {
        is_as_good(best.tiers, one_lower(node.candidate.tiers, step.field), table)
      }

      invariant every done in node.open_fields[..at] {
        has_tried(steps, node.candidate.tiers, done, table, rules)
      }

      if tried == rules.budget { return found(best, columns, tried, is_finished: false) }
      tried += 1
      candidate = node.candidate.lowered(
        field,
        columns,
        node.groups,
        rules.max_withheld,
        proof_only(table),
      ) else continue
      proof candidate.has_true_loss(table)
      score = candidate.score()
      steps.push(Step { field, loss: score.loss, withheld: score.withheld })
      if score < best { best = score }
    }

    // This is the order of their scores, in which a tie goes to the earlier field.
    steps.sort_by(step => (step.loss, step.withheld, step.field))
    steps.reverse()

    proof node.steps_have_its_rivals(steps, best.tiers, best_before, table, rules)
    path.push(Branch { candidate: take node.candidate, groups: take node.groups, steps })
    node = next_node(edit path, columns, best, rules, proof_only(table))
      else return found(best, columns, tried, is_finished: true)
  }
}

// Takes the next step below which something could beat the best score, backing up as it needs to.
fn next_node(
  edit path: List<Branch>,
  columns: [Column],
  best: Score,
  rules: rules.Rules,
  table: ProofOnly<Table>,
) -> Node? {
  proved require table.columns == columns and every branch in path { branch.is_sound(table, rules) }
  proved require has_all_rivals(best.tiers, none, path, table, rules)
    and is_allowed(best, table, rules)
  proved require every branch in path { branch.loses_at_least(best.loss, table) }
  claim every branch in path { branch.loses_at_least(best.loss, table) }
  claim no_try_lost_less(best.loss)
  claim has_all_rivals(best.tiers, result, path, table, rules)
  claim if result is none { path.is_empty() }
  claim every branch in path { branch.is_sound(table, rules) }
  claim if result is some(node) { node.is_sound(table, rules) }
  claim if result is some(node) { not node.open_fields.is_empty() }
  claim Groups.preview.calls.size + waiting(path) <= waiting(old path)
  claim Groups.split.calls.size + waiting(path) <= waiting(old path)

  while path.size > 0 {
    // Nothing that's skipped could have beaten the best.
    invariant has_all_rivals(best.tiers, none, path, table, rules)
    invariant no_try_lost_less(best.loss)
    invariant every each in path { each.loses_at_least(best.loss, table) }
    invariant Groups.preview.calls.size + waiting(path) <= waiting(old path)
    invariant Groups.split.calls.size == 0

    spec above = path[..path.size - 1]
    edit branch = path[path.size - 1]
    while branch.steps.pop() is some(step) {
      invariant no_try_lost_less(best.loss) and branch.loses_at_least(best.loss, table)
      invariant Groups.preview.calls.size + waiting(above) + branch.steps.size <= waiting(old path)
      invariant Groups.split.calls.size == 0
      invariant every rival: List<Size> {
        if beats(rival, best.tiers, table, rules) {
          path_has(above, rival) or steps_have(branch.steps, branch.candidate.tiers, rival)
        }
      }

      // This is a little looser than the step's own bound, but needs no pass over the records.
      fields = [step.field] + branch.steps.reversed().map(other => other.field)
      rough = branch.candidate.bound(fields, step.withheld)
      proof last_step_has(branch.steps, step, branch.candidate.tiers, fields)
      spec tiers = one_lower(branch.candidate.tiers, step.field)
      proof bound_rules_out(branch.candidate, tiers, fields, rough, best, table, rules)
      if rough >= best { continue }

      candidate = branch.candidate.lowered(
        step.field, columns, branch.groups, rules.max_withheld, table,
      ) else panic("the step was allowed when it was tried")
      proof candidate.has_true_loss(table)
      open_fields = lowerable(candidate, fields)
      proof last_step_has(branch.steps, step, branch.candidate.tiers, open_fields)
      if open_fields.is_empty() { continue }
      bound = candidate.bound(open_fields, step.withheld)
      proof bound_rules_out(candidate, tiers, open_fields, bound, best, table, rules)
      if bound >= best { continue }
      proof table.step_splits(branch.candidate.tiers, candidate.tiers, step.field, branch.groups)
      groups = branch.groups.split(columns[step.field], candidate.tiers[step.field])

      // A rival that was below this step is now below the node, and any other is still on the path.
      prove every rival: List<Size> {
        if beats(rival, best.tiers, table, rules)
            and not leads_to(candidate.tiers, open_fields, rival) {
          path_has(path, rival)
        }
      }

      return Node { candidate, groups, open_fields }
    }

    path.pop()
  }

  none
}

fn lowerable(candidate: Candidate, fields: [Size]) -> List<Size> {
  fields.filter(field => candidate.tiers[field] > 0)
}

fn found(best: Score, columns: [Column], tried: Int, is_finished: Bool) -> Found {
  claim result.tiers == best.tiers

  levels = levels_of(best.tiers, columns)
  Found { tiers: best.tiers, levels, loss: best.loss, tried, is_finished }
}
