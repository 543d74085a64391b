// What stays true as the search goes on.

part of search

import ../../rules

// Its tiers withhold few enough records, and lose just what it says.
pub spec fn Found.is_allowed(self, table: Table, rules: rules.Rules) -> Bool {
  table.has_tiers(@tiers)
    and table.withheld(@tiers) <= rules.max_withheld
    and @loss == table.loss(@tiers)
    and @levels == as_levels(@tiers, table.columns)
}

spec fn is_allowed(score: Score, table: Table, rules: rules.Rules) -> Bool {
  table.has_tiers(score.tiers)
    and score.loss == table.loss(score.tiers)
    and score.withheld == table.withheld(score.tiers)
    and score.withheld <= rules.max_withheld
}

spec fn Node.is_sound(self, table: Table, rules: rules.Rules) -> Bool {
  @candidate.is_true_of(table)
    and @candidate.withheld <= rules.max_withheld
    and table.has_groups(@candidate.tiers, @groups)
    and every field in @open_fields {
      field < @candidate.tiers.size and @candidate.tiers[field] > 0
    }
}

spec fn Step.is_sound(self, from: [Size], table: Table, rules: rules.Rules) -> Bool {
  @field < from.size
    and from[@field] > 0
    and @withheld == table.withheld(one_lower(from, @field))
    and @withheld <= rules.max_withheld
}

spec fn Branch.is_sound(self, table: Table, rules: rules.Rules) -> Bool {
  @candidate.is_true_of(table)
    and @candidate.withheld <= rules.max_withheld
    and table.has_groups(@candidate.tiers, @groups)
    and every step in @steps { step.is_sound(@candidate.tiers, table, rules) }
}

spec fn Branch.loses_at_least(self, loss: Int, table: Table) -> Bool {
  every step in @steps { table.loss(one_lower(@candidate.tiers, step.field)) >= loss }
}

// How many steps have been tried, and are still to be explored or ruled out.
spec fn waiting(path: [Branch]) -> Int {
  claim result >= 0

  path.sum(branch => branch.steps.size)
}

spec fn one_lower(tiers: [Size], field: Int) -> List<Size> {
  if tiers.get(field) is some(tier) and tier > 0 {
    tiers.with_item_at(field, Size(tier - 1))
  } else {
    tiers
  }
}

// This is the order of their scores.
pub spec fn is_as_good(a: List<Size>, b: List<Size>, table: Table) -> Bool {
  (table.loss(a), table.withheld(a), a) <= (table.loss(b), table.withheld(b), b)
}

// A rival is a combination that the rules allow, and that's better than the best so far.
pub spec fn beats(rival: List<Size>, best: List<Size>, table: Table, rules: rules.Rules) -> Bool {
  opaque

  table.has_tiers(rival)
    and table.withheld(rival) <= rules.max_withheld
    and not is_as_good(best, rival, table)
}

// Every rival is still ahead: below the node, or below a step on the path. So when there's no node
// and no path, there's no rival.
spec fn has_all_rivals(
  best: List<Size>,
  node: Node?,
  path: [Branch],
  table: Table,
  rules: rules.Rules,
) -> Bool {
  every rival: List<Size> {
    if beats(rival, best, table, rules) {
      path_has(path, rival)
        or (node is some(next) and leads_to(next.candidate.tiers, next.open_fields, rival))
    }
  }
}

spec fn leads_to(tiers: [Size], open_fields: [Size], rival: [Size]) -> Bool {
  opaque

  rival != tiers and is_below(rival, tiers, open_fields)
}

spec fn path_has(path: [Branch], rival: [Size]) -> Bool {
  any branch in path { steps_have(branch.steps, branch.candidate.tiers, rival) }
}

// Below a step, the open fields are its own and those of the steps that are explored after it.
spec fn steps_have(steps: [Step], from: [Size], rival: [Size]) -> Bool {
  opaque

  last = steps.last() else return false
  leads_to(one_lower(from, last.field), steps.map(step => step.field), rival)
    or steps_have(steps[..steps.size - 1], from, rival)
}

spec fn has_tried(
  steps: [Step],
  tiers: [Size],
  field: Int,
  table: Table,
  rules: rules.Rules,
) -> Bool {
  table.withheld(one_lower(tiers, field)) > rules.max_withheld
    or any step in steps { step.field == field }
}

// A node can be replaced by its steps, once they've been scored.
proof fn Node.steps_have_its_rivals(
  self,
  steps: [Step],
  best: List<Size>,
  best_before: List<Size>,
  table: Table,
  rules: rules.Rules,
) {
  spec tiers = @candidate.tiers

  require @is_sound(table, rules), is_as_good(best, best_before, table)
  require every step in steps {
    step.is_sound(tiers, table, rules) and is_as_good(best, one_lower(tiers, step.field), table)
  }

  require every field in @open_fields { has_tried(steps, tiers, field, table, rules) }

  claim every rival: List<Size> {
    if beats(rival, best, table, rules) { beats(rival, best_before, table, rules) }
  }

  claim every rival: List<Size> {
    if beats(rival, best, table, rules) and leads_to(tiers, @open_fields, rival) {
      steps_have(steps, tiers, rival)
    }
  } by {
    prove every field, tier in tiers {
      rival[field] == tier or any step in steps { step.field == field }
    } by {
      table.finer_withholds_more(rival, one_lower(tiers, field))
    }

    some_step_has(steps, tiers, rival)
  }
}

// It's below the first step to be explored whose field it lowers.
proof fn some_step_has(steps: [Step], tiers: [Size], rival: [Size]) {
  require is_as_fine(rival, tiers), rival != tiers
  require every step in steps {
    step.field < tiers.size and one_lower(tiers, step.field) != rival
  }

  require every field, tier in tiers {
    rival[field] == tier or any step in steps { step.field == field }
  }

  claim steps_have(steps, tiers, rival)

  if steps.last() is some(last) {
    if rival[last.field] == tiers[last.field] {
      some_step_has(steps[..steps.size - 1], tiers, rival)
    }
  }
}

proof fn last_step_has(rest: [Step], last: Step, from: [Size], open_fields: [Size]) {
  spec tiers = one_lower(from, last.field)

  require every step in rest + [last] {
    (tiers.get(step.field) else 0) == 0 or open_fields.has(step.field)
  }

  claim every rival: List<Size> {
    if steps_have(rest + [last], from, rival) {
      steps_have(rest, from, rival)
        or (leads_to(tiers, open_fields, rival) and open_fields.size > 0)
    }
  } by {
    unfold steps_have(rest + [last], from, rival)
  }
}

// `tiers` are the candidate's own, or those of a step from it.
proof fn bound_rules_out(
  candidate: Candidate,
  tiers: List<Size>,
  open_fields: [Size],
  bound: Score,
  best: Score,
  table: Table,
  rules: rules.Rules,
) {
  require candidate.is_true_of(table),
    candidate.has_bound(open_fields, bound),
    is_allowed(best, table, rules)
  require is_below(tiers, candidate.tiers, open_fields), bound.withheld == table.withheld(tiers)
  claim every rival: List<Size> {
    if bound >= best and leads_to(tiers, open_fields, rival) {
      not beats(rival, best.tiers, table, rules)
    }
  } by {
    table.finer_withholds_more(rival, tiers)
    candidate.nothing_beats_bound(open_fields, bound, table, rival)
  }
}
