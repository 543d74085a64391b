// A combination of tiers, and what it costs.

import ../column { Column, max_value_loss }
import ../proofs/lists { sum_shifted }
import ../proofs/table { Table, is_as_fine }
import ./groups { Groups }

// `losses` has what each column loses at its tier, over the records that aren't withheld.
pub data Candidate { tiers: List<Size>, losses: List<Int>, withheld: Int }

// The lowest score is the best. A tie in loss goes to fewer withheld records, and then to finer
// tiers in the earlier fields, so that there's just one best combination.
pub data Score { loss: Int, withheld: Int, tiers: List<Size> }

Score is Ordered

// Returns the combination that has every column at its coarsest tier, and its groups.
pub fn coarsest(columns: [Column], record_count: Size, min_group_size: Int) -> (Candidate, Groups) {
  spec table = Table { columns, record_count, min_size: min_group_size }

  claim result.0.is_true_of(table) and table.has_groups(result.0.tiers, result.1)
  claim result.0.tiers == table.coarsest()

  var groups = Groups.new(record_count, min_group_size), tiers = List<Size>()
  for at, column in columns {
    invariant tiers.size == at and table.has_groups(tiers, groups)

    spec before = tiers
    tiers.push(column.tiers.size - 1)
    proof table.step_splits(before, tiers, at, groups)
    groups = groups.split(column, tiers[at])
  }

  losses = List.filled_by(columns.size, at => columns[at].loss(groups.records, tiers[at]))
  proof table.groups_give_withheld(tiers, groups)
  prove every at, loss in losses { loss == table.kept_loss(tiers, at) } by {
    table.groups_give_loss(tiers, groups, at)
  }

  (Candidate { tiers, losses, withheld: record_count - groups.records.size }, groups)
}

// Returns the combination that's one tier finer in one field, or none if that would withhold too
// many records. `groups` are this combination's.
pub fn Candidate.lowered(
  self,
  field: Size,
  columns: [Column],
  groups: Groups,
  max_withheld: Int,
  table: ProofOnly<Table>,
) -> Candidate? {
  proved require table.columns == columns
    and @is_true_of(table)
    and table.has_groups(@tiers, groups)
  proved require field < @tiers.size and @tiers[field] > 0 and @withheld <= max_withheld

  spec next = @tiers.with_item_at(field, Size(@tiers[field] - 1))

  claim (result is none) == (table.withheld(next) > max_withheld)
  claim if result is some(candidate) { candidate.tiers == next and candidate.is_true_of(table) }

  var tiers = copy @tiers
  tiers[field] -= 1
  prove tiers == next
  proof table.step_by_preview(@tiers, tiers, field, groups)
  preview = try groups.preview(columns[field], tiers[field], max_withheld - @withheld)
  losses = List.filled_by(columns.size, at => {
    if at == field {
      preview.loss
    } else {
      @losses[at] - columns[at].loss(preview.outliers, tiers[at])
    }
  })

  Candidate { tiers, losses, withheld: @withheld + preview.outliers.size }
}

// A withheld record loses the whole of every field.
pub fn Candidate.score(self) -> Score {
  claim result.loss == @total_loss() and result.withheld == @withheld and result.tiers == @tiers

  loss = @losses.sum() + @withheld * @tiers.size * max_value_loss
  Score { loss, withheld: @withheld, tiers: @tiers }
}

// A score that can't be beaten by making the open fields finer, if at least `withheld` records are
// then withheld. At best an open field loses just those records. A closed one also loses no less
// than it does now, since withholding a record never loses less than releasing it.
pub fn Candidate.bound(self, open_fields: [Size], withheld: Int) -> Score {
  claim result.withheld == withheld and @has_bound(open_fields, result)

  newly_lost = (withheld - @withheld) * max_value_loss
  losses = @losses.map(loss => max(loss - newly_lost, 0))
  var ideal = Candidate { tiers: @tiers, losses, withheld }
  spec closed = ideal
  for at, field in open_fields {
    invariant closed.has_ideal(open_fields[..at], ideal)

    ideal.tiers[field] = 0
    ideal.losses[field] = 0
  }

  proof sum_shifted(
    ideal.losses,
    withheld * max_value_loss,
    field => @least_loss(field, open_fields, withheld),
  )
  ideal.score()
}

// The figures that it carries are the ones that its tiers really give.
pub spec fn Candidate.is_true_of(self, table: Table) -> Bool {
  table.has_tiers(@tiers)
    and @withheld == table.withheld(@tiers)
    and @losses.size == @tiers.size
    and every field, loss in @losses { loss == table.kept_loss(@tiers, field) }
}

pub spec fn Candidate.total_loss(self) -> Int {
  @losses.sum() + @withheld * @tiers.size * max_value_loss
}

// This is about each combination that has been tried so far, and that kept to the allowance.
pub spec fn no_try_lost_less(loss: Int) -> Bool {
  (every coarsest returned start { start.0.total_loss() >= loss })
    and every Candidate.lowered returned outcome {
      if outcome is some(candidate) { candidate.total_loss() >= loss }
    }
}

pub proof fn Candidate.has_true_loss(self, table: Table) {
  require @is_true_of(table)
  claim @total_loss() == table.loss(@tiers)

  prove every field, loss in @losses {
    table.field_loss(@tiers, field) == loss + @withheld * max_value_loss
  }
}

// `rival` can be reached from these tiers by lowering only the open fields.
pub spec fn is_below(rival: [Size], tiers: [Size], open_fields: [Size]) -> Bool {
  is_as_fine(rival, tiers) and every field, tier in tiers {
    rival[field] == tier or open_fields.any(open => open == field)
  }
}

spec fn Candidate.has_ideal(self, open_fields: [Size], ideal: Candidate) -> Bool {
  ideal.withheld == @withheld
    and ideal.tiers.size == @tiers.size
    and ideal.losses.size == @losses.size
    and (every field, tier in @tiers {
      ideal.tiers[field] == if open_fields.has(field) { 0 } else { tier }
    })
    and every field, loss in @losses {
      ideal.losses[field] == if open_fields.has(field) { 0 } else { loss }
    }
}

spec fn Candidate.least_loss(self, field: Int, open_fields: [Size], withheld: Int) -> Int {
  if open_fields.any(open => open == field) { return withheld * max_value_loss }
  max(withheld * max_value_loss, @withheld * max_value_loss + (@losses.get(field) else 0))
}

pub spec fn Candidate.has_bound(self, open_fields: [Size], bound: Score) -> Bool {
  bound.tiers.size == @tiers.size
    and (every field, tier in @tiers {
      bound.tiers[field] == if open_fields.has(field) { 0 } else { tier }
    })
    and (@losses.size != @tiers.size
      or bound.loss == range_list(0, @losses.size)
        .sum(field => @least_loss(field, open_fields, bound.withheld)))
}

// The bound is never too tight.
pub proof fn Candidate.nothing_beats_bound(
  self,
  open_fields: [Size],
  bound: Score,
  table: Table,
  rival: List<Size>,
) {
  require @is_true_of(table), @has_bound(open_fields, bound), is_below(rival, @tiers, open_fields)
  require bound.withheld <= table.withheld(rival)
  claim bound.loss <= table.loss(rival)
  claim is_as_fine(bound.tiers, rival)

  prove every field in 0..@tiers.size {
    @least_loss(field, open_fields, bound.withheld) <= table.field_loss(rival, field)
  } by {
    table.field_loss_adds_up(@tiers, field)

    // An open field still loses the withheld records, and a closed one all that it loses now.
    if rival[field] == @tiers[field] { table.closed_field_loses_more(rival, @tiers, field) }
  }
}
