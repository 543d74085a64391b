// What a combination of tiers withholds and loses, in terms of the columns' numbers.
//
// The search is proved against this, and numbering.stet shows that it agrees with outcome.stet.

import ../column { Column, are_tiers, max_value_loss }
import ../ordinary/groups { Groups, has_enough_peers, labeled }
import ./lists { filter_twice, positions, sum_of_two }

pub spec data Table { columns: List<Column>, record_count: Size, min_size: Int }

pub spec fn Table.has_tiers(self, tiers: [Size]) -> Bool { are_tiers(tiers, @columns) }

pub spec fn Table.coarsest(self) -> List<Size> {
  @columns.map(column => Size(column.tiers.size - 1))
}

// Columns beyond the end of `tiers` are ignored.
pub spec fn Table.are_alike(self, tiers: [Size], a: Int, b: Int) -> Bool {
  opaque

  every field, column in @columns {
    field >= tiers.size or column.label_of(a, tiers[field]) == column.label_of(b, tiers[field])
  }
}

pub spec fn Table.peers(self, tiers: [Size], record: Int) -> List<Size> {
  opaque

  positions(@record_count).filter(other => @are_alike(tiers, record, other))
}

pub spec fn Table.keeps(self, tiers: [Size], record: Int) -> Bool {
  @peers(tiers, record).size >= @min_size
}

pub spec fn Table.withheld(self, tiers: [Size]) -> Int {
  opaque

  positions(@record_count).count(record => not @keeps(tiers, record))
}

pub spec fn Table.value_loss(self, tiers: [Size], field: Int, record: Int) -> Int {
  claim 0 <= result <= max_value_loss

  column = @columns.get(field) else return 0
  column.loss_of(record, tiers.get(field) else 0)
}

// What one field loses over the records that are kept.
pub spec fn Table.kept_loss(self, tiers: [Size], field: Int) -> Int {
  opaque

  positions(@record_count)
    .sum(record => if @keeps(tiers, record) { @value_loss(tiers, field, record) } else { 0 })
}

// What one field loses over all the records.
pub spec fn Table.field_loss(self, tiers: [Size], field: Int) -> Int {
  opaque

  positions(@record_count).sum(record => if @keeps(tiers, record) {
    @value_loss(tiers, field, record)
  } else {
    max_value_loss
  })
}

pub spec fn Table.loss(self, tiers: [Size]) -> Int {
  opaque

  range_list(0, @columns.size).sum(field => @field_loss(tiers, field))
}

pub spec fn Table.has_groups(self, tiers: [Size], groups: Groups) -> Bool {
  opaque

  groups.min_size == @min_size
    and groups.peers.size == @record_count
    and every record, peers in groups.peers { peers == @peers(tiers, record) }
}

pub spec fn is_as_fine(finer: [Size], tiers: [Size]) -> Bool {
  finer.size == tiers.size and every field, tier in tiers { finer[field] <= tier }
}

// `next` differs from `tiers` in just this field, which it makes finer or adds.
pub spec fn Table.is_step(self, tiers: [Size], next: [Size], field: Int) -> Bool {
  0 <= field < next.size <= @columns.size
    and next.size == max(tiers.size, field + 1)
    and (field >= tiers.size or next[field] <= tiers[field] < @columns[field].tiers.size)
    and every other, tier in next { other == field or tiers.get(other) == tier }
}

// So a step's groups come from splitting the last ones by a single column.
pub proof fn Table.step_splits(self, tiers: [Size], next: [Size], field: Int, groups: Groups) {
  require @is_step(tiers, next, field), @has_groups(tiers, groups)
  claim groups.min_size == @min_size and groups.peers.size == @record_count
  claim every record, peers in groups.peers_after(@columns[field], next[field]) {
    peers == @peers(next, record)
  } by {
    @step_splits_peers(tiers, next, field, @columns[field], record)
  }
}

proof fn Table.step_splits_peers(
  self,
  tiers: [Size],
  next: [Size],
  field: Int,
  column: Column,
  record: Int,
) {
  require @is_step(tiers, next, field)

  require identical(column, @columns[field])

  spec label = column.label_of(record, next[field])
  claim @peers(next, record) == labeled(@peers(tiers, record), column, next[field], label)

  tier = next[field]
  filter_twice(
    positions(@record_count),
    other => @are_alike(tiers, record, other),
    other => column.label_of(other, tier) == column.label_of(record, tier),
    other => @are_alike(next, record, other),
  )
}

// Finer tiers never bring an outlier back.
pub proof fn Table.finer_withholds_more(self, finer: [Size], tiers: [Size]) {
  require @has_tiers(tiers), is_as_fine(finer, tiers)
  claim every record in positions(@record_count) {
    if @keeps(finer, record) { @keeps(tiers, record) }
  }

  claim @withheld(finer) >= @withheld(tiers)

  prove every record in positions(@record_count) {
    @peers(finer, record).size <= @peers(tiers, record).size
  } by {
    prove every other in positions(@record_count) {
      if @are_alike(finer, record, other) { @are_alike(tiers, record, other) }
    } by {
      @stay_alike(finer, tiers, record, other)
    }

    unfold @peers(finer, record)
    unfold @peers(tiers, record)
  }

  unfold @withheld(finer)
  unfold @withheld(tiers)
}

proof fn Table.stay_alike(self, finer: [Size], tiers: [Size], a: Int, b: Int) {
  require @has_tiers(tiers), is_as_fine(finer, tiers), @are_alike(finer, a, b)
  claim @are_alike(tiers, a, b)
}

// A withheld record loses the whole of the field.
pub proof fn Table.field_loss_adds_up(self, tiers: [Size], field: Int) {
  claim @field_loss(tiers, field) == @kept_loss(tiers, field) + @withheld(tiers) * max_value_loss
  claim @kept_loss(tiers, field) >= 0
}

// Withholding a record never loses less than releasing it.
pub proof fn Table.closed_field_loses_more(self, finer: [Size], tiers: [Size], field: Int) {
  require @has_tiers(tiers), is_as_fine(finer, tiers), finer.get(field) == tiers.get(field)
  claim @field_loss(tiers, field) <= @field_loss(finer, field)

  @finer_withholds_more(finer, tiers)
}

// A sum over the groups' records is a sum over the records that are kept.
proof fn Table.sum_of_kept(self, tiers: [Size], groups: Groups, term: fn(Size) -> Int) {
  require @has_groups(tiers, groups)
  claim groups.records.sum(term)
    == positions(@record_count).sum(record => if @keeps(tiers, record) { term(record) } else { 0 })

  all = positions(@record_count)
  groups.has_the_kept(@record_count)
  filter_same(
    all,
    record => has_enough_peers(record, groups.peers, groups.min_size),
    record => @keeps(tiers, record),
  )
}

pub proof fn Table.groups_give_withheld(self, tiers: [Size], groups: Groups) {
  require @has_groups(tiers, groups)
  claim @withheld(tiers) == @record_count - groups.records.size

  @sum_of_kept(tiers, groups, _ => 1)
}

pub proof fn Table.groups_give_loss(self, tiers: [Size], groups: Groups, field: Int) {
  require @has_groups(tiers, groups), @has_tiers(tiers), 0 <= field < tiers.size
  claim @kept_loss(tiers, field)
    == groups.records.sum(record => @columns[field].loss_of(record, tiers[field]))

  @sum_of_kept(tiers, groups, record => @value_loss(tiers, field, record))
}

// A step's figures follow from the last ones and a preview.
pub proof fn Table.step_by_preview(self, tiers: [Size], next: [Size], field: Int, groups: Groups) {
  require @has_tiers(tiers), @is_step(tiers, next, field), @has_groups(tiers, groups)

  spec dropped = groups.dropped(groups.records, @columns[field], next[field])
  claim @withheld(next) == @withheld(tiers) + dropped.size
  claim @kept_loss(next, field) == groups.loss_after(groups.records, @columns[field], next[field])
  claim every other, column in @columns {
    other == field
      or @kept_loss(next, other)
        == @kept_loss(tiers, other) - dropped.sum(record => column.loss_of(record, next[other]))
  }

  @step_splits(tiers, next, field, groups)
  @finer_withholds_more(next, tiers)
  prove every record in groups.records { record < @record_count } by {
    groups.has_the_kept(@record_count)
  }

  prove every record in groups.records {
    has_enough_peers(record, groups.peers_after(@columns[field], next[field]), groups.min_size)
      == @keeps(next, record)
  }

  prove dropped == groups.records.filter(record => not @keeps(next, record))
  prove @withheld(next) == @withheld(tiers) + dropped.size by {
    @sum_of_kept(tiers, groups, record => Int(not @keeps(next, record)))
    unfold @withheld(next)
    unfold @withheld(tiers)
  }

  prove @kept_loss(next, field)
      == groups.loss_after(groups.records, @columns[field], next[field]) by {
    @sum_of_kept(tiers, groups, record => if @keeps(next, record) {
      @value_loss(next, field, record)
    } else {
      0
    })

    unfold @kept_loss(next, field)
  }

  prove every other, column in @columns {
    other == field
      or @kept_loss(next, other)
        == @kept_loss(tiers, other) - dropped.sum(record => column.loss_of(record, next[other]))
  } by {
    if other != field { @loses_the_dropped(tiers, next, other, groups) }
    sum_same(
      dropped,
      record => column.loss_of(record, next.get(other) else 0),
      record => @value_loss(next, other, record),
    )
  }
}

// A field whose tier is unchanged just stops counting the records that are dropped.
proof fn Table.loses_the_dropped(self, tiers: [Size], next: [Size], field: Int, groups: Groups) {
  require @has_groups(tiers, groups),
    @has_tiers(tiers),
    is_as_fine(next, tiers),
    next.get(field) == tiers.get(field)

  spec dropped = groups.records.filter(record => not @keeps(next, record))
  claim @kept_loss(tiers, field)
    == @kept_loss(next, field) + dropped.sum(record => @value_loss(next, field, record))

  @finer_withholds_more(next, tiers)
  @sum_of_kept(tiers, groups, record => if not @keeps(next, record) {
    @value_loss(next, field, record)
  } else {
    0
  })

  sum_of_two(
    positions(@record_count),
    record => if @keeps(next, record) { @value_loss(next, field, record) } else { 0 },
    record => if @keeps(tiers, record) {
      if not @keeps(next, record) { @value_loss(next, field, record) } else { 0 }
    } else {
      0
    },
    record => if @keeps(tiers, record) { @value_loss(tiers, field, record) } else { 0 },
  )
}
