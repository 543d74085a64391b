// What a combination of levels withholds and loses, in terms of the columns' numbers.
//
// The search is proved against this, and numbering.stet shows that it agrees with outcome.stet.

import ../column { Column, whole_loss }
import ../groups { Groups, has_enough_peers, labeled }
import ./lists { filter_twice, positions, sum_of_two }

// Other modules call it `whole`, for the whole table. Throughout, `levels` has a position in each
// column's levels.
pub spec data Table { columns: List<Column>, record_count: Size, min_size: Int }

pub spec fn Table.has_levels(self, levels: [Size]) -> Bool {
  levels.size == @columns.size
    and every field, level in levels { level < @columns[field].levels.size }
}

pub spec fn Table.coarsest(self) -> List<Size> {
  @columns.map(column => Size(column.levels.size - 1))
}

// The same levels, as they're numbered in the hierarchies.
pub spec fn Table.numbered(self, levels: [Size]) -> List<Size> {
  opaque

  claim result.size == levels.size
  claim if @has_levels(levels) {
    every field, level in levels { result[field] == @columns[field].levels[level].number }
  }

  range_list(0, levels.size).map(field => {
    if @columns.get(field) is some(column)
        and column.levels.get(levels.get(field) else 0) is some(level) {
      level.number
    } else {
      Size(0)
    }
  })
}

// Columns beyond the end of `levels` are ignored.
pub spec fn Table.are_alike(self, levels: [Size], a: Int, b: Int) -> Bool {
  opaque

  every field, column in @columns {
    field >= levels.size or column.label_of(a, levels[field]) == column.label_of(b, levels[field])
  }
}

pub spec fn Table.peers(self, levels: [Size], record: Int) -> List<Size> {
  opaque

  positions(@record_count).filter(other => @are_alike(levels, record, other))
}

pub spec fn Table.keeps(self, levels: [Size], record: Int) -> Bool {
  @peers(levels, record).size >= @min_size
}

pub spec fn Table.withheld(self, levels: [Size]) -> Int {
  opaque

  positions(@record_count).count(record => not @keeps(levels, record))
}

pub spec fn Table.value_loss(self, levels: [Size], field: Int, record: Int) -> Int {
  claim 0 <= result <= whole_loss

  column = @columns.get(field) else return 0
  column.loss_of(record, levels.get(field) else 0)
}

// What one field loses over the records that are kept.
pub spec fn Table.kept_loss(self, levels: [Size], field: Int) -> Int {
  opaque

  positions(@record_count)
    .sum(record => if @keeps(levels, record) { @value_loss(levels, field, record) } else { 0 })
}

// What one field loses over all the records.
pub spec fn Table.field_loss(self, levels: [Size], field: Int) -> Int {
  opaque

  positions(@record_count).sum(record => if @keeps(levels, record) {
    @value_loss(levels, field, record)
  } else {
    whole_loss
  })
}

pub spec fn Table.loss(self, levels: [Size]) -> Int {
  opaque

  range_list(0, @columns.size).sum(field => @field_loss(levels, field))
}

pub spec fn Table.has_groups(self, levels: [Size], groups: Groups) -> Bool {
  opaque

  groups.min_size == @min_size
    and groups.peers.size == @record_count
    and every record, peers in groups.peers { peers == @peers(levels, record) }
}

pub spec fn is_as_fine(finer: [Size], levels: [Size]) -> Bool {
  finer.size == levels.size and every field, level in levels { finer[field] <= level }
}

// `next` differs from `levels` in just this field, which it makes finer or adds.
pub spec fn Table.is_step(self, levels: [Size], next: [Size], field: Int) -> Bool {
  0 <= field < next.size <= @columns.size
    and next.size == max(levels.size, field + 1)
    and (field >= levels.size or next[field] <= levels[field] < @columns[field].levels.size)
    and every other, level in next { other == field or levels.get(other) == level }
}

// So a step's groups come from splitting the last ones by a single column.
pub proof fn Table.step_splits(self, levels: [Size], next: [Size], field: Int, groups: Groups) {
  require @is_step(levels, next, field), @has_groups(levels, groups)
  claim groups.min_size == @min_size and groups.peers.size == @record_count
  claim every record, peers in groups.peers_after(@columns[field], next[field]) {
    peers == @peers(next, record)
  } by {
    @step_splits_peers(levels, next, field, @columns[field], record)
  }
}

proof fn Table.step_splits_peers(
  self,
  levels: [Size],
  next: [Size],
  field: Int,
  column: Column,
  record: Int,
) {
  require @is_step(levels, next, field)

  require identical(column, @columns[field])

  spec label = column.label_of(record, next[field])
  claim @peers(next, record) == labeled(@peers(levels, record), column, next[field], label)

  level = next[field]
  filter_twice(
    positions(@record_count),
    other => @are_alike(levels, record, other),
    other => column.label_of(other, level) == column.label_of(record, level),
    other => @are_alike(next, record, other),
  )
}

// Finer levels never bring an outlier back.
pub proof fn Table.finer_withholds_more(self, finer: [Size], levels: [Size]) {
  require @has_levels(levels), is_as_fine(finer, levels)
  claim every record in positions(@record_count) {
    if @keeps(finer, record) { @keeps(levels, record) }
  }

  claim @withheld(finer) >= @withheld(levels)

  prove every record in positions(@record_count) {
    @peers(finer, record).size <= @peers(levels, record).size
  } by {
    prove every other in positions(@record_count) {
      if @are_alike(finer, record, other) { @are_alike(levels, record, other) }
    } by {
      @stay_alike(finer, levels, record, other)
    }

    unfold @peers(finer, record)
    unfold @peers(levels, record)
  }

  unfold @withheld(finer)
  unfold @withheld(levels)
}

proof fn Table.stay_alike(self, finer: [Size], levels: [Size], a: Int, b: Int) {
  require @has_levels(levels), is_as_fine(finer, levels), @are_alike(finer, a, b)
  claim @are_alike(levels, a, b)
}

// A withheld record loses the whole of the field.
pub proof fn Table.field_loss_adds_up(self, levels: [Size], field: Int) {
  claim @field_loss(levels, field) == @kept_loss(levels, field) + @withheld(levels) * whole_loss
  claim @kept_loss(levels, field) >= 0
}

// Withholding a record never loses less than releasing it.
pub proof fn Table.closed_field_loses_more(self, finer: [Size], levels: [Size], field: Int) {
  require @has_levels(levels), is_as_fine(finer, levels), finer.get(field) == levels.get(field)
  claim @field_loss(levels, field) <= @field_loss(finer, field)

  @finer_withholds_more(finer, levels)
}

// A sum over the groups' records is a sum over the records that are kept.
proof fn Table.sum_of_kept(self, levels: [Size], groups: Groups, term: fn(Size) -> Int) {
  require @has_groups(levels, groups)
  claim groups.records.sum(term)
    == positions(@record_count).sum(record => if @keeps(levels, record) { term(record) } else { 0 })

  all = positions(@record_count)
  groups.has_the_kept(@record_count)
  filter_same(
    all,
    record => has_enough_peers(record, groups.peers, groups.min_size),
    record => @keeps(levels, record),
  )
  filter_sum(all, record => @keeps(levels, record), term)
}

pub proof fn Table.withheld_by_groups(self, levels: [Size], groups: Groups) {
  require @has_groups(levels, groups)
  claim @withheld(levels) == @record_count - groups.records.size

  @sum_of_kept(levels, groups, _ => 1)
}

pub proof fn Table.loss_by_groups(self, levels: [Size], groups: Groups, field: Int) {
  require @has_groups(levels, groups), @has_levels(levels), 0 <= field < levels.size
  claim @kept_loss(levels, field)
    == groups.records.sum(record => @columns[field].loss_of(record, levels[field]))

  @sum_of_kept(levels, groups, record => @value_loss(levels, field, record))
  unfold @kept_loss(levels, field)
}

// A step's figures follow from the last ones and a preview.
pub proof fn Table.step_by_preview(self, levels: [Size], next: [Size], field: Int, groups: Groups) {
  require @has_levels(levels), @is_step(levels, next, field), @has_groups(levels, groups)

  spec dropped = groups.dropped(groups.records, @columns[field], next[field])
  claim @withheld(next) == @withheld(levels) + dropped.size
  claim @kept_loss(next, field) == groups.loss_after(groups.records, @columns[field], next[field])
  claim every other, column in @columns {
    other == field
      or @kept_loss(next, other)
        == @kept_loss(levels, other) - dropped.sum(record => column.loss_of(record, next[other]))
  }

  @step_splits(levels, next, field, groups)
  @finer_withholds_more(next, levels)
  prove every record in groups.records { record < @record_count } by {
    groups.has_the_kept(@record_count)
  }

  prove every record in groups.records {
    has_enough_peers(record, groups.peers_after(@columns[field], next[field]), groups.min_size)
      == @keeps(next, record)
  }

  prove dropped == groups.records.filter(record => not @keeps(next, record))
  prove @withheld(next) == @withheld(levels) + dropped.size by {
    @sum_of_kept(levels, groups, record => Int(not @keeps(next, record)))
    unfold @withheld(next)
    unfold @withheld(levels)
  }

  prove @kept_loss(next, field)
      == groups.loss_after(groups.records, @columns[field], next[field]) by {
    @sum_of_kept(levels, groups, record => if @keeps(next, record) {
      @value_loss(next, field, record)
    } else {
      0
    })

    unfold @kept_loss(next, field)
  }

  prove every other, column in @columns {
    other == field
      or @kept_loss(next, other)
        == @kept_loss(levels, other) - dropped.sum(record => column.loss_of(record, next[other]))
  } by {
    if other != field { @loses_the_dropped(levels, next, other, groups) }
    sum_same(
      dropped,
      record => column.loss_of(record, next.get(other) else 0),
      record => @value_loss(next, other, record),
    )
  }
}

// A field whose level is unchanged just stops counting the records that are dropped.
proof fn Table.loses_the_dropped(self, levels: [Size], next: [Size], field: Int, groups: Groups) {
  require @has_groups(levels, groups),
    @has_levels(levels),
    is_as_fine(next, levels),
    next.get(field) == levels.get(field)

  spec dropped = groups.records.filter(record => not @keeps(next, record))
  claim @kept_loss(levels, field)
    == @kept_loss(next, field) + dropped.sum(record => @value_loss(next, field, record))

  @finer_withholds_more(next, levels)
  @sum_of_kept(levels, groups, record => if not @keeps(next, record) {
    @value_loss(next, field, record)
  } else {
    0
  })

  sum_of_two(
    positions(@record_count),
    record => if @keeps(next, record) { @value_loss(next, field, record) } else { 0 },
    record => if @keeps(levels, record) {
      if not @keeps(next, record) { @value_loss(next, field, record) } else { 0 }
    } else {
      0
    },
    record => if @keeps(levels, record) { @value_loss(levels, field, record) } else { 0 },
  )
}
