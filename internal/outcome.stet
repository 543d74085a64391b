// What a combination of levels withholds and loses, straight from the table and the ladders.
//
// These are the words of both releases' claims. They follow README.md, and share no code or
// constant with the search that they judge.

import ./field { Field, is_blanked, is_coarsened, ladders_meet, value_at }

// There's a level for each field, which its hierarchy has.
pub spec fn are_levels(levels: [Size], fields: [Field]) -> Bool {
  levels.size == fields.size
    and every at, field in fields { levels[at] < field.hierarchy.level_count }
}

pub spec data Problem { records: List<List<Text>>, fields: List<Field>, min_group_size: Int }

pub spec fn Problem.is_outlier(self, record: [Text], levels: [Size]) -> Bool {
  @records.count(other => ladders_meet(record, other, @fields, levels)) < @min_group_size
}

pub spec fn Problem.outliers(self, levels: [Size]) -> Int {
  opaque

  @records.count(record => @is_outlier(record, levels))
}

// How many of the records that aren't outliers are coarsened to this one.
pub spec fn Problem.copies(self, coarse: [Text], levels: [Size]) -> Int {
  opaque

  @records.count(record => @is_released_as(record, coarse, levels))
}

pub spec fn Problem.is_released_as(self, record: [Text], coarse: [Text], levels: [Size]) -> Bool {
  not @is_outlier(record, levels) and is_coarsened(record, coarse, @fields, levels)
}

// How many of the outliers are blanked to this row.
pub spec fn Problem.blanked_copies(self, row: [Text], levels: [Size], blank: Str) -> Int {
  opaque

  @records.count(record => @is_outlier(record, levels) and is_blanked(record, row, @fields, blank))
}

// How many rows would show the blank in every field, if the outliers were blanked.
pub spec fn Problem.blank_group_size(self, levels: [Size], blank: Str) -> Int {
  opaque

  @records.count(record => @is_outlier(record, levels) or @is_shown_as_blank(record, levels, blank))
}

pub spec fn Problem.is_shown_as_blank(self, record: [Text], levels: [Size], blank: Str) -> Bool {
  every at, field in @fields {
    at < levels.size and value_at(record, field, levels[at]) is some(value) and value == blank
  }
}

// Some levels have this many outliers, and none have fewer.
pub spec fn Problem.needs_allowance(self, count: Int) -> Bool {
  (any levels: List<Size> { are_levels(levels, @fields) and @outliers(levels) == count })
    and every levels: List<Size> {
      if are_levels(levels, @fields) { @outliers(levels) >= count }
    }
}

// In millionths of a value. An outlier loses the whole of every field.
pub spec fn Problem.loss(self, levels: [Size]) -> Int {
  opaque

  range_list(0, @fields.size).sum(at => @field_loss(at, levels))
}

pub spec fn Problem.field_loss(self, at: Int, levels: [Size]) -> Int {
  field = @fields.get(at) else return 0
  level = levels.get(at) else return 0
  @records.sum(record => if @is_outlier(record, levels) {
    1_000_000
  } else {
    value_loss(record, @records, field, level)
  })
}

// The same measure, if each record has levels of its own, or none if it's withheld.
pub spec fn Problem.loss_by_groups(self, levels: [List<Size>?]) -> Int {
  opaque

  range_list(0, @fields.size).sum(at => @field_loss_by_groups(at, levels))
}

pub spec fn Problem.field_loss_by_groups(self, at: Int, levels: [List<Size>?]) -> Int {
  range_list(0, @records.size).sum(source => @value_loss_by_groups(source, at, levels))
}

pub spec fn Problem.value_loss_by_groups(self, source: Int, at: Int, levels: [List<Size>?]) -> Int {
  record = @records.get(source) else return 0
  field = @fields.get(at) else return 0
  if source < levels.size and levels[source] is some(shown) and shown.get(at) is some(level) {
    value_loss(record, @records, field, level)
  } else {
    1_000_000
  }
}

// Less loss is better. A tie goes to fewer outliers, and then to finer levels in the first fields.
pub spec fn Problem.is_as_good(self, a: List<Size>, b: List<Size>) -> Bool {
  (@loss(a), @outliers(a), a) <= (@loss(b), @outliers(b), b)
}

// In millionths, the share of its column's other distinct values that a value can't be told from.
pub spec fn value_loss(record: [Text], records: [List<Text>], field: Field, level: Int) -> Int {
  values = distinct_values(records, field.column)
  name = value_at(record, field, level)
  share_of_others(values.count(value => field.hierarchy.name_at(value, level) == name), values.size)
}

pub spec fn share_of_others(covered: Int, distinct: Int) -> Int {
  if covered <= 1 or distinct <= 1 { 0 } else { ((covered - 1) * 1_000_000).ceil_div(distinct - 1) }
}

pub spec fn distinct_values(records: [List<Text>], column: Int) -> List<Text> {
  last = records.last() else return []
  earlier = distinct_values(records[..records.size - 1], column)
  if last.get(column) is some(value) and not earlier.has(value) {
    earlier + [value]
  } else {
    earlier
  }
}
