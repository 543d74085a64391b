// One field's values as small numbers, with the detail that each loses at each tier.
//
// A level is always a hierarchy's, as the user counts them. A column keeps only the levels that
// merge some of this table's values, since the level below any other forms the same groups and says
// more. Those that it keeps are its tiers, which also count from 0. So if it keeps levels 0 and 2,
// its tier 1 is level 2. Both calls choose tiers, and only `level_of` turns one into a level.

part proofs/column

import ./field { Field, has_ladders, value_at }
import ./hierarchy { Hierarchy }
import ./outcome { distinct_values, share_of_others, value_loss }
import ./proofs/lists { count_at_most }

// What one value loses if all of its detail is gone. Loss is counted in millionths, so that sums
// are exact and compare the same anywhere.
pub const max_value_loss = 1_000_000

// `values` has a number for each record, which stands for its value. `tiers` goes from finest to
// coarsest.
pub type Column { values: List<u32>, pub readonly tiers: List<Tier> }
  claim @tiers.size >= 1
  claim every high, coarser in @tiers {
    every finer in @tiers[..high] { finer.level < coarser.level and finer.is_inside(coarser) }
  }

// A label is a number that stands for a coarsened value. `labels` has one for each of the column's
// distinct values, and `losses` has what a record loses under each label.
pub type Tier { pub readonly level: Size, labels: List<u32>, pub readonly losses: List<Int> }
  claim every loss in @losses { 0 <= loss <= max_value_loss }
  claim every label in 0..@losses.size {
    any used in @labels { used == label }
  }
  claim every label in @labels {
    label < @losses.size
      and @losses[label] == share_of_others(@labels.count(other => other == label), @labels.size)
  }

pub fn Column.new(records: [List<Text>], field: Field) -> Column {
  proved require has_ladders(records, field)
  claim result.stands_for(records, field)

  var distinct = Map<Text, Int>(), values = List<u32>()
  values.reserve(records.size)
  for at, record in records {
    invariant distinct.entry_list().map(entry => entry.key)
      == distinct_values(records[..at], field.column)
    invariant values.size == at
    invariant every i, value in values {
      value < distinct.size and distinct.key_at(value) == records[i][field.column]
    }

    values.push(u32(distinct.position_or_insert(record[field.column], 0)))
  }

  ladders = distinct.map((value, _) => {
    field.hierarchy.ladder(value) else panic("the values were checked")
  })

  spec originals = distinct_values(records, field.column)
  prove ladders.size == originals.size
  prove every i, ladder in ladders {
    field.hierarchy.ladder(originals[i]) is some(found) and found == ladder
  }

  var tiers = List<Tier>()
  for level in 0..field.hierarchy.level_count {
    invariant are_tiers_below(level, tiers, originals, field.hierarchy)

    tier = Tier.new(level, ladders.map(ladder => ladder[level][..]))
    prove tier.merges_as(originals, field.hierarchy, level)
    proof one_more_tier(tiers, tier, originals, field.hierarchy)
    if tiers.last()?.losses.size != tier.losses.size { tiers.push(tier) }
  }

  prove every high, coarser in tiers {
    every finer in tiers[..high] { finer.is_inside(coarser) }
  } by {
    tiers_nest(finer, coarser, originals, field.hierarchy)
  }

  column = Column { values, tiers }
  proof column.stands_for_values(records, field)
  column
}

// `names` has what each of the column's distinct values becomes at this level.
fn Tier.new(level: Size, names: [Str]) -> Tier {
  claim result.level == level and result.labels.size == names.size
  claim every i, a in names {
    every j, b in names { (result.labels[i] == result.labels[j]) == (a == b) }
  }

  var covered = Map<Text, Int>(), labels = List<u32>()
  for at, name in names {
    invariant labels.size == at
    invariant every i, label in labels {
      label < covered.size and covered.key_at(label) == names[i]
    }

    invariant every label in 0..covered.size {
      1 <= covered.value_at(label)
        and covered.value_at(label) == labels.count(other => other == label)
    }

    label = covered.position_or_insert(name, 0)
    covered.value_at(label) += 1
    labels.push(u32(label))
  }

  Tier { level, labels, losses: covered.map((_, count) => label_loss(count, names.size)) }
}

// The share of a column's other values that a label can't be told from. It's rounded up so that no
// merge is free.
fn label_loss(covered: Int, distinct: Int) -> Int {
  require 1 <= covered <= distinct
  claim 0 <= result <= max_value_loss
  claim (result == 0) == (covered == 1)
  claim result == share_of_others(covered, distinct)

  if covered == 1 { 0 } else { ((covered - 1) * max_value_loss).ceil_div(distinct - 1) }
}

pub fn Column.level_of(self, tier: Size) -> Size { @tiers[tier].level }

// Turns a tier for each column into a level for each field.
pub fn levels_of(tiers: [Size], columns: [Column]) -> List<Size> {
  claim result == as_levels(tiers, columns)

  List.filled_by(tiers.size, at => columns[at].level_of(tiers[at]))
}

// This is `levels_of` for claims, which need a value for any tiers.
pub spec fn as_levels(tiers: [Size], columns: [Column]) -> List<Size> {
  opaque

  claim result.size == tiers.size
  claim if are_tiers(tiers, columns) {
    every field, tier in tiers { result[field] == columns[field].tiers[tier].level }
  }

  range_list(0, tiers.size).map(field => {
    if columns.get(field) is some(column)
        and column.tiers.get(tiers.get(field) else 0) is some(tier) {
      tier.level
    } else {
      Size(0)
    }
  })
}

pub spec fn are_tiers(tiers: [Size], columns: [Column]) -> Bool {
  tiers.size == columns.size and every field, tier in tiers { tier < columns[field].tiers.size }
}

pub fn Column.label(self, record: Size, tier: Size) -> u32 {
  claim result == @label_of(record, tier)

  @tiers[tier].labels[@values[record]]
}

pub fn Column.loss(self, records: [Size], tier: Size) -> Int {
  claim result == records.sum(record => @loss_of(record, tier))

  records.sum(record => @tiers[tier].losses[@label(record, tier)])
}

// These two are `label` and one record's `loss` for claims, which need a value for any position.
pub spec fn Column.label_of(self, record: Int, tier: Int) -> Int {
  if @tiers.get(tier) is some(found)
      and @values.get(record) is some(value)
      and found.labels.get(value) is some(label) {
    Int(label)
  } else {
    -1
  }
}

pub spec fn Column.loss_of(self, record: Int, tier: Int) -> Int {
  claim 0 <= result <= max_value_loss

  found = @tiers.get(tier) else return 0
  found.losses.get(@label_of(record, tier)) else 0
}

// Each tier acts as its level does, and each level that's left out acts as a finer one that's kept.
pub spec fn Column.stands_for(self, records: [List<Text>], field: Field) -> Bool {
  (every at, tier in @tiers {
    tier.level < field.hierarchy.level_count and @acts_as(at, records, field, tier.level)
  })
    and every level in 0..field.hierarchy.level_count {
      any at, tier in @tiers { tier.level <= level and @acts_as(at, records, field, level) }
    }
}

// It merges the same records as the hierarchy does at `level`, and each loses as much.
pub spec fn Column.acts_as(
  self,
  tier: Int,
  records: [List<Text>],
  field: Field,
  level: Int,
) -> Bool {
  opaque

  every a, record in records {
    @loss_of(a, tier) == value_loss(record, records, field, level) and every b, other in records {
      (@label_of(a, tier) == @label_of(b, tier))
        == (value_at(record, field, level) == value_at(other, field, level))
    }
  }
}
