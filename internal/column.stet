// One field's values as small numbers, with the detail that each loses at each level.

import ./field { Field }

// Loss is counted in millionths of one value, so that sums are exact and compare the same anywhere.
pub const whole_loss = 1_000_000

// `values` has a number for each record, which stands for its value. `levels` goes from finest to
// coarsest, and leaves out any level that merges none of this table's values, since the one below
// it forms the same groups and says more.
pub type Column { values: List<u32>, pub readonly levels: List<Level> }

// A label is a number that stands for a coarsened value. `labels` has one for each of the column's
// distinct values, and `losses` has what a record loses under each label.
pub type Level { pub readonly number: Size, labels: List<u32>, pub readonly losses: List<Int> }

// The caller has checked that each record's value has a ladder.
pub fn Column.new(records: [List<Text>], field: Field) -> Column {
  var distinct = Map<Text, Int>()
  values = records.map(record => u32(distinct.position_or_insert(record[field.column], 0)))
  ladders = distinct.map((value, _) => {
    field.hierarchy.ladder(value) else panic("the values were checked")
  })

  var levels = List<Level>()
  for number in 0..field.hierarchy.level_count {
    level = Level.new(number, ladders.map(ladder => ladder[number][..]))
    if levels.last()?.losses.size != level.losses.size { levels.push(level) }
  }

  Column { values, levels }
}

// `names` has what each of the column's distinct values becomes at this level.
fn Level.new(number: Size, names: [Str]) -> Level {
  var covered = Map<Text, Int>()
  labels = names.map(name => {
    label = covered.position_or_insert(name, 0)
    covered.value_at(label) += 1
    u32(label)
  })

  Level { number, labels, losses: covered.map((_, count) => label_loss(count, names.size)) }
}

// The share of a column's other values that a label can't be told from. It's rounded up so that no
// merge is free.
fn label_loss(covered: Int, distinct: Int) -> Int {
  require 1 <= covered <= distinct
  claim 0 <= result <= whole_loss
  claim (result == 0) == (covered == 1)

  if covered == 1 { 0 } else { ((covered - 1) * whole_loss).ceil_div(distinct - 1) }
}

// Here and below, `level` is a position in `levels`.
pub fn Column.label(self, record: Size, level: Size) -> u32 {
  @levels[level].labels[@values[record]]
}

pub fn Column.loss(self, records: [Size], level: Size) -> Int {
  records.sum(record => @levels[level].losses[@label(record, level)])
}
