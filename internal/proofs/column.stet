// Why a column's numbers can stand for its text.

part of column

// Records that share a label share one at every coarser level.
pub proof fn Column.stay_merged(self, a: Int, b: Int, low: Int, high: Int) {
  require 0 <= low <= high < @levels.size
  claim if @label_of(a, low) == @label_of(b, low) { @label_of(a, high) == @label_of(b, high) }
}

// A finer label covers no more values, so it loses no more.
pub proof fn Column.finer_loses_no_more(self, record: Int, low: Int, high: Int) {
  require 0 <= low <= high < @levels.size
  claim @loss_of(record, low) <= @loss_of(record, high)

  finer = @levels[low].labels
  coarser = @levels[high].labels
  if low < high and @values.get(record) is some(value) and value < finer.size {
    (a, b) = (finer[value], coarser[value])

    // Each value under the finer label is under the coarser one too.
    count_at_most(finer, other => other == a, coarser, other => other == b)
    more_covered_loses_more(
      finer.count(other => other == a),
      coarser.count(other => other == b),
      finer.size,
    )
  }
}

proof fn more_covered_loses_more(few: Int, many: Int, distinct: Int) {
  require few <= many
  claim share_of_others(few, distinct) <= share_of_others(many, distinct)
}

// The coarser level merges all that this one does.
spec fn Level.is_inside(self, coarser: Level) -> Bool {
  @labels.size == coarser.labels.size and every i, a in @labels {
    every j, b in @labels {
      if a == b { coarser.labels[i] == coarser.labels[j] }
    }
  }
}

// It merges just the values that the hierarchy does at level `number`.
spec fn Level.merges_as(self, values: [Text], hierarchy: Hierarchy, number: Int) -> Bool {
  @labels.size == values.size and every i, a in values {
    every j, b in values {
      (@labels[i] == @labels[j]) == (hierarchy.name_at(a, number) == hierarchy.name_at(b, number))
    }
  }
}

// These are the levels to keep, out of the hierarchy's first `end`.
spec fn are_levels_below(end: Int, levels: [Level], values: [Text], hierarchy: Hierarchy) -> Bool {
  (end == 0 or levels.size > 0)
    and (every at, level in levels {
      level.number < end
        and level.merges_as(values, hierarchy, level.number)
        and every finer in levels[..at] { finer.number < level.number }
    })
    and every number in 0..end {
      any level in levels {
        level.number <= number and level.merges_as(values, hierarchy, number)
      }
    }
}

proof fn one_more_level(levels: [Level], next: Level, values: [Text], hierarchy: Hierarchy) {
  require are_levels_below(next.number, levels, values, hierarchy)
  require next.number < hierarchy.level_count, next.merges_as(values, hierarchy, next.number)
  claim if levels.last()?.losses.size == next.losses.size {
    are_levels_below(next.number + 1, levels, values, hierarchy)
  } else {
    are_levels_below(next.number + 1, levels + [next], values, hierarchy)
  }

  if levels.last() is some(last) and last.losses.size == next.losses.size {
    levels_nest(last, next, values, hierarchy)
    as_many_labels_merge_nothing(last, next)
  }
}

proof fn levels_nest(finer: Level, coarser: Level, values: [Text], hierarchy: Hierarchy) {
  require finer.number <= coarser.number < hierarchy.level_count
  require finer.merges_as(values, hierarchy, finer.number)
  require coarser.merges_as(values, hierarchy, coarser.number)
  claim finer.is_inside(coarser)

  prove every i, a in values {
    every j, b in values {
      if finer.labels[i] == finer.labels[j] { coarser.labels[i] == coarser.labels[j] }
    }
  } by {
    hierarchy.stay_merged(a, b, finer.number, coarser.number)
  }
}

// Each coarser label holds a different finer one, so if there are as many, none can hold two.
proof fn as_many_labels_merge_nothing(finer: Level, coarser: Level) {
  require finer.is_inside(coarser), finer.losses.size == coarser.losses.size
  claim coarser.is_inside(finer)

  count = coarser.losses.size
  pigeonhole_in_range(range_list(0, count), label => first_inside(label, finer, coarser), 0, count)
  prove every i, label in coarser.labels {
    first_inside(label, finer, coarser) == finer.labels[i]
  } by {
    prove any other in range_list(0, count) {
      first_inside(other, finer, coarser) == finer.labels[i]
    }
  }
}

spec fn first_inside(label: Int, finer: Level, coarser: Level) -> Int {
  value = coarser.labels.find_where(each => each == label) else return 0
  Int(finer.labels.get(value) else 0)
}

// Each record's number is the position of its value among the distinct ones.
spec fn Column.numbers(self, records: [List<Text>], field: Field) -> Bool {
  originals = distinct_values(records, field.column)
  @values.size == records.size and every at, value in @values {
    value < originals.size and records[at].get(field.column) == originals[value]
  }
}

proof fn Column.stands_for_values(self, records: [List<Text>], field: Field) {
  spec originals = distinct_values(records, field.column)

  require @numbers(records, field)
  require are_levels_below(field.hierarchy.level_count, @levels, originals, field.hierarchy)

  claim @stands_for(records, field)

  prove every at, level in @levels {
    every number in 0..field.hierarchy.level_count {
      if level.merges_as(originals, field.hierarchy, number) {
        @acts_as(at, records, field, number)
      }
    }
  } by {
    @merging_decides_loss(at, records, field, number)
  }
}

proof fn Column.merging_decides_loss(
  self,
  level: Int,
  records: [List<Text>],
  field: Field,
  number: Int,
) {
  spec originals = distinct_values(records, field.column)

  require @numbers(records, field), 0 <= level < @levels.size
  require @levels[level].merges_as(originals, field.hierarchy, number)

  claim @acts_as(level, records, field, number)

  labels = @levels[level].labels
  prove every a, record in records {
    @label_of(a, level) == labels[@values[a]]
      and value_at(record, field, number) == field.hierarchy.name_at(originals[@values[a]], number)
  }
}
