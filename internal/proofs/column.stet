// Why a column's numbers can stand for its text.

part of column

// Records that share a label share one at every coarser tier.
pub proof fn Column.stay_merged(self, a: Int, b: Int, low: Int, high: Int) {
  require 0 <= low <= high < @tiers.size
  claim if @label_of(a, low) == @label_of(b, low) { @label_of(a, high) == @label_of(b, high) }
}

// A finer label covers no more values, so it loses no more.
pub proof fn Column.finer_loses_no_more(self, record: Int, low: Int, high: Int) {
  require 0 <= low <= high < @tiers.size
  claim @loss_of(record, low) <= @loss_of(record, high)

  finer = @tiers[low].labels
  coarser = @tiers[high].labels
  if low < high and @values.get(record) is some(value) and value < finer.size {
    (a, b) = (finer[value], coarser[value])

    // Each value under the finer label is under the coarser one too.
    count_at_most(finer, other => other == a, coarser, other => other == b)
    more_covered_loses_more(
      finer.count(other => other == a),
      coarser.count(other => other == b),
      finer.size,
    )
  }
}

proof fn more_covered_loses_more(few: Int, many: Int, distinct: Int) {
  require few <= many
  claim share_of_others(few, distinct) <= share_of_others(many, distinct)
}

// The coarser tier merges all that this one does.
spec fn Tier.is_inside(self, coarser: Tier) -> Bool {
  @labels.size == coarser.labels.size and every i, a in @labels {
    every j, b in @labels {
      if a == b { coarser.labels[i] == coarser.labels[j] }
    }
  }
}

// It merges just the values that the hierarchy does at this level.
spec fn Tier.merges_as(self, values: [Text], hierarchy: Hierarchy, level: Int) -> Bool {
  @labels.size == values.size and every i, a in values {
    every j, b in values {
      (@labels[i] == @labels[j]) == (hierarchy.name_at(a, level) == hierarchy.name_at(b, level))
    }
  }
}

// These are the tiers to keep, out of the hierarchy's first `end` levels.
spec fn are_tiers_below(end: Int, tiers: [Tier], values: [Text], hierarchy: Hierarchy) -> Bool {
  (end == 0 or tiers.size > 0)
    and (every at, tier in tiers {
      tier.level < end
        and tier.merges_as(values, hierarchy, tier.level)
        and every finer in tiers[..at] { finer.level < tier.level }
    })
    and every level in 0..end {
      any tier in tiers {
        tier.level <= level and tier.merges_as(values, hierarchy, level)
      }
    }
}

proof fn one_more_tier(tiers: [Tier], next: Tier, values: [Text], hierarchy: Hierarchy) {
  require are_tiers_below(next.level, tiers, values, hierarchy)
  require next.level < hierarchy.level_count, next.merges_as(values, hierarchy, next.level)
  claim if tiers.last()?.losses.size == next.losses.size {
    are_tiers_below(next.level + 1, tiers, values, hierarchy)
  } else {
    are_tiers_below(next.level + 1, tiers + [next], values, hierarchy)
  }

  if tiers.last() is some(last) and last.losses.size == next.losses.size {
    tiers_nest(last, next, values, hierarchy)
    as_many_labels_merge_nothing(last, next)
  }
}

proof fn tiers_nest(finer: Tier, coarser: Tier, values: [Text], hierarchy: Hierarchy) {
  require finer.level <= coarser.level < hierarchy.level_count
  require finer.merges_as(values, hierarchy, finer.level)
  require coarser.merges_as(values, hierarchy, coarser.level)
  claim finer.is_inside(coarser)

  prove every i, a in values {
    every j, b in values {
      if finer.labels[i] == finer.labels[j] { coarser.labels[i] == coarser.labels[j] }
    }
  } by {
    hierarchy.stay_merged(a, b, finer.level, coarser.level)
  }
}

// Each coarser label holds a different finer one, so if there are as many, none can hold two.
proof fn as_many_labels_merge_nothing(finer: Tier, coarser: Tier) {
  require finer.is_inside(coarser), finer.losses.size == coarser.losses.size
  claim coarser.is_inside(finer)

  count = coarser.losses.size
  pigeonhole_in_range(range_list(0, count), label => first_inside(label, finer, coarser), 0, count)
  prove every i, label in coarser.labels {
    first_inside(label, finer, coarser) == finer.labels[i]
  } by {
    prove any other in range_list(0, count) {
      first_inside(other, finer, coarser) == finer.labels[i]
    }
  }
}

spec fn first_inside(label: Int, finer: Tier, coarser: Tier) -> Int {
  value = coarser.labels.find_where(each => each == label) else return 0
  Int(finer.labels.get(value) else 0)
}

// Each record's number is the position of its value among the distinct ones.
spec fn Column.numbers(self, records: [List<Text>], field: Field) -> Bool {
  originals = distinct_values(records, field.column)
  @values.size == records.size and every at, value in @values {
    value < originals.size and records[at].get(field.column) == originals[value]
  }
}

proof fn Column.stands_for_values(self, records: [List<Text>], field: Field) {
  spec originals = distinct_values(records, field.column)

  require @numbers(records, field)
  require are_tiers_below(field.hierarchy.level_count, @tiers, originals, field.hierarchy)

  claim @stands_for(records, field)

  prove every at, tier in @tiers {
    every level in 0..field.hierarchy.level_count {
      if tier.merges_as(originals, field.hierarchy, level) { @acts_as(at, records, field, level) }
    }
  } by {
    @merging_decides_loss(at, records, field, level)
  }
}

proof fn Column.merging_decides_loss(
  self,
  tier: Int,
  records: [List<Text>],
  field: Field,
  level: Int,
) {
  spec originals = distinct_values(records, field.column)

  require @numbers(records, field), 0 <= tier < @tiers.size
  require @tiers[tier].merges_as(originals, field.hierarchy, level)

  claim @acts_as(tier, records, field, level)
}
