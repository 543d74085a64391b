// The ladders of coarser values that a user supplies for one field.

// Each value's ladder starts with the value itself, at level 0, and gets coarser from there.
pub type Hierarchy {
  ladders: Map<Text, List<Text>>,
  // Where each of those ladders was first given, which is further on if earlier ones were repeated.
  positions: List<Size>,
  pub readonly level_count: Size,
  pub readonly given: ProofOnly<List<List<Text>>>,
}
  claim @level_count >= 1
  claim every _, ladder in @ladders { ladder.size == @level_count }
  // The search relies on this, since it means that a coarser level never splits a group.
  claim every _, a in @ladders {
    every _, b in @ladders { stay_together(a, b) }
  }
  claim are_positions(@positions, @ladders.values(), @given)

// A ladder is named by its position, from 0, and never by its values, which may be personal.
pub type HierarchyError =
  | empty_ladder(ladder: Size)
  | uneven_ladder(ladder: Size)
  | second_ladder(ladder: Size)
  | two_parents(ladder: Size, level: Size)

HierarchyError is Shown {
  fn text(self) -> LogLine {
    match self {
      :empty_ladder(ladder) => "ladder {ladder} is empty"
      :uneven_ladder(ladder) => "ladder {ladder} isn't as long as the first"
      :second_ladder(ladder) => "ladder {ladder} starts as an earlier one does, but then differs"
      :two_parents(ladder, level) =>
        "ladder {ladder} and an earlier one share a value at level {level}, but not at the next"
    }
  }
}

// Makes a hierarchy from a ladder for each value, such as ["Bend", "Deschutes", "Oregon"]. A ladder
// may be given more than once.
pub fn Hierarchy.new(ladders: [List<Text>]) -> Hierarchy fails HierarchyError {
  claim if succeeds { result.given == ladders }

  // It holds all the ladders that it was given, and no others.
  claim if succeeds {
    every ladder in ladders {
      ladder.size > 0 and result.ladder(ladder[0]) is some(found) and found == ladder
    }
  }

  claim if succeeds {
    every value: Text {
      if result.ladder(value) is some(found) { ladders.has(found) and found[0] == value }
    }
  }

  // Ladders that meet and then part are never accepted.
  claim if succeeds {
    every a in ladders {
      every b in ladders { a.size == b.size and stay_together(a, b) }
    }
  }

  // Ladders are refused only for a fault that's really there, in the ladder that the error names.
  claim if fails error { has_fault(ladders, error) }

  level_count = ladders.first()?.size else 1
  var by_value = Map<Text, List<Text>>(), positions = List<Size>()
  for at, ladder in ladders {
    invariant at == 0 or level_count >= 1
    invariant are_positions(positions, by_value.values(), ladders[..at])

    invariant every value, found in by_value {
      found.size == level_count and ladders[..at].has(found) and found[0] == value
    }

    if ladder.is_empty() { fail :empty_ladder(at) }

    // Padding a short ladder would be a guess at which of its levels is missing.
    if ladder.size != level_count { fail :uneven_ladder(at) }
    if by_value.get_or_insert(ladder[0], ladder) != ladder { fail :second_ladder(at) }
    if by_value.size > positions.size { positions.push(at) }
  }

  for level in 1..level_count - 1 { check_parents(ladders, level) }

  prove every a in ladders {
    every b in ladders { stay_together(a, b) }
  } by {
    one_parent_is_enough(ladders, level_count)
  }

  Hierarchy { ladders: by_value, positions, level_count, given: proof_only(ladders) }
}

// Fails if a value at this level is inside two values at the next. It would then stand for two
// things, and the search relies on a coarser level never splitting a group.
fn check_parents(ladders: [List<Text>], level: Size) fails HierarchyError {
  claim if succeeds { has_one_parent(ladders, level) }
  claim if fails error { has_fault(ladders, error) }

  var parents = Map<Str, Str>()
  for at, ladder in ladders {
    invariant every done in ladders[..at] {
      level + 1 < done.size and parents.get(done[level]) is some(known) and known == done[level + 1]
    }

    invariant every value, known in parents {
      any done in ladders[..at] { done[level] == value and done[level + 1] == known }
    }

    parent = ladder[level + 1]
    if parents.get_or_insert(ladder[level], parent) != parent { fail :two_parents(at, level) }
  }
}

// Returns the ladder that starts with this value, if there is one.
pub fn Hierarchy.ladder(self, value: Str) -> read List<Text>? { @ladders.get(value) }

// Returns the position of the first ladder that has this label, unless all of them do.
pub fn find_partial_label(hierarchy: Hierarchy, label: Str) -> Size? {
  claim (result is none) == is_on_all_or_none(label, hierarchy.given)
  claim if result is some(at) { is_first_with(label, at, hierarchy.given) }

  spec ladders = hierarchy.ladders.values()
  var first: Size? = none, is_on_all = true
  for at, position in hierarchy.positions {
    invariant is_on_all == every done in 0..at { ladders[done].has(label) }
    invariant if first is some(found) {
      is_first_with(label, found, hierarchy.given)
    } else {
      every done in 0..at { not ladders[done].has(label) }
    }

    if not hierarchy.ladders.value_at(at).has(label) {
      is_on_all = false
    } else if first is none {
      first = position
    }
  }

  if is_on_all { none } else { first }
}

pub spec fn is_on_all_or_none(label: Str, ladders: [List<Text>]) -> Bool {
  (every ladder in ladders { ladder.has(label) })
    or every ladder in ladders { not ladder.has(label) }
}

pub spec fn is_first_with(label: Str, at: Size, ladders: [List<Text>]) -> Bool {
  at < ladders.size
    and ladders[at].has(label)
    and every earlier in 0..at { not ladders[earlier].has(label) }
}

// One label stands at both of these levels, and the ladder at this position has it at only one.
pub data Ambiguity { finer_level: Size, coarser_level: Size, ladder: Size }

// Looks for a label that would have two meanings in a column that mixes levels.
//
// It's enough that each ladder with a label also has it at the finest level where it stands. Those
// ladders have then met, so they have it at all the same levels.
pub fn find_ambiguity(hierarchy: Hierarchy) -> Ambiguity? {
  claim if result is some(found) {
    found.is_in(hierarchy.given)
  } else {
    has_clear_labels(hierarchy.given)
  }

  spec ladders = hierarchy.ladders.values()
  var finest = Map<Str, Size>()
  for level in 0..hierarchy.level_count {
    for at, position in hierarchy.positions {
      invariant are_label_levels(finest, ladders, level)
      invariant every ladder in ladders {
        every done in 0..level { is_at_finest(ladder, done, finest) }
      }

      invariant every done in 0..at { is_at_finest(ladders[done], level, finest) }

      ladder = hierarchy.ladders.value_at(at)
      finer_level = finest.get_or_insert(ladder[level], level)
      if ladder[finer_level] != ladder[level] {
        return Ambiguity { finer_level, coarser_level: level, ladder: position }
      }
    }
  }

  none
}

pub spec fn Ambiguity.is_in(self, ladders: [List<Text>]) -> Bool {
  @finer_level < @coarser_level
    and ladders.get(@ladder) is some(ladder)
    and ladder.get(@coarser_level) is some(label)
    and ladder[@finer_level] != label
    and any other in ladders { other.get(@finer_level) == label }
}

// A ladder that has a label has it at every level where any ladder does.
pub spec fn has_clear_labels(ladders: [List<Text>]) -> Bool {
  every a in ladders {
    every b in ladders {
      every level, label in a {
        if b.has(label) { b.get(level) == label }
      }
    }
  }
}

// What a value becomes at a level.
pub spec fn Hierarchy.name_at(self, value: Str, level: Int) -> Text? {
  ladder = try @ladders.get(value)
  ladder.get(level)
}

// Values that have been merged stay merged at every coarser level.
pub proof fn Hierarchy.stay_merged(self, a: Str, b: Str, low: Int, high: Int) {
  require 0 <= low <= high < @level_count, @name_at(a, low) == @name_at(b, low)
  claim @name_at(a, high) == @name_at(b, high)
}

// A label that's on every ladder is what each value becomes at some level.
pub proof fn Hierarchy.reaches_common_label(self, value: Str, label: Str) {
  claim if @name_at(value, 0) is not none and (every ladder in @given { ladder.has(label) }) {
    any level in 0..@level_count { @name_at(value, level) == label }
  }

  // The value's own ladder is one of those that were given.
  prove if @ladders.get(value) is some(own) { @given.has(own) }
}

// Once two ladders share a value, they share every coarser one.
pub spec fn stay_together(a: [Text], b: [Text]) -> Bool {
  every high in 0..a.size {
    every low in 0..high {
      if a.get(low) == b.get(low) { a.get(high) == b.get(high) }
    }
  }
}

// What each error says about the ladders.
pub spec fn has_fault(ladders: [List<Text>], error: HierarchyError) -> Bool {
  match error {
    :empty_ladder(at) => at < ladders.size and ladders[at].size == 0
    :uneven_ladder(at) => at < ladders.size and ladders[at].size != ladders[0].size
    :second_ladder(at) => at < ladders.size and any earlier in ladders[..at] {
      earlier.get(0) == ladders[at].get(0) and earlier != ladders[at]
    }
    :two_parents(at, level) => at < ladders.size
      and any earlier in ladders[..at] { part_above(earlier, ladders[at], level) }
  }
}

spec fn part_above(a: [Text], b: [Text], level: Int) -> Bool {
  0 <= level
    and level + 1 < a.size
    and level + 1 < b.size
    and a[level] == b[level]
    and a[level + 1] != b[level + 1]
}

spec fn has_one_parent(ladders: [List<Text>], level: Int) -> Bool {
  every a in ladders {
    every b in ladders { not part_above(a, b, level) }
  }
}

// Ladders that never part from one level to the next stay together all the way up.
proof fn one_parent_is_enough(ladders: [List<Text>], level_count: Int) {
  require every ladder in ladders { ladder.size == level_count }
  require every level in 0..level_count - 1 { has_one_parent(ladders, level) }
  claim every a in ladders {
    every b in ladders { stay_together(a, b) }
  }
}

// The ladders that are kept are just those that were given, in order, and each was first given at
// its position.
spec fn are_positions(positions: [Size], kept: [List<Text>], given: [List<Text>]) -> Bool {
  positions.size == kept.size
    and (every at, position in positions { position < given.size and given[position] == kept[at] })
    and (every at, position in positions {
      every earlier in 0..at { positions[earlier] < position }
    })
    and every given_at, ladder in given {
      any at, position in positions { position <= given_at and kept[at] == ladder }
    }
}

// Each label stands at the level that's noted for it, which is at most `highest`.
spec fn are_label_levels(finest: Map<Str, Size>, ladders: [List<Text>], highest: Int) -> Bool {
  every label, level in finest {
    level <= highest and any ladder in ladders { level < ladder.size and ladder[level] == label }
  }
}

spec fn is_at_finest(ladder: [Text], level: Int, finest: Map<Str, Size>) -> Bool {
  0 <= level < ladder.size
    and finest.get(ladder[level]) is some(finer)
    and finer <= level
    and ladder[finer] == ladder[level]
}
