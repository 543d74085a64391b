// The ladders of coarser values that a user supplies for one field.

// Each value's ladder starts with the value itself, at level 0, and gets coarser from there.
pub type Hierarchy { ladders: Map<Text, List<Text>>, pub readonly level_count: Size }
  claim @level_count >= 1
  claim every _, ladder in @ladders { ladder.size == @level_count }

// A ladder is named by its position, from 0, and never by its values, which may be personal.
pub type HierarchyError =
  | empty_ladder(ladder: Size)
  | uneven_ladder(ladder: Size)
  | second_ladder(ladder: Size)
  | two_parents(ladder: Size, level: Size)

HierarchyError is Shown {
  fn text(self) -> LogLine {
    match self {
      :empty_ladder(ladder) => "ladder {ladder} is empty"
      :uneven_ladder(ladder) => "ladder {ladder} isn't as long as the first"
      :second_ladder(ladder) => "ladder {ladder} starts as an earlier one does, but then differs"
      :two_parents(ladder, level) =>
        "ladder {ladder} and an earlier one share a value at level {level}, but not at the next"
    }
  }
}

// Makes a hierarchy from a ladder for each value, such as ["Bend", "Deschutes", "Oregon"]. A ladder
// may be given more than once.
pub fn Hierarchy.new(ladders: [List<Text>]) -> Hierarchy fails HierarchyError {
  // It holds all the ladders that it was given, and no others.
  claim if succeeds {
    every ladder in ladders {
      ladder.size > 0 and result.ladder(ladder[0]) is some(found) and found == ladder
    }
  }

  claim if succeeds {
    every value: Text {
      if result.ladder(value) is some(found) { ladders.has(found) and found[0] == value }
    }
  }

  level_count = ladders.first()?.size else 1
  var by_value = Map<Text, List<Text>>()
  for at, ladder in ladders {
    invariant at == 0 or level_count >= 1
    invariant every done in ladders[..at] {
      done.size > 0 and by_value.get(done[0]) is some(found) and found == done
    }

    invariant every value, found in by_value {
      found.size == level_count and ladders.has(found) and found[0] == value
    }

    if ladder.is_empty() { fail :empty_ladder(at) }

    // Padding a short ladder would be a guess at which of its levels is missing.
    if ladder.size != level_count { fail :uneven_ladder(at) }
    if by_value.get_or_insert(ladder[0], ladder) != ladder { fail :second_ladder(at) }
  }

  for level in 1..level_count - 1 { check_parents(ladders, level) }
  Hierarchy { ladders: by_value, level_count }
}

// Fails if a value at this level is inside two values at the next. It would then stand for two
// things, and the search relies on a coarser level never splitting a group.
fn check_parents(ladders: [List<Text>], level: Size) fails HierarchyError {
  var parents = Map<Str, Str>()
  for at, ladder in ladders {
    parent = ladder[level + 1]
    if parents.get_or_insert(ladder[level], parent) != parent { fail :two_parents(at, level) }
  }
}

// Returns the ladder that starts with this value, if there is one.
pub fn Hierarchy.ladder(self, value: Str) -> read List<Text>? { @ladders.get(value) }
