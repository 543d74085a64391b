test "a value's ladder is found by the value, and not by a coarser one" {
  places = Hierarchy.new([["Bend", "Deschutes", "Oregon"], ["Boise", "Ada", "Idaho"]])
  expect places.level_count == 3
  expect places.ladder("Boise") is some(ladder) and ladder == ["Boise", "Ada", "Idaho"]
  expect places.ladder("Ada") is none and places.ladder("boise") is none
}

test "ladders that are made from a column may repeat, or be none at all" {
  expect Hierarchy.new([["31", "30-39"], ["31", "30-39"]]).level_count == 2
  expect Hierarchy.new([]).level_count == 1
}

test "a value may stay the same for a level, or be used at two levels" {
  expect Hierarchy.new([["DC", "DC", "US"], ["Bend", "Oregon", "US"]]) succeeds
  expect Hierarchy.new([["Washington", "DC", "East"], ["Yakima", "Washington", "West"]]) succeeds
}

test "an empty or uneven ladder is refused" {
  expect Hierarchy.new([[]]) fails :empty_ladder(0)
  expect Hierarchy.new([["a", "*"], []]) fails :empty_ladder(1)
  expect Hierarchy.new([["a", "*"], ["b"]]) fails :uneven_ladder(1)
  expect Hierarchy.new([["a", "*"], ["b", "x", "*"]]) fails :uneven_ladder(1)
}

test "a value inside two coarser ones is refused, at any level" {
  expect Hierarchy.new([["Salem", "Oregon"], ["Salem", "Ohio"]]) fails :second_ladder(1)
  expect Hierarchy.new([["Bend", "Lake", "Oregon"], ["Mentor", "Lake", "Ohio"]]) fails :two_parents(
    1,
    1,
  )
}

test "ladders that part higher up are refused, and the error says where" {
  expect Hierarchy.new([["a", "x", "p", "1"], ["b", "y", "p", "2"]]) fails :two_parents(1, 2)

  tall: List<List<Text>> = [
    ["a", "x", "p", "1", "left"],
    ["b", "y", "q", "2", "left"],
    ["c", "z", "r", "1", "right"],
  ]

  expect Hierarchy.new(tall) fails :two_parents(2, 3)
}

test "two ladders are accepted just when they stay together once they've met" {
  // The second ladder has the first one's value at the levels that are marked "=".
  second: List<Text> = List.filled_by(6, _ => each("=", "x"))
  ladders: List<List<Text>> = [List.filled(6, "="), second]
  match second.join("").find_bytes("=x") {
    none => expect Hierarchy.new(ladders) succeeds
    some(_) if second[0] == "=" => expect Hierarchy.new(ladders) fails :second_ladder(1)
    some(level) => expect Hierarchy.new(ladders) fails :two_parents(1, level)
  }
}

test "an error says which ladder is wrong" {
  expect "{HierarchyError.empty_ladder(2)}" == "ladder 2 is empty"
  expect "{HierarchyError.uneven_ladder(2)}" == "ladder 2 isn't as long as the first"
  expect "{HierarchyError.second_ladder(2)}"
    == "ladder 2 starts as an earlier one does, but then differs"
  expect "{HierarchyError.two_parents(2, 1)}"
    == "ladder 2 and an earlier one share a value at level 1, but not at the next"
}

fn ambiguity_in(ladders: [List<Text>]) -> Ambiguity? { find_ambiguity(Hierarchy.new(ladders)) }

test "a label has two meanings unless it only fills a level" {
  city: List<Text> = ["New York", "New York", "*"]
  expect ambiguity_in([city, ["Albany", "New York", "*"]])
    == Ambiguity { finer_level: 0, coarser_level: 1, ladder: 1 }
  expect ambiguity_in([city, ["Albany", "Upstate", "*"]]) is none
  expect ambiguity_in([]) is none
}

test "repeated ladders count toward the position of one with two meanings" {
  expect ambiguity_in([["a", "a"], ["a", "a"], ["b", "x"], ["a", "a"], ["c", "a"], ["c", "a"]])
    == Ambiguity { finer_level: 0, coarser_level: 1, ladder: 4 }
}

// This is the rule in README.md's words.
fn is_at_only_one(ladders: [List<Text>], ladder: [Text], low: Int, high: Int) -> Bool {
  ladder.any(label => {
    ladders.any(other => other[low] == label)
      and ladders.any(other => other[high] == label)
      and (ladder[low] == label) != (ladder[high] == label)
  })
}

test "two meanings are found just when they're there, in any three ladders of three labels" {
  for code in 0..3.pow(9) {
    ladders = List.filled_by(3, at => {
      List.filled_by(3, level => "{code / 3.pow(3 * at + level) % 3}")
    })

    found = ambiguity_in(ladders) catch _ { continue }
    if found is some(fault) {
      expect is_at_only_one(ladders, ladders[fault.ladder], fault.finer_level, fault.coarser_level)
    } else {
      for (low, high) in [(0, 1), (0, 2), (1, 2)] {
        expect not ladders.any(ladder => is_at_only_one(ladders, ladder, low, high))
      }
    }
  }
}
