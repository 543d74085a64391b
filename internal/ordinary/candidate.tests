import ../field { Field }
import ../hierarchy { Hierarchy }

type Digit = Int where 0 <= it <= 3

fn columns_of(pairs: [(Digit, Digit)]) -> List<Column> {
  hierarchy =
    Hierarchy.new([["0", "low", "*"], ["1", "low", "*"], ["2", "low", "*"], ["3", "high", "*"]])

  records: List<List<Text>> = pairs.map(((a, b)) => ["{a}", "{b}"])
  List.filled_by(2, column => Column.new(records, Field { column, hierarchy }))
}

test "the bound is reached when the open fields can be kept whole" {
  (start, _) = coarsest(columns_of([(0, 0), (3, 3)]), 2, 1)
  expect start.bound([], 0) == Score { loss: 4 * max_value_loss, withheld: 0, tiers: [1, 1] }
  expect start.bound([1], 0) == Score { loss: 2 * max_value_loss, withheld: 0, tiers: [1, 0] }
}

test "the bound counts the records that are going to be withheld" {
  (start, _) = coarsest(columns_of([(0, 0), (3, 3)]), 2, 1)
  expect start.bound([1], 1) == Score { loss: 3 * max_value_loss, withheld: 1, tiers: [1, 0] }
}

test "no run of steps beats the bound of a combination that it passed" (
  pairs: List<(Digit, Digit)>,
  picks: List<Bool>,
  min_size: Digit,
) {
  columns = columns_of(pairs)
  table: ProofOnly<Table> = proof_only(Table { columns, record_count: pairs.size, min_size })
  start = coarsest(columns, pairs.size, min_size)
  var candidate = start.0, groups = start.1, passed = List<Candidate>(), lowered = List<Size>()
  for pick in picks {
    field = Size(Int(pick))
    if candidate.tiers[field] == 0 { continue }
    passed.push(candidate)
    lowered.push(field)
    candidate =
      candidate.lowered(field, columns, groups, pairs.size, table) else panic("all may be withheld")
    groups = groups.split(columns[field], candidate.tiers[field])
    for at, earlier in passed {
      for withheld in [earlier.withheld, candidate.withheld] {
        expect earlier.bound(lowered[at..], withheld) <= candidate.score()
      }
    }
  }
}
