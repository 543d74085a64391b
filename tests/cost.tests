// Checks that the memory and time that a release takes don't grow far faster than its table.

import coarsen { Field, Hierarchy, Rules }
import tasks { Limits }

fn questions(count: Size) -> List<Field> {
  hierarchy = Hierarchy.new([["no", "*"], ["yes", "*"]])
  List.filled_by(count, column => Field { column, hierarchy })
}

// Each person gives the same answer to every question.
fn survey(answers: [Text], question_count: Size) -> List<List<Text>> {
  answers.map(answer => List.filled(question_count, answer))
}

test "a search of many fields doesn't fill the memory" {
  fields = questions(200)
  records = survey(["no", "no", "yes", "yes"], fields.size)
  rules = Rules { min_group_size: 2, max_withheld: 0, budget: 100_000 }
  release = tasks.isolated(limits: Limits { memory: 8 << 20 }, () => {
    coarsen.release(records, fields, rules)
  })

  expect release.records == records and release.is_finished
}
