// Checks that the memory and time that a release takes don't grow far faster than its table.

import coarsen { Field, Hierarchy, Rules }
import random { Rng }
import tasks { Limits }
import ./samples { questions, survey }

test "a search of many fields doesn't fill the memory" {
  fields = questions(200)
  records = survey(["no", "no", "yes", "yes"], fields.size)
  rules = Rules { min_group_size: 2, max_withheld: 0, budget: 100_000 }
  release = tasks.isolated(limits: Limits { memory: 8 << 20 }, () => {
    coarsen.release(records, fields, rules)
  })

  expect release.records == records and release.is_finished
}

data Shape { record_count: Size, field_count: Size, level_count: Size, value_count: Size }

// Each level merges one more value into the lowest, so that the search can't leave a level out.
fn Shape.fields(self) -> List<Field> {
  ladders = List.filled_by(@value_count, value => {
    List.filled_by(@level_count, level => if level == 0 {
      "{value}"
    } else {
      "{max(value, level)}/{level}"
    })
  })

  hierarchy = Hierarchy.new(ladders)
  List.filled_by(@field_count, column => Field { column, hierarchy })
}

// Most records repeat the one before, so that the search can go deep, and the rest can be outliers.
fn Shape.records(self, edit rng: Rng) -> List<List<Text>> {
  var record = List<Text>()
  List.filled_by(@record_count, at => {
    if at == 0 or rng.below(4) == 0 {
      record = List.filled_by(@field_count, _ => "{rng.below(@value_count)}")
    }

    record
  })
}

// This is README.md's rule: a few copies of the table, and for each level of each field, a few
// numbers for each record and each field. The budget has no part in it.
fn Shape.memory_limit(self) -> Int {
  copies = 256 * (@record_count + 1) * (@field_count + 1)
  levels = 64 * @field_count * @level_count * (@record_count + @field_count)
  (256 << 10) + copies + levels
}

test "memory depends on the table's shape, and not on how long the search goes on" (seed: Int) {
  var rng = random.new(seed)
  field_count = 1 + rng.below(80)
  level_count = 2 + rng.below(1 + 100 / field_count)
  record_count = rng.below(4000 / field_count)
  shape = Shape { record_count, field_count, level_count, value_count: level_count }
  fields = shape.fields()
  records = shape.records(edit rng)
  rules = Rules {
    min_group_size: 1 + rng.below(3),
    max_withheld: 2 + rng.below(1 + record_count),
    budget: 1 + rng.below(4000),
  }

  limits = Limits { memory: shape.memory_limit() }
  blank: Text? = each(none, "-")
  expect tasks.isolated(limits, () => coarsen.release(records, fields, rules, blank)) succeeds
  expect tasks.isolated(
    limits,
    () => coarsen.release_by_groups(records, fields, rules, blank),
  ) succeeds
}

test "a budget of one is quick, even with very many fields" {
  fields = questions(100_000)
  records = survey(["no", "yes"], fields.size)
  rules = Rules { min_group_size: 2, max_withheld: 0, budget: 1 }
  release = tasks.isolated(limits: Limits { cpu: :total(5s) }, () => {
    coarsen.release(records, fields, rules)
  })

  expect release.records == survey(["*", "*"], fields.size)
}

test "the work that the budget doesn't cover keeps pace with the input, whichever way it's large" {
  set_time_limit(120s)
  many = 100_000
  small = Shape { record_count: 2, field_count: 1, level_count: 2, value_count: 2 }
  shape = each(
    Shape { ..small, record_count: many },
    Shape { ..small, field_count: many },
    Shape { ..small, level_count: many },
    Shape { ..small, value_count: many },
    Shape { ..small, record_count: many, value_count: many },
  )

  // These withhold nobody, the rare records, and everyone.
  rules = Rules { min_group_size: each(1, 2, many + 1), max_withheld: many, budget: 1 }
  var rng = random.new(1)
  records = shape.records(edit rng)

  // A test counts steps and not seconds. Comparing every pair of `many` things is far over this.
  limits = Limits { cpu: :total(5s) }
  blank: Text? = each(none, "-")
  expect tasks.isolated(
    limits,
    () => coarsen.release(records, shape.fields(), rules, blank),
  ) succeeds
  expect tasks.isolated(limits, () => {
    coarsen.release_by_groups(records, shape.fields(), rules, blank)
  }) succeeds
}

// Each answer is "yes" for one person in `rarity`.
fn rare_answers(
  edit rng: Rng,
  people: Size,
  question_count: Size,
  rarity: Int,
) -> List<List<Text>> {
  List.filled_by(people, _ => {
    List.filled_by(question_count, _ => if rng.below(rarity) == 0 { "yes" } else { "no" })
  })
}

// The ordinary release takes about a quarter of these steps.
fn expect_quick_by_groups(records: [List<Text>], fields: [Field], min_group_size: Int) {
  rules = Rules { min_group_size, max_withheld: records.size / 100, budget: 1000 }
  limits = Limits { cpu: :total(2us * (records.size * fields.size)) }
  expect tasks.isolated(limits, () => coarsen.release_by_groups(records, fields, rules)) succeeds
}

test "by groups, 200 rare yes-or-no fields are quick" {
  var rng = random.new(1)
  expect_quick_by_groups(rare_answers(edit rng, 2000, 200, rarity: 100), questions(200), 5)
}

test "the rounds keep pace with the table, however many and rare its yeses are" (seed: Int) {
  set_time_limit(120s)
  var rng = random.new(seed), fields = questions(50 + rng.below(200))
  var records = rare_answers(edit rng, 60_000 / fields.size, fields.size, 2 + rng.below(100))

  // One field, listed anywhere, has more values and levels than the others.
  other = Shape { record_count: records.size, field_count: 1, level_count: 4, value_count: 4 }
  for at, extra in other.records(edit rng) { records[at].extend(extra) }
  field = Field { ..other.fields()[0], column: fields.size }
  fields.insert(rng.below(fields.size + 1), field)

  expect_quick_by_groups(records, fields, min_group_size: 1 + rng.below(6))
}
