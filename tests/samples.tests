// The tables, fields and rules that the tests' examples share.

import coarsen { Field, Hierarchy, Rules }

// Spaces separate the records, and commas their values.
pub fn rows(text: Str) -> List<List<Text>> {
  text.words().map(row => row.split(',').map(value => Text(value)))
}

// Groups of two, with this allowance.
pub fn allowing(max_withheld: Int, budget: Int = 100) -> Rules {
  Rules { min_group_size: 2, max_withheld, budget }
}

pub fn field_of(ladders: [List<Text>], column: Size = 0) -> Field {
  Field { column, hierarchy: Hierarchy.new(ladders) }
}

pub fn age_ladders() -> List<List<Text>> {
  List.filled_by(100, years => ["{years}", "{years / 10 * 10}s", "*"])
}

pub fn age(column: Size = 0) -> Field { field_of(age_ladders(), column) }

pub fn age_to_decade() -> Field { field_of(age_ladders().map(ladder => copy ladder[..2])) }

pub fn sex(column: Size = 1) -> Field { field_of(rows("F,* M,*"), column) }

pub fn questions(count: Size) -> List<Field> {
  hierarchy = Hierarchy.new([["no", "*"], ["yes", "*"]])
  List.filled_by(count, column => Field { column, hierarchy })
}

// Each person gives the same answer to every question.
pub fn survey(answers: [Text], question_count: Size) -> List<List<Text>> {
  answers.map(answer => List.filled(question_count, answer))
}
