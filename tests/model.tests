// A model of the ordinary release, which tries every combination of levels, straight from the
// ladders. It follows README.md, and calls none of the package's code.

// Field i is in `columns[i]`, and `ladders[i]` is its hierarchy.
pub data Problem {
  records: List<List<Text>>,
  columns: List<Size>,
  ladders: List<List<List<Text>>>,
  min_group_size: Int,
  max_withheld: Int,
  blank: Text? = none,
}

pub data Row { record: List<Text>, source: Size }
pub data Outcome { levels: List<Size>, rows: List<Row>, withheld: List<Size>, loss: Int }

pub fn Problem.name_at(self, field: Int, value: Str, level: Int) -> Text {
  ladder = @ladders[field].first_where(each => each[0] == value) else panic("it has a ladder")
  ladder[level]
}

// What each name at this level loses, in millionths, rounded up.
pub fn Problem.losses(self, field: Int, level: Int) -> Map<Text, Int> {
  values = Set.of(@records.map(record => record[@columns[field]]))
  names = values.map(value => @name_at(field, value, level))
  Map.of(names, name => {
    others = names.count(other => other == name) - 1
    (name, if others == 0 { 0 } else { (others * 1_000_000).ceil_div(values.size - 1) })
  })
}

pub fn Problem.description(self, record: [Text]) -> List<Text> {
  @columns.map(column => record[column])
}

pub fn Problem.outcome(self, levels: [Size]) -> Outcome {
  var coarse = copy @records, sizes = Map<List<Text>, Int>()
  for edit record in coarse {
    for field, column in @columns {
      record[column] = @name_at(field, record[column], levels[field])
    }

    sizes.increment(@description(record))
  }

  losses = List.filled_by(levels.size, field => @losses(field, levels[field]))
  var outcome = Outcome { levels, rows: [], withheld: [], loss: 0 }
  for at, record in coarse {
    if sizes[@description(record)] < @min_group_size {
      outcome.withheld.push(at)
      outcome.loss += levels.size * 1_000_000
    } else {
      outcome.rows.push(Row { record, source: at })
      for field, column in @columns { outcome.loss += losses[field][record[column]] }
    }
  }

  outcome
}

pub fn Problem.every_outcome(self) -> List<Outcome> {
  var combinations: List<List<Size>> = [[]]
  for ladders in @ladders {
    combinations = combinations.flat_map(start => {
      List.filled_by(ladders[0].size, level => start + [Size(level)])
    })
  }

  combinations.map(levels => @outcome(levels))
}

pub fn Problem.best(self, outcomes: [Outcome]) -> Outcome? {
  allowed = outcomes.filter(outcome => outcome.withheld.size <= @max_withheld)
  allowed.min_by(outcome => (outcome.loss, outcome.withheld.size, outcome.levels))
}

// The column and the ladder for which the blank is refused, if it is.
pub fn Problem.blank_refusal(self) -> (Size, Size)? {
  blank = try @blank
  for field, ladders in @ladders {
    if 0 < ladders.count(ladder => ladder.has(blank)) < ladders.size {
      return (@columns[field], try ladders.find_where(ladder => ladder.has(blank)))
    }
  }

  none
}

// A row for each withheld record, or none if publishing them would leave any group too small.
pub fn Problem.blanked_rows(self, released: [Row], withheld: [Size]) -> List<Row> {
  blank = @blank else return []
  rows = withheld.map(source => {
    var record = copy @records[source]
    for column in @columns { record[column] = blank }
    Row { record, source }
  })

  groups = (released + rows).group_by(row => @description(row.record))
  if groups.all((_, alike) => alike.size >= @min_group_size) { rows } else { [] }
}

pub fn value_is_before(a: Str, b: Str) -> Bool {
  for at in 0..min(a.size, b.size) {
    if a[at] != b[at] { return a[at] < b[at] }
  }

  a.size < b.size
}

pub fn row_is_before(a: Row, b: Row) -> Bool {
  for at in 0..min(a.record.size, b.record.size) {
    if a.record[at] != b.record[at] { return value_is_before(a.record[at], b.record[at]) }
  }

  if a.record.size != b.record.size { a.record.size < b.record.size } else { a.source < b.source }
}
