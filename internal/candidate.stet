// A combination of levels, and what it costs.

import ./column { Column, whole_loss }
import ./groups { Groups }

// `levels` has a position in each column's levels, and `losses` has what each column loses over the
// records that aren't withheld.
pub data Candidate { levels: List<Size>, losses: List<Int>, withheld: Int }

// The lowest score is the best. A tie in loss goes to fewer withheld records, and then to finer
// levels in the earlier fields, so that there's just one best combination.
pub data Score { loss: Int, withheld: Int, levels: List<Size> }

Score is Ordered

// Returns the combination that has every column at its coarsest level, and its groups.
pub fn coarsest(columns: [Column], record_count: Size, min_group_size: Int) -> (Candidate, Groups) {
  var groups = Groups.new(record_count, min_group_size), levels = List<Size>()
  for at, column in columns {
    levels.push(column.levels.size - 1)
    groups = groups.split(column, levels[at])
  }

  losses = List.filled_by(columns.size, at => columns[at].loss(groups.records, levels[at]))
  (Candidate { levels, losses, withheld: record_count - groups.records.size }, groups)
}

// Returns the combination that's one level finer in one field, or none if that would withhold too
// many records. `groups` are this combination's.
pub fn Candidate.lowered(
  self,
  field: Size,
  columns: [Column],
  groups: Groups,
  max_withheld: Int,
) -> Candidate? {
  var levels = copy @levels
  levels[field] -= 1
  preview = try groups.preview(columns[field], levels[field], max_withheld - @withheld)
  losses = List.filled_by(columns.size, at => {
    if at == field {
      preview.loss
    } else {
      @losses[at] - columns[at].loss(preview.outliers, levels[at])
    }
  })

  Candidate { levels, losses, withheld: @withheld + preview.outliers.size }
}

// A withheld record loses the whole of every field.
pub fn Candidate.score(self) -> Score {
  loss = @losses.sum() + @withheld * @levels.size * whole_loss
  Score { loss, withheld: @withheld, levels: @levels }
}

// A score that can't be beaten by making the open fields finer. At best they come to lose nothing
// and nobody more is withheld, since withholding a record never loses less than releasing it.
pub fn Candidate.bound(self, open_fields: [Size]) -> Score {
  var ideal = copy self
  for field in open_fields {
    ideal.levels[field] = 0
    ideal.losses[field] = 0
  }

  ideal.score()
}
