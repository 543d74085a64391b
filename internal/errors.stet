// What the two calls fail with.

// An error gives positions, from 0, and never a value, since errors end up in logs.
pub type ReleaseError =
  | repeated_column(column: Size)
  | missing_column(record: Size, column: Size)
  | unknown_value(record: Size, column: Size)
  | too_many_outliers(outliers: Int)
  // The blank is on this ladder of the column's field, but not on all of them.
  | misleading_blank(column: Size, ladder: Size)

ReleaseError is Shown {
  fn text(self) -> LogLine {
    match self {
      :repeated_column(column) => "column {column} is listed twice"
      :missing_column(record, column) => "record {record} has no column {column}"
      :unknown_value(record, column) =>
        "record {record} has a value in column {column} that has no ladder"
      :too_many_outliers(outliers) =>
        "even at the coarsest levels, max_withheld would have to be {outliers}"
      :misleading_blank(column, ladder) =>
        "the blank is on ladder {ladder} of column {column}, but not on all of its ladders"
    }
  }
}

// One label stands at both of these levels of a column's ladders, and the ladder at this position
// has it at only one. In a column that mixes levels, a reader couldn't tell which was meant.
pub data AmbiguousLabel { column: Size, finer_level: Size, coarser_level: Size, ladder: Size }

AmbiguousLabel is Shown {
  fn text(self) -> LogLine {
    levels: LogLine = "levels {@finer_level} and {@coarser_level}"
    "column {@column} has one label at {levels}, but ladder {@ladder} has it at only one of them"
  }
}
