// The limits that a user sets for either call.

pub type Count = Int where it >= 0
pub type Positive = Int where it >= 1

pub data Rules {
  // Each released combination of the listed fields occurs at least this many times.
  min_group_size: Positive,
  // The most records that may be withheld.
  max_withheld: Count,
  // The most combinations of levels to try. Each takes a few passes over one column, and reads
  // every field of the records that it would newly withhold.
  budget: Positive,
}
