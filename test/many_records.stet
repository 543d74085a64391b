// Checks that each call finishes on a million records.

import ./support/census { Call, Census }

fn main() {
  // Eight fields have 6,912 combinations, and the search rules out most without trying them.
  check_finishes(:ordinary, field_count: 8)
  check_finishes(:by_groups, field_count: 5)
}

fn check_finishes(call: Call, field_count: Size) {
  long = Census.new(1_000_000, field_count, budget: 1000)
  if not long.checked_release(call).is_finished { panic("the call didn't finish") }
}
