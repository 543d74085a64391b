// Checks each call on forty fields. They have more combinations than an Int can count, so the
// budget ends the search, but not empty-handed.

import ./support/census { Call, Census, Report }

fn main() {
  wide = Census.new(30_000, field_count: 40, budget: 2000)
  ordinary = release_in_both_orders(wide, :ordinary)
  if ordinary.is_finished or ordinary.tried != 2000 { panic("the budget didn't end the search") }
  if ordinary.loss > 0.9 { panic("the search kept too little detail") }

  by_groups = release_in_both_orders(wide, :by_groups)
  if by_groups.loss >= ordinary.loss { panic("splitting the groups saved nothing") }
}

fn release_in_both_orders(wide: Census, call: Call) -> Report {
  forwards = wide.checked_release(call)
  backwards = Census { ..wide, records: wide.records.reversed() }.checked_release(call)
  if backwards.records != forwards.records { panic("the table's order changed the release") }
  forwards
}
