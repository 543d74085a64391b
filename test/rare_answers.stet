// Releases a large table of rare yes-or-no fields by groups. The expected answers came from trying
// every field on every group, which takes over a minute.

import coarsen { Field, GroupRelease, Hierarchy, Rules }
import random

const rules = Rules { min_group_size: 5, max_withheld: 1000, budget: 1000 }

fn main() {
  hierarchy = Hierarchy.new([["no", "*"], ["yes", "*"]])
  fields = List.filled_by(200, column => Field { column, hierarchy })
  var rng = random.new(1)
  records: List<List<Text>> = List.filled_by(100_000, _ => {
    List.filled_by(fields.size, _ => if rng.below(100) == 0 { "yes" } else { "no" })
  })

  start = Clock.monotonic()
  release = coarsen.release_by_groups(records, fields, rules)
  Console.print("{fields.size} rare yes-or-no fields: by groups in {Clock.monotonic() - start}")
  if release.loss != 0.17433405 or release.tried != 1000 or not release.withheld.is_empty() {
    panic("the report on the rare answers changed")
  }

  if fingerprint(release) != 8410572628165320445 { panic("the rows of rare answers changed") }
}

// A hash of the records, sources and levels.
fn fingerprint(release: GroupRelease) -> u64 {
  var hash: u64 = 1
  for record in release.records {
    for byte in record.join("").bytes { mix(edit hash, byte) }
  }

  for source in release.sources { mix(edit hash, source) }
  for levels in release.levels {
    for level in levels { mix(edit hash, level) }
  }

  hash
}

fn mix(edit hash: u64, number: Size) { hash = (hash ^ u64(number)) *% 1099511628211 }
