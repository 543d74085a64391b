// Facts about lists that several proofs use.

// Two lists have the same count if they pass their tests at the same positions.
pub proof fn count_in_step<A: Exact, B: Exact>(
  a: [A],
  a_passes: fn(A) -> Bool,
  b: [B],
  b_passes: fn(B) -> Bool,
) {
  require a.size == b.size, every at in 0..a.size { a_passes(a[at]) == b_passes(b[at]) }
  claim a.count(a_passes) == b.count(b_passes)

  if a.size > 0 {
    count_in_step(a[..a.size - 1], a_passes, b[..b.size - 1], b_passes)
  }
}
