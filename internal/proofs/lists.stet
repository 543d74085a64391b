// Facts about lists that several proofs use.

// Two lists have the same count if they pass their tests at the same positions.
pub proof fn count_in_step<A: Exact, B: Exact>(
  a: [A],
  a_passes: fn(A) -> Bool,
  b: [B],
  b_passes: fn(B) -> Bool,
) {
  require a.size == b.size, every at in 0..a.size { a_passes(a[at]) == b_passes(b[at]) }
  claim a.count(a_passes) == b.count(b_passes)

  if a.size > 0 {
    count_in_step(a[..a.size - 1], a_passes, b[..b.size - 1], b_passes)
  }
}

// The first count is no larger if the second list passes wherever the first does.
pub proof fn count_at_most<A: Exact, B: Exact>(
  a: [A],
  a_passes: fn(A) -> Bool,
  b: [B],
  b_passes: fn(B) -> Bool,
) {
  require a.size == b.size, every at in 0..a.size { not a_passes(a[at]) or b_passes(b[at]) }
  claim a.count(a_passes) <= b.count(b_passes)

  if a.size > 0 {
    count_at_most(a[..a.size - 1], a_passes, b[..b.size - 1], b_passes)
  }
}

// Two lists have the same sum if they have the same terms.
pub proof fn sum_in_step<A: Exact, B: Exact>(
  a: [A],
  a_term: fn(A) -> Int,
  b: [B],
  b_term: fn(B) -> Int,
) {
  require a.size == b.size, every at in 0..a.size { a_term(a[at]) == b_term(b[at]) }
  claim a.sum(a_term) == b.sum(b_term)

  if a.size > 0 {
    sum_in_step(a[..a.size - 1], a_term, b[..b.size - 1], b_term)
  }
}

// The positions in a list of this size.
pub spec fn positions(size: Size) -> List<Size> {
  claim result.size == size
  claim every at in 0..size { result[at] == at }

  if size == 0 { [] } else { positions(size - 1) + [Size(size - 1)] }
}

pub proof fn each_position_once(size: Size, at: Size) {
  claim positions(size).count_of(at) == Int(at < size)

  if size > 0 { each_position_once(size - 1, at) }
}

pub proof fn filter_twice(
  xs: [Size],
  first: fn(Size) -> Bool,
  second: fn(Size) -> Bool,
  both: fn(Size) -> Bool,
) {
  require every x in xs { both(x) == (first(x) and second(x)) }
  claim xs.filter(first).filter(second) == xs.filter(both)

  if xs.size > 0 { filter_twice(xs[..xs.size - 1], first, second, both) }
}

// Compares a sum of terms with the sum of a list, when `shift` is added to each of its items.
pub proof fn sum_shifted(xs: [Int], shift: Int, term: fn(Int) -> Int) {
  spec total = range_list(0, xs.size).sum(term)
  claim if every at, x in xs { term(at) == x + shift } { total == xs.sum() + xs.size * shift }

  if xs.size > 0 { sum_shifted(xs[..xs.size - 1], shift, term) }
}

pub proof fn sum_of_two(
  xs: [Size],
  first: fn(Size) -> Int,
  second: fn(Size) -> Int,
  both: fn(Size) -> Int,
) {
  require every x in xs { both(x) == first(x) + second(x) }
  claim xs.sum(both) == xs.sum(first) + xs.sum(second)

  if xs.size > 0 { sum_of_two(xs[..xs.size - 1], first, second, both) }
}

// Two pairs of lists are in the same order if their items are.
pub proof fn sort_alike(a: List<Size>, b: List<Size>, c: List<Size>, d: List<Size>) {
  require a.size == b.size, a.size == c.size, a.size == d.size
  require every at in 0..a.size {
    (a[at] < b[at]) == (c[at] < d[at]) and (a[at] == b[at]) == (c[at] == d[at])
  }

  claim (a <= b) == (c <= d)

  if a.size > 0 { sort_alike(a[1..], b[1..], c[1..], d[1..]) }
}
