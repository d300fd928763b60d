// For an even number of values, this is the higher of the middle two.
pub fn median(values: [F64]) -> F64? { values.sorted().get(values.size / 2) }

// At most `limit` of the items, evenly spaced through the list.
pub fn spread<T: Copy + Owned>(items: [T], limit: Size) -> List<T> {
  count = min(items.size, limit)
  List.filled_by(count, at => items[at * items.size / count])
}

// A close upper bound on the chance of `count` or more events, where `expected` are expected. The
// terms after the first shrink faster than a geometric series does.
pub fn poisson_tail_bound(count: Size, expected: F64) -> F64 {
  events = F64(count)
  if events <= expected { return 1.0 }
  first_term = (events * expected.ln() - expected - (events + 1.0).ln_gamma()).exp()
  first_term / (1.0 - expected / (events + 1.0))
}

expect median([9.0, 1.0, 2.0]) == 2.0 and median([]) is none
expect spread([0, 1, 2, 3, 4, 5], 3) == [0, 2, 4] and spread([0, 1], 3) == [0, 1]
expect poisson_tail_bound(2, 1.0).is_near(0.2759, 0.0001) and poisson_tail_bound(1, 2.0) == 1.0
