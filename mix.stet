// Counts observations that have no order, such as operations.

// Returns how often each item occurs.
pub fn tally<T: Key + Copy + Owned>(items: [T]) -> Map<T, Int> {
  claim every item: T {
    (result.get(item) else 0) == items.count(each => each == item)
  }

  var counts = Map<T, Int>()
  for at, item in items {
    invariant every other: T {
      (counts.get(other) else 0) == items[..at].count(each => each == other)
    }

    counts.increment(item)
  }

  counts
}
