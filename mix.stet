// Counts and compares observations that have no order, such as operations.

import ./percent { Percent, percent }

// Returns how often each item occurs.
pub fn tally<T: Key + Copy + Owned>(items: [T]) -> Map<T, Int> {
  claim every item: T {
    (result.get(item) else 0) == items.count(each => each == item)
  }

  var counts = Map<T, Int>()
  for at, item in items {
    invariant every other: T {
      (counts.get(other) else 0) == items[..at].count(each => each == other)
    }

    counts.increment(item)
  }

  counts
}

pub type Mix<T: Key + Copy + Owned> { counts: Map<T, Int>, pub readonly total: Int }

pub fn Mix.of(items: [T]) -> Mix<T> { Mix { counts: tally(items), total: items.size } }

pub fn Mix.count(self, item: T) -> Int { @counts.get(item) else 0 }

pub fn Mix.share(self, item: T) -> Percent { percent(@count(item), @total) }

// Returns the share of one mix that would have to change to make it the other, which is their
// total variation distance. It only visits self's items, so call it on the smaller mix.
pub fn Mix.gap(self, other: Mix<T>) -> Percent {
  claim if identical(self, other) { result == 0 }

  var surplus: i128 = 0
  for item, _ in @counts { surplus += max(@lead(other, item), 0) }
  percent(surplus, i128(@total) * other.total)
}

// Returns the item whose share differs the most.
pub fn Mix.most_different(self, other: Mix<T>) -> T? {
  (@counts.keys() + other.counts.keys()).max_by(
    item => max(@lead(other, item), other.lead(self, item))
  )
}

// How much larger the item's share is here, times both totals so that it's exact.
fn Mix.lead(self, other: Mix<T>, item: T) -> i128 {
  i128(@count(item)) * other.total - i128(other.count(item)) * @total
}
