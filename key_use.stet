// Measures how requests are spread over keys, and how soon a key is asked for again.

import ./distribution { Distribution }
import ./mix { tally }

// Observes each request's key by its rank, where 1 is the most requested. Keys that tie have equal
// counts, so it doesn't matter which of them ranks first.
pub fn popularity(keys: [Int]) -> Distribution {
  var counts = tally(keys).values(), by_rank = Map<Int, Int>()
  counts.sort_by_int(count => -count)
  for at, count in counts { by_rank[at + 1] = count }
  Distribution.of(by_rank)
}

// Observes each request's reuse distance: the number of different other keys that were asked for
// since its own key last was. An LRU cache of n keys serves the requests whose distance is under n.
pub fn repetition(keys: [Int]) -> Distribution {
  var latest = Map<Int, Int>(), repeated = Marks.new(keys.size), distances = Map<Int, Int>()
  for at, key in keys {
    before = latest.put(key, at) else continue

    // Each key in between has exactly one use there that hasn't been repeated yet. Every request
    // so far either brought a new key or marked one position, which gives the number of marks.
    marks = at - latest.size
    distances.increment(at - before - 1 - (marks - repeated.count_before(before)))
    repeated.mark(before)
  }

  Distribution.of(distances, infinite: latest.size)
}

// A set of positions, kept as a Fenwick tree so that counting them takes logarithmic time.
type Marks { sums: List<Int> }

fn Marks.new(size: Size) -> Marks { Marks { sums: List.filled(size, 0) } }

fn Marks.mark(edit self, position: Int) {
  var at = position
  while at < @sums.size {
    @sums[at] += 1
    at |= at + 1
  }
}

fn Marks.count_before(self, position: Int) -> Int {
  var end = position, count = 0
  while end > 0 {
    count += @sums[end - 1]
    end &= end - 1
  }

  count
}
