// Measures how requests are spread over keys, and how soon a key is asked for again.

part proofs/key_use

import ./distribution { Distribution, running_at, sum_up_to }
import ./mix { tally }
import ./recording { is_latest }

// Observes each request's key by its rank, where 1 is the most requested. Keys that tie have equal
// counts, so it doesn't matter which of them ranks first.
pub fn popularity(keys: [Int]) -> Distribution {
  var counts = tally(keys).values(), by_rank = Map<Int, Int>()
  counts.sort_by_int(count => -count)
  for at, count in counts { by_rank[at + 1] = count }
  Distribution.of(by_rank)
}

// Observes each request's reuse distance: the number of different other keys that were asked for
// since its own key last was. An LRU cache of n keys serves the requests whose distance is under n.
pub fn repetition(keys: [Int]) -> Distribution {
  claim every limit: Int {
    running_at(result.steps, limit) == reuses_within(keys, limit, keys.size)
  }

  claim result.total == keys.size

  found = reuses(keys)
  var distances = Map<Int, Int>()
  for at, reuse in found {
    invariant every _, count in distances { 0 <= count <= at }
    invariant distances.values().sum() == at
    invariant every limit: Int {
      sum_up_to(distances.entry_list(), limit) == found[..at].count(each => each.distance <= limit)
    }

    distances.increment(reuse.distance)
  }

  Distribution.of(distances, infinite: keys.size - found.size)
}

// A request whose key was last used `age` requests earlier, with `distance` other keys in between.
pub data Reuse { distance: Int, age: Int }

// Returns one for each request that isn't its key's first.
pub fn reuses(keys: [Int]) -> List<Reuse> {
  claim every limit: Int {
    result.count(each => each.distance <= limit) == reuses_within(keys, limit, keys.size)
  }

  var latest = Map<Int, Int>(), repeated = Marks.new(keys.size), found = List<Reuse>()
  for at, key in keys {
    invariant every done in 0..at { latest.has(keys[done]) }
    invariant every known, last in latest { is_latest(keys, known, last, at) }
    invariant repeated.sums.size == keys.size
    invariant repeated.marked.size == at - latest.size
    invariant every each in repeated.marked { each < at }

    // In any range that ends here, each request is either marked or the last use of its key.
    invariant every from in 0..=at {
      repeated.marked.size - marks_before(repeated.marked, from)
        == at - from - different_keys(keys, from, at)
    }

    invariant every limit: Int {
      found.count(each => each.distance <= limit) == reuses_within(keys, limit, at)
    }

    prove every from in 0..=at {
      is_new_since(keys, from, at) == ((latest.get(key) else -1) < from)
    }

    before = latest.put(key, at) else continue

    // Each key in between has exactly one use there that hasn't been repeated yet. Every request
    // so far either brought a new key or marked one position, which gives the number of marks.
    marks = at - latest.size
    distance = at - before - 1 - (marks - repeated.count_before(before))
    prove distance == different_keys(keys, before + 1, at) by { drop_only_use(keys, before, at) }
    prove every limit: Int { is_reuse_within(keys, limit, at) == (distance <= limit) }
    found.push(Reuse { distance, age: at - before })
    repeated.mark(before)
  }

  found
}

// How many of the requests before `end` have a reuse distance that's within the limit.
pub spec fn reuses_within(keys: [Int], limit: Int, end: Int) -> Int {
  range_list(0, end).count(at => is_reuse_within(keys, limit, at))
}

pub spec fn is_reuse_within(keys: [Int], limit: Int, at: Int) -> Bool {
  at < keys.size and any before in 0..at {
    is_latest(keys, keys[at], before, at) and different_keys(keys, before + 1, at) <= limit
  }
}

pub spec fn different_keys(keys: [Int], from: Int, end: Int) -> Int {
  range_list(0, end).count(at => is_new_since(keys, from, at))
}

// Whether this is its key's first use at or after `from`.
pub spec fn is_new_since(keys: [Int], from: Int, at: Int) -> Bool {
  0 <= from <= at < keys.size and every earlier in from..at { keys[earlier] != keys[at] }
}

// A set of positions, kept as a Fenwick tree so that counting them takes logarithmic time. Only the
// proofs see `marked`.
type Marks { sums: List<Int>, marked: ProofOnly<List<Int>> = proof_only([]) }
  claim every each in @marked { each >= 0 }
  claim every index, sum in @sums { sum == @marked.count(each => covers(index, each)) }

// Whether the sum at this index includes the marks at this position.
spec fn covers(index: Int, position: Int) -> Bool { (index & (index + 1)) <= position <= index }

spec fn marks_before(marked: [Int], end: Int) -> Int { marked.count(each => each < end) }

fn Marks.new(size: Size) -> Marks { Marks { sums: List.filled(size, 0) } }

fn Marks.mark(edit self, position: Size) {
  claim @marked == old @marked + [position] and @sums.size == old @sums.size

  var at = Int(position)
  while at < @sums.size {
    // The loop visits each sum that covers the position, from the lowest up.
    invariant covers(at, position)
    invariant every index, sum in @sums {
      sum == (old @sums)[index] + Int(index < at and covers(index, position))
    }

    proof next_cover(at, position)  // The next sum that's visited covers this position too.

    @sums[at] += 1
    at |= at + 1
  }

  @marked = proof_only(@marked + [position])
}

fn Marks.count_before(self, position: Size) -> Int {
  claim result == marks_before(@marked, position)

  var end = Int(position), count = 0
  while end > 0 {
    invariant count + marks_before(@marked, end) == marks_before(@marked, position)

    count += @sums[end - 1]
    end &= end - 1
  }

  count
}
