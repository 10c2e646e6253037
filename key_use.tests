import random

test "popularity counts the requests for the top keys" {
  found = popularity([7, 8, 8, 9, 8, 7])
  expect [0, 1, 2, 3].map(rank => found.at_most(rank)) == [0, 3, 5, 6]
}

test "a key that passes twice between repeats counts once" {
  found = repetition([1, 2, 3, 2, 2, 1])
  expect [0, 1, 2, 3].map(distance => found.at_most(distance)) == [1, 2, 3, 3]
  expect found.total == 6
}

// Runs a real LRU cache, which holds the most recent key last.
fn cache_hits(keys: [Int], capacity: Int) -> Int {
  var cache = List<Int>(), hits = 0
  for key in keys {
    if cache.find(key) is some(at) {
      hits += 1
      _ = cache.remove(at)
    }

    cache.push(key)
    if cache.size > capacity { _ = cache.remove(0) }
  }

  hits
}

type FewKeys = Int where 0 <= it < 8

test "reuse distances give an LRU cache's hits" (drawn: List<FewKeys>) {
  keys = drawn.map(key => Int(key))
  found = repetition(keys)
  expect found.total == keys.size
  for capacity in 0..=8 {
    expect found.at_most(capacity - 1) == cache_hits(keys, capacity)
  }
}

test "they do in a long recording too" {
  var rng = random.new(1)
  keys = List.filled_by(3000, _ => rng.below(20) * rng.below(20))
  found = repetition(keys)
  for capacity in 0..=130 {
    expect found.at_most(capacity - 1) == cache_hits(keys, capacity)
  }
}
