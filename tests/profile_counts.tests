// Tests a profile's counts, on examples and against plain readings of SPEC.md.

import realism { Event, Pair, profile }
import ./helpers/crowded { Request, events_of }

fn event(ms: Int, session: Str, operation: Str, key: Str, size: Size) -> Event {
  Event { time: Moment.from_ms(ms), session, operation, key, size }
}

fn two_shoppers() -> List<Event> {
  [
    event(2500, "ann", "pay", "hat", 900),
    event(0, "ann", "view", "hat", 100),
    event(100, "bob", "view", "cap", 100),
    event(200, "bob", "view", "bag", 100),
    event(1000, "ann", "view", "cap", 300),
  ]
}

test "a profile counts operations, and pairs in time order within each session" {
  found = profile(two_shoppers())
  expect (found.events, found.sessions, found.keys, found.duration) == (5, 2, 3, 2.5s)
  expect found.operations == Map.of_pairs([("view", 4), ("pay", 1)])
  expect found.pairs == Map.of_pairs([
    (Pair { first: "view", next: "view" }, 2),
    (Pair { first: "view", next: "pay" }, 1),
  ])
}

test "an empty recording has an empty profile" {
  found = profile([])
  expect (found.events, found.sessions, found.keys, found.duration) == (0, 0, 0, 0s)
  expect found.operations.is_empty() and found.pairs.is_empty()
}

test "a profile has the keys' popularity and repetition" {
  // In time order, the keys are hat, cap, bag, cap and hat.
  found = profile(two_shoppers())
  expect [1, 2, 3].map(rank => found.popularity.at_most(rank)) == [2, 4, 5]
  expect [0, 1, 2].map(others => found.repetition.at_most(others)) == [0, 1, 2]
}

test "a profile has bursts and sizes" {
  found = profile(two_shoppers())
  expect [1, 2, 3].map(load => found.bursts.at_most(load)) == [2, 2, 5]
  expect profile(two_shoppers(), 2s).bursts.percentile(100) == 4
  expect found.sizes.percentile(50) == 100 and found.sizes.percentile(100) == 900
}

fn in_order(requests: [Request]) -> List<Event> {
  events_of(requests).sorted_by(event => event.time)
}

test "a profile counts the events, sessions and keys" (requests: List<Request>) {
  found = profile(events_of(requests))
  expect found.events == requests.size
  expect found.sessions == Set.of(requests.map(request => request.session)).size
  expect found.keys == Set.of(requests.map(request => request.key)).size
}

test "sizes and their percentiles are those of a sorted list" (requests: List<Request>) {
  sizes = requests.map(request => Int(request.size)).sorted()
  found = profile(events_of(requests)).sizes
  for limit in sizes {
    expect found.at_most(limit) == sizes.count(size => size <= limit)
  }

  for percent in 1..=100 {
    expect found.percentile(percent) == sizes.get((sizes.size * percent).ceil_div(100) - 1)
  }
}

test "operations and pairs are those of each session, read alone" (requests: List<Request>) {
  var operations = Map<Text, Int>(), pairs = Map<Pair, Int>()
  for session in 0..4 {
    own = in_order(requests).filter(event => event.session == "{session}")
    for event in own { operations.increment(event.operation) }
    for at in 1..own.size {
      pairs.increment(Pair { first: own[at - 1].operation, next: own[at].operation })
    }
  }

  found = profile(events_of(requests))
  expect found.operations == operations and found.pairs == pairs
}

test "repetition counts the other keys since the last use" (requests: List<Request>) {
  keys = in_order(requests).map(event => event.key)
  var distances = List<Int>()
  for at, key in keys {
    before = keys[..at].find_last_where(other => other == key) else continue
    distances.push(Set.of(keys[before + 1..at]).size)
  }

  found = profile(events_of(requests)).repetition
  for limit in 0..4 {
    expect found.at_most(limit) == distances.count(each => each <= limit)
  }
}

test "popularity adds up the most requested keys" (requests: List<Request>) {
  counts = List.filled_by(4, key => requests.count(request => request.key == key)).sorted()
  found = profile(events_of(requests)).popularity
  for top in 0..=4 { expect found.at_most(top) == counts.last_items(top).sum() }
}

test "bursts count the requests that share a second" (requests: List<Request>) {
  start = requests.map(request => Int(request.tick)).min() else return
  seconds = requests.map(request => (request.tick - start) * 400 / 1000)
  found = profile(events_of(requests)).bursts
  for limit in 0..=seconds.size {
    expect found.at_most(limit)
      == seconds.count(own => seconds.count(other => other == own) <= limit)
  }
}
