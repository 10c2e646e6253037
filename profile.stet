// Describes one recording, without judging it.

import ./bursts { Interval, busy_intervals, crowding, loads }
import ./distribution { Distribution, running_at }
import ./key_use { popularity, repetition, reuses_within }
import ./mix { tally }
import ./recording { Recording }
import ./sessions { Pair, occurrences, pairs }

pub data Profile {
  events: Int,
  sessions: Int,
  keys: Int,
  // The time from the first event to the last.
  duration: Duration,
  operations: Map<Text, Int>,
  // How often one operation came right after another in the same session.
  pairs: Map<Pair, Int>,
  // For each request, its key's rank. `at_most(10)` is the requests for the ten most popular keys.
  popularity: Distribution,
  // For each request, how many different other keys passed since its key was last used. A key's
  // first use is infinite. `at_most(n - 1)` is the hits of an LRU cache that holds n keys.
  repetition: Distribution,
  // For each request, how many requests its interval had. `percentile(100)` is the peak.
  bursts: Distribution,
  sizes: Distribution,
}

pub fn profile_of(recording: Recording, burst_interval: Interval) -> Profile {
  claim every pair: Pair {
    (result.pairs.get(pair) else 0)
      == occurrences(recording.sessions, recording.operations, pair, recording.sessions.size)
  }

  claim result.repetition.total == recording.keys.size
  claim every limit: Int {
    running_at(result.repetition.steps, limit)
      == reuses_within(recording.keys, limit, recording.keys.size)
  }

  times = recording.times
  Profile {
    events: times.size,
    sessions: tally(recording.sessions).size,
    keys: tally(recording.keys).size,
    duration: if times.is_empty() { 0s } else { times[times.size - 1] - times[0] },
    operations: tally(recording.operations),
    pairs: tally(pairs(recording.sessions, recording.operations)),
    popularity: popularity(recording.keys),
    repetition: repetition(recording.keys),
    bursts: crowding(loads(busy_intervals(times, burst_interval))),
    sizes: Distribution.of(tally(recording.sizes)),
  }
}
