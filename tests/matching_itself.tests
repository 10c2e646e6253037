// Tests that a recording always matches itself.

import realism { compare, profile }
import ./helpers/crowded { Few, Request, events_of, lenient }
import ./helpers/reading { too_few }

test "a recording passes against itself once each trait has observations" (
  requests: List<Request>,
) {
  events = events_of(requests)
  found = profile(events)
  has_enough = found.pairs.values().sum() >= 2 and found.duration >= 1s
  expect compare(events, events, lenient()).passes() == has_enough
}

test "a recording's named operations match themselves" (requests: List<Request>, named: List<Few>) {
  for finding in compare(events_of(requests), events_of(requests), lenient(named)).findings {
    if finding.observations.real >= 2 {
      expect finding.verdict == :realistic and finding.evidence?.gap == 0
    } else {
      expect finding.verdict == too_few
    }
  }
}
