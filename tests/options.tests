// Tests the options' defaults, the burst interval, and that any options can be used.

import realism { Event, Observations, Options, compare }
import ./helpers/crowded { lenient }
import ./helpers/reading { too_easy }
import ./helpers/traffic { scripted }

test "the default options are those in README.md" {
  expect Options {} == Options {
    slices: 8,
    min_observations: 30,
    burst_interval: 1s,
    negligible_gap: 2,
    max_passing_gap: 25,
    operations: [],
    accepted: [],
  }
}

test "a shorter burst interval shows spikes that a second hides" {
  steady = scripted(["view"], 3000)
  clumped = steady.map(each => Event { ..each, time: each.time.round_down(1s) })
  expect compare(clumped, steady).finding(:bursts).verdict == :realistic

  finding = compare(clumped, steady, Options { burst_interval: 100ms }).finding(:bursts)
  expect finding.verdict == too_easy
  expect finding.observations == Observations { real: 300, generated: 3000 }
  expect finding.evidence?.omission == "loads above 1 per 100ms"
}

test "any events and options give a report" (
  real: List<Event>,
  generated: List<Event>,
  options: Options,
) {
  expect compare(real, generated, options).findings.size == 7 + 6 * Set.of(options.operations).size
  expect "{compare(real, generated, lenient())}".lines().size >= 8
}
