// Tries load generators, good and bad, against a made-up shop's traffic.

import random
import realism { Event, Options, Report, Verdict, compare }
import ../demo/shop
import ./helpers/reading { different, evidence_of, flaws, only, too_easy, too_hard }
import ./helpers/traffic { changed, with_operations }

const length = 24_000

// Compares the shop with another run of it, in which each event has been changed.
fn with_flaw(change: fn(Int, Event) -> Event) -> Report {
  compare(shop.traffic(1, length), changed(shop.traffic(2, length), change))
}

test "another run of the same shop passes, whether it's shorter or longer" {
  expect compare(shop.traffic(1, length), shop.traffic(2, each(length / 3, length, length * 3)))
    .passes()
}

test "asking for the same ten records is too easy" {
  report = with_flaw((at, event) => Event { ..event, key: "product {at % 10}" })
  expect flaws(report) == only(["repetition", "popularity"], too_easy)
  expect report.finding(:popularity).evidence?.example?.what == "requests for the top 10 keys"
  expect report.finding(:repetition).evidence?.example?.what == "hits in an LRU cache of 10 keys"
}

test "a few fresh records don't hide that the rest are the same ten" {
  report = with_flaw((at, event) => Event {
    ..event,
    key: if at % 40 < 30 { "product {at % 10}" } else { "fresh {at}" },
  })

  expect "{report}".contains("requests for the top 10 keys are 75.00% of generated")
  expect flaws(report) == only(["repetition", "popularity"], too_easy)
}

test "never asking for a record twice is too hard" {
  report = with_flaw((at, event) => Event { ..event, key: "product {at}" })
  expect flaws(report) == only(["popularity", "repetition"], too_hard)
}

test "looping over one slice of the real keys is too easy" {
  real = shop.traffic(1, length)
  report = with_flaw((at, event) => Event { ..event, key: real[at % (length / 8)].key })
  expect flaws(report) == only(["repetition", "popularity"], too_easy)
}

test "asking twice for each of the same 500 records is too easy" {
  // It gets more hits than the shop in small caches and in large ones, and fewer just under 500.
  report = with_flaw((at, event) => Event { ..event, key: "product {at / 2 % 500}" })
  expect flaws(report) == only(["repetition", "popularity"], too_easy)
}

test "the right popularity doesn't hide repeats that come too soon" {
  keys = shop.traffic(2, length).map(event => event.key).sorted()
  report = with_flaw((at, event) => Event { ..event, key: keys[at] })
  expect flaws(report) == only(["repetition"], too_easy)
}

test "the right average rate with no bursts is too easy" {
  report = with_flaw((at, event) => Event { ..event, time: Moment.from_ms(at * 16) })
  expect flaws(report) == only(["bursts"], too_easy)
}

test "ten times the rate is too hard" {
  report = with_flaw((_, event) => Event { ..event, time: Moment.from_ms(event.time.ms() / 10) })
  expect flaws(report) == only(["rate", "bursts"], too_hard)
}

test "a clock that only has seconds changes nothing" {
  expect with_flaw((_, event) => Event { ..event, time: event.time.round_down(1s) }).passes()
}

test "the average size every time is too easy" {
  report = with_flaw((_, event) => Event { ..event, size: 1800 })
  expect flaws(report) == only(["sizes"], too_easy)
}

test "the right operations in a random order are unrealistic" {
  var rng = random.new(3), operations = shop.traffic(2, length).map(event => event.operation)
  rng.shuffle(edit operations)
  report = with_flaw((at, event) => Event { ..event, operation: operations[at] })
  expect flaws(report) == only(["session order"], different)
}

// Makes 100 events for each number, in which that many are writes.
fn with_writes(counts: [Int]) -> List<Event> {
  with_operations(shop.traffic(1, counts.size * 100), at => {
    if at % 100 < counts[at / 100] { "write" } else { "read" }
  })
}

fn verdict_on_30_percent_writes(real_counts: [Int]) -> Verdict {
  compare(with_writes(real_counts), with_writes([30, 30])).finding(:operation_mix).verdict
}

test "the same gap fails against steady traffic, and passes against traffic that varies" {
  expect verdict_on_30_percent_writes([20, 20, 20, 20, 20, 20, 20, 20]) == different
  expect verdict_on_30_percent_writes([10, 30, 10, 30, 10, 30, 10, 30]) == :realistic
}

test "one incident in the real recording doesn't excuse a gap" {
  expect verdict_on_30_percent_writes([10, 10, 10, 50, 10, 10, 10, 10]) == different
}

// Makes this many requests in each second.
fn with_loads(loads: [Int]) -> List<Event> {
  seconds = List.filled_by(loads.size, at => List.filled(loads[at], at)).flat_map(each => each)
  changed(shop.traffic(1, seconds.size), (at, event) => Event {
    ..event,
    time: Moment.from_seconds(seconds[at]),
  })
}

test "one spike doesn't excuse a gap, whether or not the slices divide the recording evenly" {
  real = with_loads([40] + List.filled(each(39..50), 20))
  generated = with_loads([20, 20, 20, 20, 20, 20, 20, 10, 10, 10])
  expect compare(real, generated, Options { min_observations: 5 }).finding(:bursts).verdict
    == too_easy
}

test "never paying is too easy, though few requests are payments" {
  report = with_flaw((_, event) => if event.operation == "pay" {
    Event { ..event, operation: "view" }
  } else {
    event
  })

  evidence = evidence_of(report.finding(:operation_mix))
  expect evidence.gap < evidence.allowed and evidence.omission == "requests that are pay"
  expect flaws(report) == only(["operation mix", "session order"], too_easy)
}

test "leaving out the few largest sizes is too easy" {
  report = with_flaw((_, event) => Event { ..event, size: min(event.size, 12_000) })
  evidence = evidence_of(report.finding(:sizes))
  expect evidence.gap < evidence.allowed and evidence.omission == "sizes above 12,000"
  expect flaws(report) == only(["sizes"], too_easy)
}

test "chance alone doesn't make a faithful generator unrealistic" {
  set_time_limit(120s)
  for seed in 10..40 {
    report = compare(shop.traffic(seed, length), shop.traffic(-seed, length))
    expect not report.findings.any(finding => finding.verdict is :unrealistic(_))
  }
}

// The shop's traffic, with each request's operation drawn evenly from this many.
fn spread_over(count: Int, events: Size, seed: Int) -> List<Event> {
  var rng = random.new(seed)
  with_operations(shop.traffic(seed, events), _ => "call {rng.below(count)}")
}

test "a faithful generator of a hundred operations passes" {
  expect compare(spread_over(100, 80_000, 1), spread_over(100, 80_000, 2))
      .finding(:session_order).verdict
    == :realistic
}
