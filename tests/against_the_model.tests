// Checks every part of every finding against the plain model, on traffic of many shapes.

import random
import realism { Event, Hundredths, Options, Report, Trait, Verdict, compare }
import ./helpers/crowded { Few, Request, events_of, lenient }
import ./helpers/plain

// Favors small numbers, as real traffic favors a few keys and operations.
fn skewed(edit rng: random.Rng, limit: Int) -> Int { rng.below(1 + rng.below(limit)) }

// Up to 200 events in no order. Each call picks its own rate, and its own range for each field.
fn traffic(edit rng: random.Rng) -> List<Event> {
  span_ms = 1 + rng.below(60_000)
  sessions = 1 + skewed(edit rng, 60)
  operations = 1 + rng.below(4)
  keys = 1 + skewed(edit rng, 100)
  sizes = 1 + skewed(edit rng, 40)
  List.filled_by(rng.below(201), _ => Event {
    time: Moment.from_ms(rng.below(span_ms) / 50 * 50),
    session: "user {rng.below(sessions)}",
    operation: "call {skewed(edit rng, operations)}",
    key: "key {skewed(edit rng, keys)}",
    size: skewed(edit rng, sizes) * 100,
  })
}

fn some_options(edit rng: random.Rng) -> Options {
  negligible = 1 + rng.below(1500)
  Options {
    slices: 2 + rng.below(16),
    min_observations: 1 + skewed(edit rng, 4),
    burst_interval: (1 + rng.below(2000)) * 1ms,
    negligible_gap: Hundredths.units(negligible),
    max_passing_gap: Hundredths.units(negligible + rng.below(2000)),
    accepted: List.filled_by(rng.below(8), _ => Trait.all[rng.below(Trait.all.size)]),
  }
}

// Returns the report, once the model has agreed with each of its findings and with their order.
fn agreed_report(real: [Event], generated: [Event], options: Options) -> Report {
  report = compare(real, generated, options)
  for kind in Trait.all {
    expect report.finding(kind) == plain.finding(kind, real, generated, options)
    for name in options.operations {
      expect report.finding_of(name, kind) == plain.finding_of(name, kind, real, generated, options)
    }
  }

  expect report.findings.map(plain.rank).is_sorted()
  report
}

// The agreed verdicts of the whole traffic, or else of some operations, which either side may lack.
fn agreed_verdicts(seed: Int, are_named: Bool) -> List<(Trait, Verdict)> {
  var rng = random.new(seed)
  real = traffic(edit rng)
  generated = traffic(edit rng)
  names = List.filled_by(if are_named { 1 + rng.below(3) } else { 0 }, _ => "call {rng.below(5)}")
  agreed_report(real, generated, Options { ..some_options(edit rng), operations: names }).findings
    .filter(finding => (finding.operation is not none) == are_named)
    .map(finding => (finding.kind, finding.verdict))
}

test "every finding is the plain model's" (seed: Int) {
  expect agreed_verdicts(seed, are_named: false).size == 7
}

test "the two agree on every verdict that each trait can have" {
  set_time_limit(120s)
  var seen = Set<(Trait, Verdict)>()
  for seed in 0..400 { seen.extend(agreed_verdicts(seed, are_named: false)) }

  // A trait can be realistic, unrealistic in two ways, or unknown for two reasons.
  expect seen.size == 7 * 5
}

test "every finding of a named operation is the plain model's" (seed: Int) {
  expect agreed_verdicts(seed, are_named: true).size is 6 | 12 | 18
}

test "the two agree on every verdict that each trait of an operation can have" {
  set_time_limit(120s)
  var seen = Set<(Trait, Verdict)>()
  for seed in 0..400 { seen.extend(agreed_verdicts(seed, are_named: true)) }
  expect seen.size == 6 * 5
}

test "a crowded comparison is the plain model's" (real: List<Request>, generated: List<Request>) {
  expect agreed_report(events_of(real), events_of(generated), lenient()).findings.size == 7
}

test "a crowded comparison of one operation is the plain model's" (
  real: List<Request>,
  generated: List<Request>,
  named: Few,
) {
  expect agreed_report(events_of(real), events_of(generated), lenient([named])).findings.size == 13
}
