// Tries load tests that are off in both directions, by more than is allowed in one or in both.

import realism { Event, Report, Trait, compare }
import ./paced { hundred_a_second, in_seconds, seconds }
import ./reading { flaws, only, reasons }

// The first 30 requests of each second are large, but in the first 30 seconds `early` of them are.
fn sized(duration: Size, early: Int, small: Size) -> List<Event> {
  hundred_a_second(duration, (at, event) => Event {
    ..event,
    size: if at % 100 < if at < 3000 { early } else { 30 } { 100_000 } else { small },
  })
}

test "far smaller payloads are too easy, though a few more are large" {
  report = compare(sized(240, 32, 1000), sized(30, 32, 10))
  expect flaws(report) == only([:sizes], :unrealistic(:too_easy))
  expect report.finding(:sizes).evidence?.gap == 68
  expect reasons(report, :sizes)
    == ["requests with a size of up to 10 are 68.00% of generated, 0.00% of real"]
}

test "far larger payloads are too hard, though a few less are large" {
  report = compare(sized(240, 28, 1000), sized(30, 28, 10_000))
  expect flaws(report) == only([:sizes], :unrealistic(:too_hard))
  expect report.finding(:sizes).evidence?.gap == 70.25
  expect reasons(report, :sizes)
    == ["requests with a size of up to 1,000 are 0.00% of generated, 70.25% of real"]
}

test "a tenth of the load is too easy, though its first second is busier than any real one" {
  generated = in_seconds([0], 110) + in_seconds(seconds(1000), 10)
  report = compare(in_seconds(seconds(240), 100), generated)
  expect flaws(report) == only([:bursts, :rate], :unrealistic(:too_easy))
  expect report.finding(:bursts).evidence?.gap == 98.81
  expect report.finding(:rate).evidence?.gap == 89.89
}
