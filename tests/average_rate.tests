// Tries load tests that run too slowly or too fast, or that sit idle.

import realism { Event, Observations, Options, Percent, Report, compare }
import ./helpers/reading { evidence_of, flaws, only, reasons, too_easy, too_hard, varies_too_much }
import ./helpers/traffic { in_seconds, seconds, steady }

// The rate's gap, its variation and what's allowed.
fn figures(report: Report) -> (Percent, Percent, Percent) {
  evidence = evidence_of(report.finding(:rate))
  (evidence.gap, evidence.variation, evidence.allowed)
}

test "a test that runs one second in each minute is too easy" {
  report = compare(steady(), in_seconds(seconds(30, step: 60), 10))
  expect not report.passes()
  expect report.findings[0].verdict == too_easy
  expect report.findings[0].kind == :rate and flaws(report) == only(["rate"], too_easy)
  expect report.finding(:rate).observations == Observations { real: 240, generated: 30 }
  expect figures(report) == (98.27, 0, 2)
}

fn at_load(load: Size) -> Report { compare(steady(), in_seconds(seconds(30), load)) }

test "a tenth more than the real rate is no gap" {
  expect figures(at_load(11)) == (0, 0, 2) and at_load(11).passes()
}

test "a rate that's further off is too hard if it's higher, and too easy if it's lower" {
  expect at_load(12).finding(:rate).verdict == too_hard
  expect figures(at_load(12)) == (16.66, 0, 2)
  expect at_load(9).finding(:rate).verdict == too_easy
  expect figures(at_load(9)) == (10, 0, 2)
}

test "a long pause in the real recording leaves the rate unknown" {
  real = steady() + in_seconds(seconds(240).map(second => second + 2160), 10)
  report = compare(real, in_seconds(seconds(60), 10))
  expect flaws(report) == only(["rate"], varies_too_much)
  expect figures(report) == (80, 80, 90)
  expect "{report}".ends_with("slices vary by 80.00%, so try a steadier part of it")
}

fn sparse(step: Int) -> List<Event> { in_seconds(seconds(240, step), 1) }

test "sparse traffic can have the right bursts and the wrong rate" {
  report = compare(sparse(10), sparse(100))
  expect report.finding(:rate).verdict == too_easy
  expect figures(report) == (89.99, 2.63, 5.26)
  expect report.finding(:bursts).verdict == :realistic
}

test "the text gives both rates, however low they are" {
  expect reasons(compare(sparse(10), sparse(100)), "rate")
    == ["requests per 1s are 0.01 in generated, 0.1 in real"]
  expect reasons(compare(sparse(10), sparse(1), Options { burst_interval: 1ms }), "rate")
    == ["requests per 1ms are 0.001 in generated, 0.0001 in real"]
}

test "a pause from one end of the clock to the other is counted, in microseconds" {
  ends = [-576_460_752_303, 576_460_752_303]
  generated = in_seconds(seconds(30) + ends, 10)
  report = compare(steady(), generated, Options { burst_interval: 1us })
  expect report.finding(:rate).verdict == too_easy and figures(report).0 == 99.99
}

// Idle seconds, which come after this many busy ones.
type Busy = Int where 1 <= it < 70
type Idle = Int where 0 <= it <= 1_000_000_000
data Pause { after: Busy, seconds: Idle }

test "seventy busy seconds in a hundred or more are too easy, wherever the pauses are" (
  pauses: List<Pause>,
  last_pause: Busy,
) {
  missing = max(30 - pauses.sum(pause => Int(pause.seconds)), 0)
  all = pauses + [Pause { after: last_pause, seconds: missing }]
  busy = seconds(70)
    .map(at => at + all.filter(pause => pause.after <= at).sum(pause => Int(pause.seconds)))

  report = compare(steady(), in_seconds(busy, 10))
  expect not report.passes()
  expect report.findings[0].verdict == too_easy
}
