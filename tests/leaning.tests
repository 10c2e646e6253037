// Tries load tests that are off in both directions, by more than is allowed in one or in both.

import realism { Event, compare }
import ./helpers/payments { usual }
import ./helpers/reading { evidence_of, flaws, only, reasons, too_easy, too_hard }
import ./helpers/traffic { hundred_a_second, in_seconds, seconds, with_sizes }

// The first 30 requests of each second are large, but in the first 30 seconds `early` of them are.
fn partly_large(duration: Size, early: Int, small: Size) -> List<Event> {
  with_sizes(hundred_a_second(duration), at => {
    large = if at < 3000 { early } else { 30 }
    if at % 100 < large { 100_000 } else { small }
  })
}

test "far smaller payloads are too easy, though a few more are large" {
  report = compare(partly_large(240, 32, 1000), partly_large(30, 32, 10))
  expect flaws(report) == only(["sizes"], too_easy)
  expect report.finding(:sizes).evidence?.gap == 68
  expect reasons(report, :sizes)
    == ["requests with a size of up to 10 are 68.00% of generated, 0.00% of real"]
}

test "far larger payloads are too hard, though a few less are large" {
  report = compare(partly_large(240, 28, 1000), partly_large(30, 28, 10_000))
  expect flaws(report) == only(["sizes"], too_hard)
  expect report.finding(:sizes).evidence?.gap == 70.25
  expect reasons(report, :sizes)
    == ["requests with a size of up to 1,000 are 0.00% of generated, 70.25% of real"]
}

test "a tenth of the load is too easy, though its first second is busier than any real one" {
  generated = in_seconds([0], 110) + in_seconds(seconds(1000), 10)
  report = compare(in_seconds(seconds(240), 100), generated)
  expect flaws(report) == only(["bursts", "rate"], too_easy)
  expect report.finding(:bursts).evidence?.gap == 98.81
  expect report.finding(:rate).evidence?.gap == 89.89
}

// In every 200 requests, `small` are small, `small_or_medium` aren't large, and the rest are. All
// slices are alike, so 2% is allowed, which is four of them.
fn in_three_sizes(small: Int, small_or_medium: Int) -> List<Event> {
  with_sizes(hundred_a_second(16), at => {
    if at % 200 < small { 10 } else if at % 200 < small_or_medium { 1000 } else { 100_000 }
  })
}

test "sizes lean the only way in which they're too far off, and the top decides between two" {
  (at_bottom, at_top) =
    (each(-40, -5, -4, -3, 0, 3, 4, 5, 40), each(-40, -5, -4, -3, 0, 3, 4, 5, 40))
  report = compare(in_three_sizes(50, 150), in_three_sizes(50 + at_bottom, 150 + at_top))
  verdict = report.finding(:sizes).verdict
  if [at_top, at_bottom].first_where(more => more.abs() > 4) is some(more) {
    expect verdict == if more > 0 { too_easy } else { too_hard }
  } else {
    expect verdict == :realistic
  }
}

test "leaving out the largest sizes has an example that's too easy, and the rest after a but" {
  real = with_sizes(hundred_a_second(240), at => if at % 100 == 0 { 100_000 } else { 1000 })
  report = compare(real, with_sizes(hundred_a_second(240), _ => 5000))
  expect flaws(report) == only(["sizes"], too_easy)
  expect report.finding(:sizes).evidence?.gap == 99
  expect reasons(report, :sizes) == [
    "requests with a size of up to 5,000 are 100.00% of generated, 99.00% of real",
    "but requests with a size of up to 1,000 are 0.00% of generated, 99.00% of real",
    "sizes above 5,000 are never generated",
  ]
}

test "it has no example if they're too rare to show" {
  real = with_sizes(hundred_a_second(1200), at => if at % 12_000 == 0 { 100_000 } else { 1000 })
  report = compare(real, with_sizes(hundred_a_second(1200), _ => 5000))
  expect flaws(report) == only(["sizes"], too_easy)
  expect reasons(report, :sizes) == [
    "but requests with a size of up to 1,000 are 0.00% of generated, 99.99% of real",
    "sizes above 5,000 are never generated",
  ]
}

test "missing the real peaks has an easy example, whatever their height and the steady load" {
  (usual, load) = (each(8, 10), each(8, 10))
  real = in_seconds(seconds(2400), usual) + in_seconds(seconds(10, step: 240), each(4, 400))
  finding = compare(real, in_seconds(seconds(2400), load)).finding(:bursts)
  evidence = evidence_of(finding)
  expect finding.verdict == too_easy and evidence.omission is not none
  expect evidence.example is some(example) and example.generated > example.real
  expect evidence.opposite.map(but => but.generated < but.real)
    == if load > usual { true } else { none }
}
