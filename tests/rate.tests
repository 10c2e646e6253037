// Tries load tests that run too slowly or too fast, or that sit idle.

import realism { compare }
import ./paced { in_seconds, seconds, steady }

test "a test that runs one second in each minute is too easy" {
  report = compare(steady(), in_seconds(seconds(30, step: 60), 10))
  expect not report.passes()
  expect report.findings[0].verdict == :unrealistic(:too_easy)
}

// Idle seconds, which come after this many busy ones.
type Busy = Int where 1 <= it < 70
type Idle = Int where 0 <= it <= 1_000_000_000
data Pause { after: Busy, seconds: Idle }

test "seventy busy seconds in a hundred or more are too easy, wherever the pauses are" (
  pauses: List<Pause>,
  last_pause: Busy,
) {
  missing = max(30 - pauses.sum(pause => Int(pause.seconds)), 0)
  all = pauses + [Pause { after: last_pause, seconds: missing }]
  busy = seconds(70)
    .map(at => at + all.filter(pause => pause.after <= at).sum(pause => Int(pause.seconds)))

  report = compare(steady(), in_seconds(busy, 10))
  expect not report.passes()
  expect report.findings[0].verdict == :unrealistic(:too_easy)
}
