// Tries load tests that run too slowly or too fast, or that sit idle.

import realism { compare }
import ./paced { in_seconds, seconds, steady }

test "a test that runs one second in each minute is too easy" {
  report = compare(steady(), in_seconds(seconds(30, step: 60), 10))
  expect not report.passes()
  expect report.findings[0].verdict == :unrealistic(:too_easy)
}
