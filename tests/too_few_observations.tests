// Tests that a trait with too few observations is unknown, and fails its report.

import realism { Observations, compare }
import ./helpers/reading { too_few }
import ./helpers/traffic { in_seconds, scripted, seconds, steady }

test "two empty recordings leave every trait unknown" {
  report = compare([], [])
  expect report.findings.all(finding => finding.verdict == too_few)
  expect not report.passes()
}

test "sessions of one request leave the order unknown" {
  report = compare(scripted(["view", "view"], 800), scripted(["view"], 800))
  finding = report.finding(:session_order)
  expect finding.verdict == too_few and not report.passes()
  expect finding.observations == Observations { real: 400, generated: 0 }
}

test "many events in a few seconds leave the bursts unknown" {
  report = compare(scripted(["view", "pay"], 3000), scripted(["view", "pay"], 290))
  finding = report.finding(:bursts)
  expect finding.verdict == too_few and not report.passes()
  expect finding.observations == Observations { real: 300, generated: 29 }
}

test "one busy second fewer leaves the rate and the bursts unknown" {
  report = compare(steady(), in_seconds(seconds(29, step: 60), 10))
  finding = report.finding(each(:rate, :bursts))
  expect finding.verdict == too_few
  expect finding.observations == Observations { real: 240, generated: 29 }
}
