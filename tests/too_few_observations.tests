// Tests that a trait with too few observations is unknown, and fails its report.

import realism { Observations, Options, compare }
import ./helpers/reading { flaws, only, reasons, too_few }
import ./helpers/traffic {
  hundred_a_second, in_seconds, scripted, seconds, steady, with_operations,
}

test "two empty recordings leave every trait unknown" {
  report = compare([], [])
  expect report.findings.all(finding => finding.verdict == too_few)
  expect not report.passes()
}

test "sessions of one request leave the order unknown" {
  report = compare(scripted(["view", "view"], 800), scripted(["view"], 800))
  finding = report.finding(:session_order)
  expect finding.verdict == too_few and not report.passes()
  expect finding.observations == Observations { real: 400, generated: 0 }
}

test "many events in a few seconds leave the bursts unknown" {
  report = compare(scripted(["view", "pay"], 3000), scripted(["view", "pay"], 290))
  finding = report.finding(:bursts)
  expect finding.verdict == too_few and not report.passes()
  expect finding.observations == Observations { real: 300, generated: 29 }
}

test "one busy second fewer leaves the rate and the bursts unknown" {
  report = compare(steady(), in_seconds(seconds(29, step: 60), 10))
  finding = report.finding(each(:rate, :bursts))
  expect finding.verdict == too_few
  expect finding.observations == Observations { real: 240, generated: 29 }
}

test "29 requests leave every finding unknown, and 30 only those that count pairs or seconds" {
  real = with_operations(hundred_a_second(240), _ => "a")
  report = compare(real, real[..29], Options { operations: ["a"] })
  expect report.findings.map(each => each.verdict) == List.filled(13, too_few)
  expect reasons(report, "share of a") == ["too few observations (24000 real, 29 generated)"]

  expect flaws(compare(real, real[..30], Options { operations: ["a"] }))
    == only(["session order", "bursts", "rate", "session order of a", "bursts of a"], too_few)
}
