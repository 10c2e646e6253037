// Puts a report together, from the findings of the whole traffic and of each named operation.

import ./bursts { BusyInterval, busy_intervals, loads, time_span }
import ./mix_findings { compare_mixes, compare_sessions, describe_operation, describe_pair }
import ./origins { is_about, is_measured_from, observed, observed_alone }
import ./ratio_findings { compare_rates, compare_shares }
import ./recording { Recording }
import ./report { Report, is_ranked }
import ./scale_findings { compare_scales }
import ./side { Operation, Side }
import ./verdict { Finding, Options, Trait, has_rates, is_match, is_sound, shows_lost_sessions }

// Both sides have the same operations, in the same order.
pub fn compare_sides(real: Side, generated: Side, options: Options) -> Report {
  require real.operations.size == generated.operations.size
  claim every finding in result.findings { is_sound(finding, options) }
  claim is_ranked(result.findings)
  claim if real == generated {
    every finding in result.findings { is_match(finding) }
  }

  claim result.findings.size == 7 + 6 * real.operations.size
  claim every kind: Trait {
    any finding in result.findings { finding.kind == kind and finding.operation is none }
  }

  claim compare_recordings(real.whole, generated.whole, options) returns _
  claim every finding in compare_recordings(real.whole, generated.whole, options) {
    result.findings.has(finding)
  }

  claim every finding in result.findings {
    if finding.operation is none {
      compare_recordings(real.whole, generated.whole, options).has(finding)
    }
  }

  claim every operation in real.operations {
    every kind: Trait {
      kind == :rate or any finding in result.findings {
        finding.kind == kind and finding.operation == operation.name
      }
    }
  }

  claim every finding in result.findings {
    finding.operation is none
      or any at in 0..real.operations.size { is_about(finding, real, generated, at, options) }
  }

  var findings = compare_recordings(real.whole, generated.whole, options)
  findings.append(compare_shares(real, generated, options))
  spec first = findings
  for at, operation in real.operations {
    invariant findings.size == first.size + 5 * at
    invariant every done in 0..at {
      every kind: Trait {
        kind is :rate | :operation_mix or any finding in findings {
          finding.kind == kind and finding.operation == real.operations[done].name
        }
      }
    }

    invariant every finding in findings {
      finding.operation is none
        or any each in 0..real.operations.size { is_about(finding, real, generated, each, options) }
    }

    findings.append(compare_operations(operation, generated.operations[at], options))
  }

  Report.ranking(findings)
}

// Judges the whole traffic. Findings that tie in rank stay in the order that they're made in.
pub fn compare_recordings(
  real: Recording,
  generated: Recording,
  options: Options,
) -> List<Finding> {
  claim every finding in result { is_sound(finding, options) and finding.operation is none }
  claim if real == generated {
    every finding in result { is_match(finding) }
  }

  claim every finding in result { is_measured_from(finding, real, generated, options) }
  claim result.size == 7
  claim every kind: Trait {
    any finding in result { finding.kind == kind }
  }

  claim every finding in result {
    finding.observations.real == observed(finding.kind, real, options)
      and finding.observations.generated == observed(finding.kind, generated, options)
  }

  claim every finding in result {
    if finding.kind == :rate {
      has_rates(
        finding,
        real.times.size,
        time_span(real.times, options.burst_interval),
        generated.times.size,
        time_span(generated.times, options.burst_interval),
      )
    }
  }

  claim every finding in result {
    if finding.kind == :session_order {
      shows_lost_sessions(finding, real.times.size, generated.times.size)
    }
  }

  real_busy = busy_intervals(real.times, options.burst_interval)
  generated_busy = busy_intervals(generated.times, options.burst_interval)
  var findings: List<Finding> = [
    compare_mixes(
      :operation_mix, real.operations, generated.operations, options, describe_operation,
    ),
    compare_sessions(real, generated, options),
  ]

  findings.append(compare_every_scale(real, generated, real_busy, generated_busy, options))
  findings.push(compare_rates(real_busy, generated_busy, options))
  findings
}

// Judges all that an operation has, but for its share.
fn compare_operations(real: Operation, generated: Operation, options: Options) -> List<Finding> {
  claim every finding in result {
    is_sound(finding, options) and finding.operation == real.name
  }

  claim if real == generated {
    every finding in result { is_match(finding) }
  }

  claim every finding in result {
    is_measured_from(finding, real.requests, generated.requests, options)
  }

  claim result.size == 5
  claim every kind: Trait {
    (any finding in result { finding.kind == kind }) == (kind is not :operation_mix | :rate)
  }

  claim every finding in result {
    finding.observations.real == observed_alone(finding.kind, real, options)
      and finding.observations.generated == observed_alone(finding.kind, generated, options)
  }

  real_busy = busy_intervals(real.requests.times, options.burst_interval)
  generated_busy = busy_intervals(generated.requests.times, options.burst_interval)
  order = compare_mixes(:session_order, real.pairs, generated.pairs, options, describe_pair)
  scales =
    compare_every_scale(real.requests, generated.requests, real_busy, generated_busy, options)
  ([order] + scales).map(finding => Finding { ..finding, operation: real.name })
}

// Takes each side's busy intervals too, so that the rate needn't find them again.
fn compare_every_scale(
  real: Recording,
  generated: Recording,
  real_busy: [BusyInterval],
  generated_busy: [BusyInterval],
  options: Options,
) -> List<Finding> {
  [
    compare_scales(:popularity, real.keys, generated.keys, options),
    compare_scales(:repetition, real.keys, generated.keys, options),
    compare_scales(:bursts, loads(real_busy), loads(generated_busy), options),
    compare_scales(:sizes, real.sizes, generated.sizes, options),
  ]
}
