// Says which observations each finding comes from. Only claims use this.

import ./bursts { busy_count, busy_intervals, loads }
import ./recording { Recording }
import ./scale_findings { Scale, compare_scales }
import ./sessions { pair_count }
import ./side { Operation, Side }
import ./verdict { Finding, Options, Trait, has_shares }

// Whether a finding names the operation at this position, and comes from its observations.
pub spec fn is_about(
  finding: Finding,
  real: Side,
  generated: Side,
  at: Int,
  options: Options,
) -> Bool {
  0 <= at < min(real.operations.size, generated.operations.size)
    and finding.operation == real.operations[at].name
    and finding.kind != :rate
    and if finding.kind == :operation_mix {
      finding.observations.real == real.whole.times.size
        and finding.observations.generated == generated.whole.times.size
        and has_shares(
          finding,
          real.operations[at].requests.times.size,
          generated.operations[at].requests.times.size,
        )
    } else {
      is_measured_from(
        finding,
        real.operations[at].requests,
        generated.operations[at].requests,
        options,
      )
        and finding.observations.real == observed_alone(finding.kind, real.operations[at], options)
        and finding.observations.generated
          == observed_alone(finding.kind, generated.operations[at], options)
    }
}

pub spec fn observed_alone(kind: Trait, operation: Operation, options: Options) -> Int {
  if kind == :session_order {
    operation.pairs.size
  } else {
    observed(kind, operation.requests, options)
  }
}

// If a finding is of popularity, repetition, bursts or sizes, these recordings alone decide it.
pub spec fn is_measured_from(
  finding: Finding,
  real: Recording,
  generated: Recording,
  options: Options,
) -> Bool {
  interval = options.burst_interval
  match finding.kind {
    :popularity => is_found_by(finding, :popularity, real.keys, generated.keys, options)
    :repetition => is_found_by(finding, :repetition, real.keys, generated.keys, options)
    :sizes => is_found_by(finding, :sizes, real.sizes, generated.sizes, options)
    :bursts => busy_intervals(real.times, interval) returns _
      and busy_intervals(generated.times, interval) returns _
      and is_found_by(
        finding,
        :bursts,
        loads(busy_intervals(real.times, interval)),
        loads(busy_intervals(generated.times, interval)),
        options,
      )
    :operation_mix | :session_order | :rate => true
  }
}

spec fn is_found_by(
  finding: Finding,
  scale: Scale,
  real: [Int],
  generated: [Int],
  options: Options,
) -> Bool {
  compare_scales(scale, real, generated, options) returns _
    and compare_scales(scale, real, generated, options)
      == Finding { ..finding, operation: none, is_accepted: false }
}

pub spec fn observed(kind: Trait, recording: Recording, options: Options) -> Int {
  events = recording.times.size
  match kind {
    :session_order => pair_count(recording.sessions, events)
    :bursts | :rate => busy_count(recording.times, options.burst_interval, events)
    :operation_mix | :popularity | :repetition | :sizes => events
  }
}
