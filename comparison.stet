// Measures the gap in each trait, and the real recording's variation in it.

import ./bursts { BusyInterval, busy_count, busy_intervals, crowding, loads, span, time_span }
import ./distribution { Distribution, largest }
import ./judging { judge, weigh }
import ./key_use { popularity, repetition }
import ./leaning { lean_of }
import ./mix { Mix, tally }
import ./omissions { exceeded_peak, omitted_item }
import ./percent { Percent, percent }
import ./rate { Rate, Rates }
import ./ratios { Ratios }
import ./recording { Recording }
import ./report { Report, is_ranked }
import ./sessions { Pair, pair_count, pairs }
import ./share { Share, Shares }
import ./side { Operation, Side }
import ./slices { measure_real_slices, variation_among }
import ./stretches { popularity_over, repetition_over }
import ./verdict {
  Evidence, Example, Finding, Observations, Options, Trait, allowed_gap, has_rates, has_shares,
  is_enough, is_match, is_sound, leans_as_shown, shows_lost_sessions, verdict_of,
}

// Both sides have the same operations, in the same order.
pub fn compare_sides(real: Side, generated: Side, options: Options) -> Report {
  require real.operations.size == generated.operations.size
  claim every finding in result.findings { is_sound(finding, options) }
  claim is_ranked(result.findings)
  claim if real == generated {
    every finding in result.findings { is_match(finding) }
  }

  claim result.findings.size == 7 + 6 * real.operations.size
  claim every kind: Trait {
    any finding in result.findings { finding.kind == kind and finding.operation is none }
  }

  claim compare_recordings(real.whole, generated.whole, options) returns _
  claim every finding in compare_recordings(real.whole, generated.whole, options) {
    result.findings.has(finding)
  }

  claim every finding in result.findings {
    if finding.operation is none {
      compare_recordings(real.whole, generated.whole, options).has(finding)
    }
  }

  claim every operation in real.operations {
    every kind: Trait {
      kind == :rate or any finding in result.findings {
        finding.kind == kind and finding.operation == operation.name
      }
    }
  }

  claim every finding in result.findings {
    finding.operation is none
      or any at in 0..real.operations.size { is_about(finding, real, generated, at, options) }
  }

  var findings = compare_recordings(real.whole, generated.whole, options)
  findings.append(compare_shares(real, generated, options))
  spec first = findings
  for at, operation in real.operations {
    invariant findings.size == first.size + 5 * at
    invariant every done in 0..at {
      every kind: Trait {
        kind is :rate | :operation_mix or any finding in findings {
          finding.kind == kind and finding.operation == real.operations[done].name
        }
      }
    }

    invariant every finding in findings {
      finding.operation is none
        or any each in 0..real.operations.size { is_about(finding, real, generated, each, options) }
    }

    findings.append(compare_operations(operation, generated.operations[at], options))
  }

  Report.ranking(findings)
}

// Whether a finding names the operation at this position, and comes from its observations.
pub spec fn is_about(
  finding: Finding,
  real: Side,
  generated: Side,
  at: Int,
  options: Options,
) -> Bool {
  0 <= at < min(real.operations.size, generated.operations.size)
    and finding.operation == real.operations[at].name
    and finding.kind != :rate
    and if finding.kind == :operation_mix {
      finding.observations.real == real.whole.times.size
        and finding.observations.generated == generated.whole.times.size
        and has_shares(
          finding,
          real.operations[at].requests.times.size,
          generated.operations[at].requests.times.size,
        )
    } else {
      is_measured_from(
        finding,
        real.operations[at].requests,
        generated.operations[at].requests,
        options,
      )
        and finding.observations.real == observed_alone(finding.kind, real.operations[at], options)
        and finding.observations.generated
          == observed_alone(finding.kind, generated.operations[at], options)
    }
}

// Judges the whole traffic.
pub fn compare_recordings(
  real: Recording,
  generated: Recording,
  options: Options,
) -> List<Finding> {
  claim every finding in result { is_sound(finding, options) and finding.operation is none }
  claim if real == generated {
    every finding in result { is_match(finding) }
  }

  claim every finding in result { is_measured_from(finding, real, generated, options) }
  claim result.size == 7
  claim every kind: Trait {
    any finding in result { finding.kind == kind }
  }

  claim every finding in result {
    finding.observations.real == observed(finding.kind, real, options)
      and finding.observations.generated == observed(finding.kind, generated, options)
  }

  claim every finding in result {
    if finding.kind == :rate {
      has_rates(
        finding,
        real.times.size,
        time_span(real.times, options.burst_interval),
        generated.times.size,
        time_span(generated.times, options.burst_interval),
      )
    }
  }

  claim every finding in result {
    if finding.kind == :session_order {
      shows_lost_sessions(finding, real.times.size, generated.times.size)
    }
  }

  real_busy = busy_intervals(real.times, options.burst_interval)
  generated_busy = busy_intervals(generated.times, options.burst_interval)
  [
    compare_mixes(
      :operation_mix,
      real.operations,
      generated.operations,
      options,
      name => "requests that are {name}",
    ),
    compare_sessions(real, generated, options),
    compare_scales(:popularity, real.keys, generated.keys, options),
    compare_scales(:repetition, real.keys, generated.keys, options),
    compare_scales(:bursts, loads(real_busy), loads(generated_busy), options),
    compare_scales(:sizes, real.sizes, generated.sizes, options),
    compare_rates(real_busy, generated_busy, options),
  ]
}

// Judges all that an operation has, but for its share.
fn compare_operations(real: Operation, generated: Operation, options: Options) -> List<Finding> {
  claim every finding in result {
    is_sound(finding, options) and finding.operation == real.name
  }

  claim if real == generated {
    every finding in result { is_match(finding) }
  }

  claim every finding in result {
    is_measured_from(finding, real.requests, generated.requests, options)
  }

  claim result.size == 5
  claim every kind: Trait {
    (any finding in result { finding.kind == kind }) == (kind is not :operation_mix | :rate)
  }

  claim every finding in result {
    finding.observations.real == observed_alone(finding.kind, real, options)
      and finding.observations.generated == observed_alone(finding.kind, generated, options)
  }

  real_busy = busy_intervals(real.requests.times, options.burst_interval)
  generated_busy = busy_intervals(generated.requests.times, options.burst_interval)
  [
    compare_mixes(:session_order, real.pairs, generated.pairs, options, describe_pair),
    compare_scales(:popularity, real.requests.keys, generated.requests.keys, options),
    compare_scales(:repetition, real.requests.keys, generated.requests.keys, options),
    compare_scales(:bursts, loads(real_busy), loads(generated_busy), options),
    compare_scales(:sizes, real.requests.sizes, generated.requests.sizes, options),
  ].map(finding => Finding { ..finding, operation: real.name })
}

pub spec fn observed_alone(kind: Trait, operation: Operation, options: Options) -> Int {
  if kind == :session_order {
    operation.pairs.size
  } else {
    observed(kind, operation.requests, options)
  }
}

// If a finding is of popularity, repetition, bursts or sizes, these recordings alone decide it.
pub spec fn is_measured_from(
  finding: Finding,
  real: Recording,
  generated: Recording,
  options: Options,
) -> Bool {
  interval = options.burst_interval
  match finding.kind {
    :popularity => is_found_by(finding, :popularity, real.keys, generated.keys, options)
    :repetition => is_found_by(finding, :repetition, real.keys, generated.keys, options)
    :sizes => is_found_by(finding, :sizes, real.sizes, generated.sizes, options)
    :bursts => busy_intervals(real.times, interval) returns _
      and busy_intervals(generated.times, interval) returns _
      and is_found_by(
        finding,
        :bursts,
        loads(busy_intervals(real.times, interval)),
        loads(busy_intervals(generated.times, interval)),
        options,
      )
    :operation_mix | :session_order | :rate => true
  }
}

spec fn is_found_by(
  finding: Finding,
  scale: Scale,
  real: [Int],
  generated: [Int],
  options: Options,
) -> Bool {
  compare_scales(scale, real, generated, options) returns _
    and compare_scales(scale, real, generated, options)
      == Finding { ..finding, operation: none, is_accepted: false }
}

pub spec fn observed(kind: Trait, recording: Recording, options: Options) -> Int {
  events = recording.times.size
  match kind {
    :session_order => pair_count(recording.sessions, events)
    :bursts | :rate => busy_count(recording.times, options.burst_interval, events)
    :operation_mix | :popularity | :repetition | :sizes => events
  }
}

fn compare_mixes<T: Key + Copy + Owned>(
  kind: Trait,
  real: [T],
  generated: [T],
  options: Options,
  describe: fn(T) -> Text,
) -> Finding {
  claim is_sound(result, options) and result.kind == kind and result.operation is none
  claim result.observations == Observations { real: real.size, generated: generated.size }
  claim if identical(real, generated) { is_match(result) }

  observations = Observations { real: real.size, generated: generated.size }
  judge(kind, observations, options, () => {
    evidence = weigh_mixes(real, generated, options, describe)
    (evidence, lean_of(:in_mix, evidence))
  })
}

fn weigh_mixes<T: Key + Copy + Owned>(
  real: [T],
  generated: [T],
  options: Options,
  describe: fn(T) -> Text,
) -> Evidence {
  observations = Observations { real: real.size, generated: generated.size }
  real_mix = Mix.of(real)
  generated_mix = Mix.of(generated)
  slice_gaps =
    measure_real_slices(real, observations, options, slice => Mix.of(slice).gap(real_mix))
  var evidence = weigh(generated_mix.gap(real_mix), slice_gaps, options)
  if evidence.gap > 0 {
    evidence.example = real_mix.most_different(generated_mix).map(item => Example {
      what: describe(item),
      real: real_mix.share(item),
      generated: generated_mix.share(item),
    })
  }

  evidence.omission = omitted_item(real, generated, options).map(item => describe(item))
  evidence
}

// The pairs that are left can be the right ones though most sessions are lost, so this compares how
// many there are too. A short test cuts sessions as well, so only a loss of half or more counts.
fn compare_sessions(real: Recording, generated: Recording, options: Options) -> Finding {
  claim is_sound(result, options) and result.kind == :session_order and result.operation is none
  claim result.observations.real == observed(:session_order, real, options)
  claim result.observations.generated == observed(:session_order, generated, options)
  claim if real == generated { is_match(result) }
  claim shows_lost_sessions(result, real.times.size, generated.times.size)

  // Pairs are found before any slicing, so that none is lost at the edge of a slice.
  real_pairs = pairs(real.sessions, real.operations)
  generated_pairs = pairs(generated.sessions, generated.operations)
  observations = Observations { real: real_pairs.size, generated: generated_pairs.size }
  judge(:session_order, observations, options, () => {
    of_mix = weigh_mixes(real_pairs, generated_pairs, options, describe_pair)
    both = Ratios.of(generated_pairs.size, generated.times.size, real_pairs.size, real.times.size)
    if not both.is_first_half_or_less() { return (of_mix, lean_of(:in_mix, of_mix)) }

    loss = both.shortfall()
    evidence = Evidence {
      ..of_mix,
      gap: max(of_mix.gap, loss),
      example: if of_mix.gap > of_mix.allowed { of_mix.example } else { none },
      lost_sessions: Example {
        what: "requests that continue a session",
        real: percent(real_pairs.size, real.times.size),
        generated: percent(generated_pairs.size, generated.times.size),
      },
    }

    (evidence, lean_of(:in_sessions(loss), evidence))
  })
}

fn describe_pair(pair: Pair) -> Text { "steps from {pair.first} to {pair.next}" }

// The traits whose observations are numbers. On each scale, low numbers are easy on a server.
table Scale  | kind: Trait | is_of_keys: Bool {
  popularity | :popularity | true
  repetition | :repetition | true
  bursts     | :bursts     | false
  sizes      | :sizes      | false
}

fn Scale.measure(self, items: [Int]) -> Distribution {
  match self {
    :popularity => popularity(items)
    :repetition => repetition(items)
    :bursts => crowding(items)
    :sizes => Distribution.of(tally(items))
  }
}

// A longer recording has more keys and more repeats, so for those traits both sides are measured
// over the longest length that they share.
fn Scale.measure_beside(self, items: [Int], other_size: Int) -> Distribution {
  match self {
    :popularity if items.size > other_size => popularity_over(items, other_size)
    :repetition if items.size > other_size => repetition_over(items, other_size)
    else => @measure(items)
  }
}

// Names the requests that are at or under this value.
fn Scale.describe(self, value: Int, options: Options) -> Text {
  match self {
    :popularity => "requests for the top {value.with_noun("key", "keys")}"
    :repetition => "hits in an LRU cache of {(value + 1).with_noun("key", "keys")}"
    :bursts => "requests at a load of up to {value.with_commas()} per {options.burst_interval}"
    :sizes => "requests with a size of up to {value.with_commas()}"
  }
}

fn Scale.example(
  self,
  value: Int,
  real: Distribution,
  generated: Distribution,
  options: Options,
) -> Example {
  Example {
    what: @describe(value, options),
    real: real.share_at_most(value),
    generated: generated.share_at_most(value),
  }
}

fn Scale.omission(self, real: [Int], generated: [Int], options: Options) -> Text? {
  match self {
    // These are measured from key numbers, which have no peak.
    :popularity | :repetition => none
    :bursts => exceeded_peak(real, generated, options)
      .map(peak => "loads above {peak.with_commas()} per {options.burst_interval}")
    :sizes =>
      exceeded_peak(real, generated, options).map(peak => "sizes above {peak.with_commas()}")
  }
}

fn compare_scales(scale: Scale, real: [Int], generated: [Int], options: Options) -> Finding {
  claim is_sound(result, options) and result.kind == scale.kind and result.operation is none
  claim result.observations == Observations { real: real.size, generated: generated.size }
  claim if identical(real, generated) { is_match(result) }
  claim leans_as_shown(result)

  observations = Observations { real: real.size, generated: generated.size }
  judge(scale.kind, observations, options, () => {
    slices = measure_real_slices(real, observations, options, slice => scale.measure(slice))
    average = Distribution.pool(slices)
    slice_gaps = slices.map(slice => slice.shift_from(average).gap())

    real_values = scale.measure_beside(real, generated.size)
    generated_values = scale.measure_beside(generated, real.size)
    shift = generated_values.shift_from(real_values)
    var evidence = weigh(shift.gap(), slice_gaps, options)
    evidence.omission = scale.omission(real, generated, options)

    (easy, hard) = (largest(shift.lower), largest(shift.higher))
    lean = lean_of(if scale.is_of_keys { :in_keys(shift) } else { :in_amounts(shift) }, evidence)
    (along, against) = if lean is :too_easy { (easy, hard) } else { (hard, easy) }
    if along.share > 0 {
      evidence.example = scale.example(along.value, real_values, generated_values, options)
    }

    if against.share > evidence.allowed {
      evidence.opposite = scale.example(against.value, real_values, generated_values, options)
    }

    (evidence, lean)
  })
}

fn compare_rates(real: [BusyInterval], generated: [BusyInterval], options: Options) -> Finding {
  claim is_sound(result, options) and result.kind == :rate and result.operation is none
  claim result.observations == Observations { real: real.size, generated: generated.size }
  claim if identical(real, generated) { is_match(result) }
  claim has_rates(
    result,
    real.sum(each => each.load),
    span(real),
    generated.sum(each => each.load),
    span(generated),
  )

  observations = Observations { real: real.size, generated: generated.size }
  judge(:rate, observations, options, () => {
    rates = Rates {
      real: Rate.of(real),
      generated: Rate.of(generated),
      interval: options.burst_interval,
    }

    slice_gaps = measure_real_slices(real, observations, options, slice => {
      Rate.of(slice).beside(rates.real).shortfall()
    })

    both = rates.generated.beside(rates.real)
    evidence = Evidence { ..weigh(both.gap(), slice_gaps, options), rates }
    (evidence, lean_of(:in_ratio(both), evidence))
  })
}

// Judges every named operation's share at once, so that the recording is only sliced once.
fn compare_shares(real: Side, generated: Side, options: Options) -> List<Finding> {
  require real.operations.size == generated.operations.size
  claim result.size == real.operations.size
  claim every at, finding in result {
    is_sound(finding, options)
      and finding.kind == :operation_mix
      and is_about(finding, real, generated, at, options)
  }

  claim if real == generated {
    every finding in result { is_match(finding) }
  }

  if real.operations.is_empty() { return [] }

  observations = Observations { real: real.whole.times.size, generated: generated.whole.times.size }
  slices: List<Mix<Text>> = if is_enough(observations, options) {
    measure_real_slices(real.whole.operations, observations, options, slice => Mix.of(slice))
  } else {
    []
  }

  List.filled_by(real.operations.size, at => compare_share(real, generated, at, slices, options))
}

// Judges the share of the operation at this position. The slices are the operation mix's.
fn compare_share(
  real: Side,
  generated: Side,
  at: Int,
  slices: [Mix<Text>],
  options: Options,
) -> Finding {
  require 0 <= at < real.operations.size == generated.operations.size
  claim is_sound(result, options) and result.kind == :operation_mix
  claim is_about(result, real, generated, at, options)
  claim if real == generated { is_match(result) }

  name = real.operations[at].name
  observations = Observations { real: real.whole.times.size, generated: generated.whole.times.size }
  finding = judge(:operation_mix, observations, options, () => {
    shares = Shares { real: real.share(at), generated: generated.share(at) }
    slice_gaps = slices.map(slice => {
      Share { requests: slice.count(name), total: slice.total }.beside(shares.real).shortfall()
    })

    both = shares.generated.beside(shares.real)
    evidence = Evidence { ..weigh(both.gap(), slice_gaps, options), shares }
    (evidence, lean_of(:in_ratio(both), evidence))
  })

  Finding { ..finding, operation: name }
}
