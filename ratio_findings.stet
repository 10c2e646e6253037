// Judges the traits that are one ratio on each side: the rate, and a named operation's share.

import ./bursts { BusyInterval, span }
import ./judging { judge, weigh }
import ./leaning { lean_of }
import ./mix { Mix }
import ./origins { is_about }
import ./rate { Rate, Rates }
import ./share { Share, Shares }
import ./side { Side }
import ./slices { measure_real_slices }
import ./verdict {
  Evidence, Finding, Observations, Options, has_rates, is_enough, is_match, is_sound,
}

pub fn compare_rates(real: [BusyInterval], generated: [BusyInterval], options: Options) -> Finding {
  claim is_sound(result, options) and result.kind == :rate and result.operation is none
  claim result.observations == Observations { real: real.size, generated: generated.size }
  claim if identical(real, generated) { is_match(result) }
  claim has_rates(
    result,
    real.sum(each => each.load),
    span(real),
    generated.sum(each => each.load),
    span(generated),
  )

  observations = Observations { real: real.size, generated: generated.size }
  judge(:rate, observations, options, () => {
    rates = Rates {
      real: Rate.of(real),
      generated: Rate.of(generated),
      interval: options.burst_interval,
    }

    slice_gaps = measure_real_slices(real, observations, options, slice => {
      Rate.of(slice).beside(rates.real).shortfall()
    })

    both = rates.generated.beside(rates.real)
    evidence = Evidence { ..weigh(both.gap(), slice_gaps, options), rates }
    (evidence, lean_of(:in_ratio(both), evidence))
  })
}

// Judges every named operation's share at once, so that the recording is only sliced once.
pub fn compare_shares(real: Side, generated: Side, options: Options) -> List<Finding> {
  require real.operations.size == generated.operations.size
  claim result.size == real.operations.size
  claim every at, finding in result {
    is_sound(finding, options)
      and finding.kind == :operation_mix
      and is_about(finding, real, generated, at, options)
  }

  claim if real == generated {
    every finding in result { is_match(finding) }
  }

  if real.operations.is_empty() { return [] }

  observations = Observations { real: real.whole.times.size, generated: generated.whole.times.size }

  slices: List<Mix<Text>> = if is_enough(observations, options) {
    measure_real_slices(real.whole.operations, observations, options, slice => Mix.of(slice))
  } else {
    []
  }

  List.filled_by(real.operations.size, at => compare_share(real, generated, at, slices, options))
}

// Judges the share of the operation at this position. The slices are the operation mix's.
fn compare_share(
  real: Side,
  generated: Side,
  at: Int,
  slices: [Mix<Text>],
  options: Options,
) -> Finding {
  require 0 <= at < real.operations.size == generated.operations.size
  claim is_sound(result, options) and result.kind == :operation_mix
  claim is_about(result, real, generated, at, options)
  claim if real.operations[at].requests.times.size == generated.operations[at].requests.times.size
      and real.whole.times.size == generated.whole.times.size {
    is_match(result)
  }

  name = real.operations[at].name
  observations = Observations { real: real.whole.times.size, generated: generated.whole.times.size }

  finding = judge(:operation_mix, observations, options, () => {
    shares = Shares { real: real.share(at), generated: generated.share(at) }
    slice_gaps = slices.map(slice => {
      Share { requests: slice.count(name), total: slice.total }.beside(shares.real).shortfall()
    })

    both = shares.generated.beside(shares.real)
    evidence = Evidence { ..weigh(both.gap(), slice_gaps, options), shares }
    (evidence, lean_of(:in_ratio(both), evidence))
  })

  Finding { ..finding, operation: name }
}
