// Measures the gap in each trait, and the real recording's variation in it.

import ./mix { Mix }
import ./recording { Recording }
import ./report { Report }
import ./sessions { pairs }
import ./slices { measure_slices, slice_size, variation_among }
import ./verdict {
  Evidence, Example, Finding, Observations, Options, Trait, allowed_gap, is_enough, verdict_of,
}

pub fn compare_recordings(real: Recording, generated: Recording, options: Options) -> Report {
  // Pairs are found before any slicing, so that none is lost at the edge of a slice.
  real_pairs = pairs(real.sessions, real.operations)
  generated_pairs = pairs(generated.sessions, generated.operations)
  Report.ranking([
    compare_mixes(
      :operation_mix,
      real.operations,
      generated.operations,
      options,
      name => "requests that are {name}",
    ),
    compare_mixes(
      :session_order,
      real_pairs,
      generated_pairs,
      options,
      pair => "steps from {pair.first} to {pair.next}",
    ),
  ])
}

fn compare_mixes<T: Key + Copy + Owned>(
  kind: Trait,
  real: [T],
  generated: [T],
  options: Options,
  describe: fn(T) -> Text,
) -> Finding {
  observations = Observations { real: real.size, generated: generated.size }
  if not is_enough(observations, options) { return too_few(kind, observations) }

  real_mix = Mix.of(real)
  generated_mix = Mix.of(generated)
  gap = generated_mix.gap(real_mix)
  size = slice_size(observations, options)
  variation = variation_among(measure_slices(real, size, slice => Mix.of(slice).gap(real_mix)))
  example = if gap == 0 {
    none
  } else {
    real_mix.most_different(generated_mix).map(item => Example {
      what: describe(item),
      real: real_mix.share(item),
      generated: generated_mix.share(item),
    })
  }

  evidence = Evidence { gap, variation, allowed: allowed_gap(variation, options), example }
  Finding { kind, verdict: verdict_of(evidence, :different, options), observations, evidence }
}

fn too_few(kind: Trait, observations: Observations) -> Finding {
  Finding { kind, verdict: :unknown(:too_few_observations), observations, evidence: none }
}
