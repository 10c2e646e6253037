// Finds what real traffic does regularly and generated traffic never does. A load test that skips
// the 1% of requests that are payments has a negligible gap, and is still too easy.

import ./distribution { with_slack }
import ./mix { tally }
import ./slices { measure_slices, slice_size }
import ./verdict { Observations, Options }

// Something that should have come up this often is missing by chance about once in 22,000 times.
const min_expected = 10

// Returns the commonest of the regular items that were never generated.
pub fn omitted_item<T: Key + Copy + Owned>(real: [T], generated: [T], options: Options) -> T? {
  claim if result is some(item) { real.has(item) and not generated.has(item) }

  observations = Observations { real: real.size, generated: generated.size }
  made = Set.of(generated)
  missing = tally(real).filter((item, _) => not made.has(item))
  if missing.is_empty() { return none }

  slices = measure_slices(real, slice_size(observations, options), slice => Set.of(slice).keys())
  slices_with = tally(slices.flat_map(items => items))
  missing.keys()
    .filter(item => is_regular(missing[item], slices_with[item], slices.size, observations))
    .max_by(item => missing[item])
}

// Returns the largest generated value, if real ones are regularly well above it.
pub fn exceeded_peak(real: [Int], generated: [Int], options: Options) -> Int? {
  claim if identical(real, generated) { result is none }

  observations = Observations { real: real.size, generated: generated.size }
  peak = try generated.max()
  limit = with_slack(peak)
  slices = measure_slices(
    real,
    slice_size(observations, options),
    slice => slice.any(value => value > limit),
  )
  count = real.count(value => value > limit)
  if is_regular(count, slices.count(has_one => has_one), slices.size, observations) {
    peak
  } else {
    none
  }
}

// It has to be in most slices, so that a load test needn't repeat a single incident.
fn is_regular(count: Int, slices_with: Int, slices: Int, observations: Observations) -> Bool {
  compared = min(observations.real, observations.generated)
  i128(count) * compared >= i128(observations.real) * min_expected and slices_with * 2 > slices
}
