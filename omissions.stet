// Finds what real traffic does regularly and generated traffic never does. A load test that skips
// the 1% of requests that are payments has a negligible gap, and is still too easy.

import ./distribution { with_slack }
import ./mix { tally }
import ./slices { measure_real_slices }
import ./verdict { Observations, Options }

// How often something should have come up, before its absence counts. Each of the kinds is another
// chance of a false alarm, and each further use halves that chance, so for independent requests
// the risk stays under 1%.
fn min_expected(kinds: Int) -> Int { max(10, 7 + (kinds - 1).bit_width()) }

expect [1, 8, 9, 16, 17, 10_000].map(min_expected) == [10, 10, 11, 11, 12, 21]

// Returns the commonest of the regular items that were never generated.
pub fn omitted_item<T: Key + Copy + Owned>(real: [T], generated: [T], options: Options) -> T? {
  claim if result is some(item) { real.has(item) and not generated.has(item) }

  observations = Observations { real: real.size, generated: generated.size }
  made = Set.of(generated)
  counts = tally(real)
  missing = counts.filter((item, _) => not made.has(item))
  if missing.is_empty() { return none }

  slices = measure_real_slices(real, observations, options, slice => Set.of(slice).keys())
  slices_with = tally(slices.flat_map(items => items))
  missing.keys()
    .filter(
      item => is_regular(missing[item], slices_with[item], slices.size, observations, counts.size)
    )
    .max_by(item => missing[item])
}

// Returns the largest generated value, if real ones are regularly well above it.
pub fn exceeded_peak(real: [Int], generated: [Int], options: Options) -> Int? {
  claim if identical(real, generated) { result is none }

  observations = Observations { real: real.size, generated: generated.size }
  peak = try generated.max()
  limit = with_slack(peak)
  slices =
    measure_real_slices(real, observations, options, slice => slice.any(value => value > limit))
  count = real.count(value => value > limit)
  if is_regular(count, slices.count(has_one => has_one), slices.size, observations, kinds: 1) {
    peak
  } else {
    none
  }
}

// It has to be in most slices, so that a load test needn't repeat a single incident.
fn is_regular(
  count: Int,
  slices_with: Int,
  slices: Int,
  observations: Observations,
  kinds: Int,
) -> Bool {
  compared = min(observations.real, observations.generated)
  i128(count) * compared >= i128(observations.real) * min_expected(kinds)
    and slices_with * 2 > slices
}
