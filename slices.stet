// Cuts observations into slices, to see how much real traffic differs from itself.

import ./percent { Percent }
import ./verdict { Observations, Options, is_enough }

// Measures each slice of the real observations.
pub fn measure_real_slices<T, R: Owned>(
  real: [T],
  observations: Observations,
  options: Options,
  measure: fn([T]) -> R,
) -> List<R> {
  require observations.real == real.size, is_enough(observations, options)
  claim result.size >= options.slices

  measure_slices(real, slice_size(observations, options), options.slices, measure)
}

// A slice is no longer than the generated traffic, so it's at least as noisy.
fn slice_size(observations: Observations, options: Options) -> Int {
  min(observations.real.ceil_div(options.slices), observations.generated)
}

// Measures the fewest evenly spaced slices of this size that cover all the items, or `at_least`
// slices if that's more. They overlap where the size doesn't divide evenly, since slices of
// different sizes can't be compared.
fn measure_slices<T, R: Owned>(
  items: [T],
  size: Int,
  at_least: Int,
  measure: fn([T]) -> R,
) -> List<R> {
  require 1 <= size <= items.size, at_least >= 2
  claim result.size >= at_least

  count = max(items.size.ceil_div(size), at_least)
  List.filled_by(count, index => {
    start = index * (items.size - size) / (count - 1)
    measure(items[start..start + size])
  })
}

// Returns the largest of the slices' gaps, after leaving out the worst one in eight. Otherwise a
// single incident in the recording would excuse any generator.
pub fn variation_among(gaps: [Percent]) -> Percent {
  require not gaps.is_empty()

  gaps.sorted()[gaps.size - 1 - gaps.size / 8]
}
