// The steps from a trait's observations to its verdict, which every kind of finding takes.

import ./percent { Percent }
import ./slices { variation_among }
import ./verdict {
  Evidence, Finding, Lean, Observations, Options, Trait, allowed_gap, is_enough, verdict_of,
}

// Only measures the trait if there are enough observations, since fewer can't be sliced.
pub fn judge(
  kind: Trait,
  observations: Observations,
  options: Options,
  measure: fn() -> (Evidence, Lean),
) -> Finding {
  if not is_enough(observations, options) {
    return Finding { kind, verdict: :unknown(:too_few_observations), observations, evidence: none }
  }

  (evidence, lean) = measure()
  Finding { kind, verdict: verdict_of(evidence, lean, options), observations, evidence }
}

// Sets a gap beside what the real slices' own gaps allow. The caller adds what explains it.
pub fn weigh(gap: Percent, slice_gaps: [Percent], options: Options) -> Evidence {
  variation = variation_among(slice_gaps)
  Evidence { gap, variation, allowed: allowed_gap(variation, options), example: none }
}
