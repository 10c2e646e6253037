// Judges the traits whose observations are numbers: popularity, repetition, bursts and sizes.

import ./bursts { crowding }
import ./distribution { Distribution, largest }
import ./judging { judge, weigh }
import ./key_use { popularity, repetition }
import ./leaning { lean_of }
import ./mix { tally }
import ./omissions { exceeded_peak }
import ./slices { measure_real_slices }
import ./stretches { popularity_over, repetition_over }
import ./verdict {
  Example, Finding, Observations, Options, Trait, is_match, is_sound, leans_as_shown,
}

// On each scale, low numbers are easy on a server.
pub table Scale | kind: Trait | is_of_keys: Bool {
  popularity    | :popularity | true
  repetition    | :repetition | true
  bursts        | :bursts     | false
  sizes         | :sizes      | false
}

fn Scale.measure(self, items: [Int]) -> Distribution {
  match self {
    :popularity => popularity(items)
    :repetition => repetition(items)
    :bursts => crowding(items)
    :sizes => Distribution.of(tally(items))
  }
}

// A longer recording has more keys and more repeats, so for those traits both sides are measured
// over the longest length that they share.
fn Scale.measure_beside(self, items: [Int], other_size: Int) -> Distribution {
  match self {
    :popularity if items.size > other_size => popularity_over(items, other_size)
    :repetition if items.size > other_size => repetition_over(items, other_size)
    else => @measure(items)
  }
}

// Names the requests that are at or under this value.
fn Scale.describe(self, value: Int, options: Options) -> Text {
  match self {
    :popularity => "requests for the top {value.with_noun("key", "keys")}"
    :repetition => "hits in an LRU cache of {(value + 1).with_noun("key", "keys")}"
    :bursts => "requests at a load of up to {value.with_commas()} per {options.burst_interval}"
    :sizes => "requests with a size of up to {value.with_commas()}"
  }
}

fn Scale.example(
  self,
  value: Int,
  real: Distribution,
  generated: Distribution,
  options: Options,
) -> Example {
  Example {
    what: @describe(value, options),
    real: real.share_at_most(value),
    generated: generated.share_at_most(value),
  }
}

fn Scale.omission(self, real: [Int], generated: [Int], options: Options) -> Text? {
  match self {
    // These are measured from key numbers, which have no peak.
    :popularity | :repetition => none
    :bursts => exceeded_peak(real, generated, options)
      .map(peak => "loads above {peak.with_commas()} per {options.burst_interval}")
    :sizes =>
      exceeded_peak(real, generated, options).map(peak => "sizes above {peak.with_commas()}")
  }
}

pub fn compare_scales(scale: Scale, real: [Int], generated: [Int], options: Options) -> Finding {
  claim is_sound(result, options) and result.kind == scale.kind and result.operation is none
  claim result.observations == Observations { real: real.size, generated: generated.size }
  claim if identical(real, generated) { is_match(result) }
  claim leans_as_shown(result)

  observations = Observations { real: real.size, generated: generated.size }
  judge(scale.kind, observations, options, () => {
    slices = measure_real_slices(real, observations, options, slice => scale.measure(slice))
    average = Distribution.pool(slices)
    slice_gaps = slices.map(slice => slice.shift_from(average).gap())

    real_values = scale.measure_beside(real, generated.size)
    generated_values = scale.measure_beside(generated, real.size)
    shift = generated_values.shift_from(real_values)
    var evidence = weigh(shift.gap(), slice_gaps, options)
    evidence.omission = scale.omission(real, generated, options)

    (easy, hard) = (largest(shift.lower), largest(shift.higher))
    lean = lean_of(if scale.is_of_keys { :in_keys(shift) } else { :in_amounts(shift) }, evidence)
    (along, against) = if lean is :too_easy { (easy, hard) } else { (hard, easy) }
    if along.share > 0 {
      evidence.example = scale.example(along.value, real_values, generated_values, options)
    }

    if against.share > evidence.allowed {
      evidence.opposite = scale.example(against.value, real_values, generated_values, options)
    }

    (evidence, lean)
  })
}
