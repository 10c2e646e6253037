// Judges the traits whose observations have no order: the operation mix and session order.

import ./judging { judge, weigh }
import ./leaning { lean_of }
import ./mix { Mix }
import ./omissions { omitted_item }
import ./origins { observed }
import ./percent { percent }
import ./ratios { Ratios }
import ./recording { Recording }
import ./sessions { Pair, pairs }
import ./slices { measure_real_slices }
import ./verdict {
  Evidence, Example, Finding, Observations, Options, Trait, is_match, is_sound, shows_lost_sessions,
}

pub fn compare_mixes<T: Key + Copy + Owned>(
  kind: Trait,
  real: [T],
  generated: [T],
  options: Options,
  describe: fn(T) -> Text,
) -> Finding {
  claim is_sound(result, options) and result.kind == kind and result.operation is none
  claim result.observations == Observations { real: real.size, generated: generated.size }
  claim if identical(real, generated) { is_match(result) }

  observations = Observations { real: real.size, generated: generated.size }
  judge(kind, observations, options, () => {
    evidence = weigh_mixes(real, generated, options, describe)
    (evidence, lean_of(:in_mix, evidence))
  })
}

fn weigh_mixes<T: Key + Copy + Owned>(
  real: [T],
  generated: [T],
  options: Options,
  describe: fn(T) -> Text,
) -> Evidence {
  observations = Observations { real: real.size, generated: generated.size }
  real_mix = Mix.of(real)
  generated_mix = Mix.of(generated)
  slice_gaps =
    measure_real_slices(real, observations, options, slice => Mix.of(slice).gap(real_mix))
  var evidence = weigh(generated_mix.gap(real_mix), slice_gaps, options)
  if evidence.gap > 0 {
    evidence.example = real_mix.most_different(generated_mix).map(item => Example {
      what: describe(item),
      real: real_mix.share(item),
      generated: generated_mix.share(item),
    })
  }

  evidence.omission = omitted_item(real, generated, options).map(item => describe(item))
  evidence
}

// The pairs that are left can be the right ones though most sessions are lost, so this compares how
// many there are too. A short test cuts sessions as well, so only a loss of half or more counts.
pub fn compare_sessions(real: Recording, generated: Recording, options: Options) -> Finding {
  claim is_sound(result, options) and result.kind == :session_order and result.operation is none
  claim result.observations.real == observed(:session_order, real, options)
  claim result.observations.generated == observed(:session_order, generated, options)
  claim if real == generated { is_match(result) }
  claim shows_lost_sessions(result, real.times.size, generated.times.size)

  // Pairs are found before any slicing, so that none is lost at the edge of a slice.
  real_pairs = pairs(real.sessions, real.operations)
  generated_pairs = pairs(generated.sessions, generated.operations)
  observations = Observations { real: real_pairs.size, generated: generated_pairs.size }
  judge(:session_order, observations, options, () => {
    of_mix = weigh_mixes(real_pairs, generated_pairs, options, describe_pair)
    both = Ratios.of(generated_pairs.size, generated.times.size, real_pairs.size, real.times.size)
    if not both.is_first_half_or_less() { return (of_mix, lean_of(:in_mix, of_mix)) }

    loss = both.shortfall()
    evidence = Evidence {
      ..of_mix,
      gap: max(of_mix.gap, loss),
      example: if of_mix.gap > of_mix.allowed { of_mix.example } else { none },
      lost_sessions: Example {
        what: "requests that continue a session",
        real: percent(real_pairs.size, real.times.size),
        generated: percent(generated_pairs.size, generated.times.size),
      },
    }

    (evidence, lean_of(:in_sessions(loss), evidence))
  })
}

pub fn describe_operation(name: Text) -> Text { "requests that are {name}" }

pub fn describe_pair(pair: Pair) -> Text { "steps from {pair.first} to {pair.next}" }
