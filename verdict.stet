// Decides what a gap between generated and real traffic means.

import ./bursts { Interval }
import ./percent { Hundredths, Percent }
import ./rate { Rates }
import ./share { Shares }

pub data Options {
  // The number of slices that the real recording is cut into, to see how much it varies.
  slices: Int = 8,
  // The observations that a trait needs in each slice, and in the generated traffic.
  min_observations: Int = 30,
  burst_interval: Interval = 1s,
  // A gap this small is allowed, however steady the real recording is.
  negligible_gap: Percent = 2,
  // A larger gap never passes, however much the real recording varies.
  max_passing_gap: Percent = 25,
  // The operations to judge on their own too. Their order, and any repeats, change nothing.
  operations: List<Text> = [],
  // The traits whose differences don't fail the report. Their order and repeats change nothing.
  accepted: List<Trait> = [],
} where slices >= 2 and min_observations >= 1 and 0 < negligible_gap <= max_passing_gap

// Each named operation once, in order.
internal fn Options.names(self) -> List<Text> {
  claim every name: Text { result.has(name) == @operations.has(name) }
  claim every later in 0..result.size {
    every earlier in 0..later { result[earlier] < result[later] }
  }

  var names = @operations.sorted()
  names.dedup()
  names
}

// The names choose what's judged, and the accepted traits what can fail. Neither has a say in how.
internal fn Options.for_judging(self) -> Options {
  Options { ..self, operations: [], accepted: [] }
}

// Too few observations aren't a difference, and accepting them would let an empty test or a
// misspelled operation pass.
internal fn Options.accepts(self, finding: Finding) -> Bool {
  match finding.verdict {
    :unrealistic(_) | :unknown(:real_varies_too_much) => @accepted.has(finding.kind)
    :realistic | :unknown(:too_few_observations) => false
  }
}

// The whole traffic has all of these. A named operation has no rate, and its `operation_mix` is its
// share of the requests.
pub table Trait | title: Str {
  operation_mix | "operation mix"
  popularity    | "popularity"
  repetition    | "repetition"
  bursts        | "bursts"
  session_order | "session order"
  sizes         | "sizes"
  rate          | "rate"
}

// Which way generated traffic is off. Operations have no order, so a mix can be just different.
pub type Lean = too_easy | too_hard | different
pub type Doubt = too_few_observations | real_varies_too_much
pub type Verdict = realistic | unrealistic(Lean) | unknown(Doubt)

// Some kind of request, and its share of each side's traffic.
pub data Example { what: Text, real: Percent, generated: Percent }

// What comparing one trait found.
pub data Evidence {
  // From 0 if the two sides are alike, to 100 if they have nothing in common.
  gap: Percent,
  // The same measure, between the real recording's slices and their average.
  variation: Percent,
  // The largest gap that this variation explains.
  allowed: Percent,
  // Where the two sides differ most in the direction that the trait leans, if they do at all.
  example: Example?,
  // Names something that real traffic does regularly and the generated traffic never does.
  omission: Text? = none,
  // Where they differ most in the other direction, if that's more than is allowed too.
  opposite: Example? = none,
  // What the rate has in place of an example. The other traits have none.
  rates: Rates? = none,
  // What an operation's share has in place of an example. The other findings have none.
  shares: Shares? = none,
  // Each side's pairs as a share of its requests, if the test's is half of the real one or less.
  // Only the whole traffic's session order has it.
  lost_sessions: Example? = none,
} where allowed > 0

pub data Observations { real: Int, generated: Int }

// A finding has evidence unless there were too few observations.
pub data Finding {
  kind: Trait,
  verdict: Verdict,
  observations: Observations,
  evidence: Evidence?,
  // The operation that it's about, or none if it's about the whole traffic.
  operation: Text? = none,
  // Whether it would have failed the report, and doesn't because its trait is accepted.
  is_accepted: Bool = false,
}

// Allows twice the variation, since both sides have noise of their own. It goes no more than
// halfway from the variation to 100, or an unsteady recording would explain any gap at all.
pub fn allowed_gap(variation: Percent, options: Options) -> Percent {
  claim result >= variation and result >= options.negligible_gap
  claim result <= max(variation * 2, options.negligible_gap)

  max(variation + min(variation, Hundredths(100 - variation).div(2, :down)), options.negligible_gap)
}

pub fn is_enough(observations: Observations, options: Options) -> Bool {
  claim result
    == (observations.generated >= options.min_observations
      and observations.real >= options.slices * options.min_observations)

  min(observations.real / options.slices, observations.generated) >= options.min_observations
}

pub fn verdict_of(evidence: Evidence, lean: Lean, options: Options) -> Verdict {
  claim (result is :unrealistic(_))
    == (evidence.gap > evidence.allowed or evidence.omission is not none)
  claim if result is :realistic { evidence.gap <= options.max_passing_gap }
  claim if evidence.gap == 0 and evidence.omission is none { result is :realistic }

  if evidence.gap > evidence.allowed or evidence.omission is not none { return :unrealistic(lean) }
  if evidence.gap > options.max_passing_gap { :unknown(:real_varies_too_much) } else { :realistic }
}

// What every finding has to satisfy, however its trait is measured.
pub spec fn is_sound(finding: Finding, options: Options) -> Bool {
  has_too_few = finding.observations.generated < options.min_observations
    or finding.observations.real < options.slices * options.min_observations
  (finding.verdict is :unknown(:too_few_observations)) == has_too_few
    and (finding.evidence is none) == has_too_few
    and if finding.evidence is some(evidence) {
      (finding.verdict is :unrealistic(_))
          == (evidence.gap > evidence.allowed or evidence.omission is not none)
        and (finding.verdict is :realistic)
          == (evidence.gap <= min(evidence.allowed, options.max_passing_gap)
            and evidence.omission is none)
        and evidence.variation
          <= evidence.allowed
          <= max(evidence.variation * 2, options.negligible_gap)
    }
}

// There's no gap at all, and the trait passes unless it has too few observations.
pub spec fn is_match(finding: Finding) -> Bool {
  if finding.evidence is some(evidence) {
    evidence.gap == 0 and finding.verdict is :realistic
  } else {
    finding.verdict is :unknown(:too_few_observations)
  }
}

// This is for the traits on a scale, where a test is easier if it has more under some value. An
// unrealistic one's example is off the way that it leans, and its opposite is off the other way. So
// a gap that's too large always shows in one of them, and without an omission it's in the example.
pub spec fn leans_as_shown(finding: Finding) -> Bool {
  evidence = finding.evidence else return true
  :unrealistic(lean) = finding.verdict else return true
  other: Lean = if lean is :too_easy { :too_hard } else { :too_easy }
  is_shown = evidence.example is some(shown) and is_off_by(shown, lean, evidence.allowed)
  (if evidence.example is some(example) { is_off_by(example, lean, 0) })
    and (if evidence.opposite is some(opposite) { is_off_by(opposite, other, evidence.allowed) })
    and if evidence.omission is none {
      is_shown
    } else {
      lean is :too_easy
        and (evidence.gap <= evidence.allowed or is_shown or evidence.opposite is not none)
    }
}

// Whether the example is off that way, by more than the margin.
spec fn is_off_by(example: Example, lean: Lean, margin: Percent) -> Bool {
  match lean {
    :too_easy => example.generated - example.real > margin
    :too_hard => example.real - example.generated > margin
    :different => false
  }
}

// If the rate is judged, it's on these counts of requests and intervals. It leans the way that they
// differ, and 70% of the real rate or less is a gap of 30% or more.
pub spec fn has_rates(
  finding: Finding,
  real_requests: Int,
  real_intervals: Int,
  generated_requests: Int,
  generated_intervals: Int,
) -> Bool {
  evidence = finding.evidence else return true
  rates = evidence.rates else return false
  (real, generated) = (rates.real, rates.generated)
  (sent, expected) = (generated.requests * real.intervals, real.requests * generated.intervals)
  real.requests == real_requests
    and real.intervals == real_intervals
    and generated.requests == generated_requests
    and generated.intervals == generated_intervals
    and (if sent * 10 <= expected * 7 { evidence.gap >= 30 })
    and if finding.verdict is :unrealistic(lean) {
      (lean is :too_easy and sent < expected) or (lean is :too_hard and sent > expected)
    }
}

// If session order is judged, half of the real pairs per request or less is a gap of 50% or more.
pub spec fn shows_lost_sessions(
  finding: Finding,
  real_requests: Int,
  generated_requests: Int,
) -> Bool {
  evidence = finding.evidence else return true
  pairs = finding.observations
  if pairs.generated * real_requests * 2 <= pairs.real * generated_requests { evidence.gap >= 50 }
}

// If a share is judged, it's on these counts of requests, out of the finding's observations. It
// leans the way that they differ, and 70% of the real share or less is a gap of 30% or more.
pub spec fn has_shares(finding: Finding, real_requests: Int, generated_requests: Int) -> Bool {
  evidence = finding.evidence else return true
  shares = evidence.shares else return false
  real = real_requests * finding.observations.generated
  generated = generated_requests * finding.observations.real
  shares.real.requests == real_requests
    and shares.real.total == finding.observations.real
    and shares.generated.requests == generated_requests
    and shares.generated.total == finding.observations.generated
    and (if real > 0 and generated * 10 <= real * 7 { evidence.gap >= 30 })
    and if finding.verdict is :unrealistic(lean) {
      (lean is :too_easy and generated < real) or (lean is :too_hard and generated > real)
    }
}
