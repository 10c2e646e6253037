// Compares generated traffic with a real recording, and shows where a load test is too easy.

pub module

import ./bursts
import ./comparison
import ./distribution
import ./percent
import ./profile as profiles
import ./rate
import ./recording { Recording }
import ./report
import ./sessions
import ./share
import ./side { Side }
import ./verdict

pub type Hundredths = percent.Hundredths

pub type Distribution = distribution.Distribution
pub type Step = distribution.Step
pub type Event = recording.Event
pub type Interval = bursts.Interval
pub type Pair = sessions.Pair
pub type Profile = profiles.Profile

pub type Options = verdict.Options
pub type Report = report.Report
pub type Finding = verdict.Finding
pub type Trait = verdict.Trait
pub type Verdict = verdict.Verdict
pub type Lean = verdict.Lean
pub type Doubt = verdict.Doubt
pub type Observations = verdict.Observations
pub type Evidence = verdict.Evidence
pub type Example = verdict.Example
pub type Rates = rate.Rates
pub type Rate = rate.Rate
pub type Shares = share.Shares
pub type Share = share.Share
pub type Percent = percent.Percent

// Describes one recording. The events can be in any order, and those at the same time are taken
// to have happened in the order given.
export fn profile(events: [Event], burst_interval: Interval = 1s) -> Profile {
  profiles.profile_of(Recording.of(events), burst_interval)
}

// Judges each trait of the generated traffic against the real recording. The two needn't have the
// same length, dates, keys or sessions, but an operation needs the same name in both.
export fn compare(real: [Event], generated: [Event], options: Options = Options {}) -> Report {
  names = options.names()
  comparison.compare_sides(Side.of(real, names), Side.of(generated, names), options.for_judging())
    .accepting(options)
}
