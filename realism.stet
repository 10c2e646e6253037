// Compares generated traffic with a real recording, and shows where a load test is too easy.

pub module

import ./bursts
import ./distribution
import ./profile as profiles
import ./recording { Recording }
import ./sessions

pub type Distribution = distribution.Distribution
pub type Step = distribution.Step
pub type Event = recording.Event
pub type Interval = bursts.Interval
pub type Pair = sessions.Pair
pub type Profile = profiles.Profile

// Describes one recording. The events can be in any order, and those at the same time are taken
// to have happened in the order given.
export fn profile(events: [Event], burst_interval: Interval = 1s) -> Profile {
  profiles.profile_of(Recording.of(events), burst_interval)
}
