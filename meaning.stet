// Says what the package's counts mean, in terms of the events as they were given. Only claims use
// this, and it shares no code with what it describes. Events are named by their positions.

import ./bursts { Interval }
import ./recording { Event }
import ./sessions { Pair }
import ./verdict { Trait }

// Events at the same time happened in the order given.
pub spec fn is_earlier(events: [Event], a: Int, b: Int) -> Bool {
  0 <= a < events.size
    and 0 <= b < events.size
    and (events[a].time < events[b].time or (events[a].time == events[b].time and a < b))
}

// Whether b is the very next event of a's session.
pub spec fn is_next_in_session(events: [Event], a: Int, b: Int) -> Bool {
  is_earlier(events, a, b)
    and events[a].session == events[b].session
    and every other in 0..events.size {
      if is_between(events, a, other, b) { events[other].session != events[b].session }
    }
}

pub spec fn is_between(events: [Event], a: Int, middle: Int, b: Int) -> Bool {
  is_earlier(events, a, middle) and is_earlier(events, middle, b)
}

pub spec fn completes_pair(events: [Event], at: Int, pair: Pair) -> Bool {
  any before in 0..events.size {
    is_next_in_session(events, before, at)
      and events[before].operation == pair.first
      and events[at].operation == pair.next
  }
}

pub spec fn times_of_pair(events: [Event], pair: Pair) -> Int {
  range_list(0, events.size).count(at => completes_pair(events, at, pair))
}

// How many events repeat a key, with at most `limit` different other keys since its last use.
pub spec fn repeats_within(events: [Event], limit: Int) -> Int {
  range_list(0, events.size).count(at => is_repeat_within(events, at, limit))
}

pub spec fn is_repeat_within(events: [Event], at: Int, limit: Int) -> Bool {
  any before in 0..events.size {
    is_next_use(events, before, at) and keys_between(events, before, at) <= limit
  }
}

// Whether b is the very next use of a's key.
pub spec fn is_next_use(events: [Event], a: Int, b: Int) -> Bool {
  is_earlier(events, a, b) and events[a].key == events[b].key and every other in 0..events.size {
    if is_between(events, a, other, b) { events[other].key != events[b].key }
  }
}

// Counts each key that's used between a and b once, at its first use there.
pub spec fn keys_between(events: [Event], a: Int, b: Int) -> Int {
  range_list(0, events.size).count(at => brings_key_between(events, a, at, b))
}

pub spec fn brings_key_between(events: [Event], a: Int, at: Int, b: Int) -> Bool {
  is_between(events, a, at, b) and every other in 0..events.size {
    if is_between(events, a, other, at) { events[other].key != events[at].key }
  }
}

// How many observations the events give of a trait.
pub spec fn observations_of(kind: Trait, events: [Event], interval: Interval) -> Int {
  positions = range_list(0, events.size)
  match kind {
    :session_order => positions.count(at => continues_session(events, at))
    :bursts | :rate => positions.count(at => opens_interval(events, at, interval))
    :operation_mix | :popularity | :repetition | :sizes => events.size
  }
}

// The same for a finding about one operation, or about the whole traffic if that's none.
pub spec fn observations_for(
  operation: Text?,
  kind: Trait,
  events: [Event],
  interval: Interval,
) -> Int {
  name = operation else return observations_of(kind, events, interval)
  match kind {
    :operation_mix => events.size
    :session_order => range_list(0, events.size).count(at => completes_pair_with(events, at, name))
    else => observations_of(kind, requests_of(events, name), interval)
  }
}

pub spec fn completes_pair_with(events: [Event], at: Int, name: Text) -> Bool {
  any before in 0..events.size {
    is_next_in_session(events, before, at)
      and (events[before].operation == name or events[at].operation == name)
  }
}

pub spec fn continues_session(events: [Event], at: Int) -> Bool {
  any before in 0..events.size {
    is_earlier(events, before, at) and events[before].session == events[at].session
  }
}

// Each interval that has any events has exactly one of these.
pub spec fn opens_interval(events: [Event], at: Int, interval: Interval) -> Bool {
  start = earliest_time(events)
  every before in 0..events.size {
    if is_earlier(events, before, at) {
      (events[before].time - start) / interval != (events[at].time - start) / interval
    }
  }
}

pub spec fn earliest_time(events: [Event]) -> Moment {
  events.map(event => event.time).min() else Moment.epoch()
}

pub spec fn latest_time(events: [Event]) -> Moment {
  events.map(event => event.time).max() else Moment.epoch()
}

// The intervals from the first event's to the last's, with both of those and the idle ones.
pub spec fn intervals_spanned(events: [Event], interval: Interval) -> Int {
  (latest_time(events) - earliest_time(events)) / interval + 1
}

pub spec fn requests_of(events: [Event], name: Text) -> [Event] {
  events.filter(event => event.operation == name)
}
