// Builds regular traffic, and changes it one field at a time.

import realism { Event }

// This many requests in each of these seconds, all with one session, operation, key and size.
pub fn in_seconds(seconds: [Int], load: Size) -> List<Event> {
  seconds.flat_map(second => List.filled(load, Event {
    time: Moment.from_seconds(second),
    session: "user",
    operation: "read",
    key: "record",
    size: 1000,
  }))
}

// This many seconds, from second 0 on, each `step` after the last.
pub fn seconds(count: Size, step: Int = 1) -> List<Int> { List.filled_by(count, at => at * step) }

// Ten requests a second, for four minutes.
pub fn steady() -> List<Event> { in_seconds(seconds(240), 10) }

pub fn hundred_a_second(duration: Size) -> List<Event> { in_seconds(seconds(duration), 100) }

// Ten requests a second with new keys, in sessions that each run the script once.
pub fn scripted(script: [Str], count: Size) -> List<Event> {
  List.filled_by(count, at => Event {
    time: Moment.from_ms(at * 100),
    session: "user {at / script.size}",
    operation: script[at % script.size],
    key: "item {at}",
    size: 100,
  })
}

// Each event as `change` makes it from its position.
pub fn changed(events: [Event], change: fn(Int, Event) -> Event) -> List<Event> {
  List.filled_by(events.size, at => change(at, events[at]))
}

pub fn with_keys(events: [Event], key_at: fn(Int) -> Text) -> List<Event> {
  changed(events, (at, event) => Event { ..event, key: key_at(at) })
}

pub fn with_sizes(events: [Event], size_at: fn(Int) -> Size) -> List<Event> {
  changed(events, (at, event) => Event { ..event, size: size_at(at) })
}

pub fn with_operations(events: [Event], operation_at: fn(Int) -> Text) -> List<Event> {
  changed(events, (at, event) => Event { ..event, operation: operation_at(at) })
}
