// Builds traffic that differs only in when its requests are sent.

import realism { Event }

// This many requests in each of these seconds, all with one session, operation, key and size.
pub fn in_seconds(seconds: [Int], load: Size) -> List<Event> {
  seconds.flat_map(second => List.filled(load, Event {
    time: Moment.from_seconds(second),
    session: "user",
    operation: "read",
    key: "record",
    size: 100,
  }))
}

// This many seconds, from second 0 on, each `step` after the last.
pub fn seconds(count: Size, step: Int = 1) -> List<Int> { List.filled_by(count, at => at * step) }

// Ten requests a second, for four minutes.
pub fn steady() -> List<Event> { in_seconds(seconds(240), 10) }

// A hundred requests a second, of size 1,000, each as `change` makes it from its position.
pub fn hundred_a_second(duration: Size, change: fn(Int, Event) -> Event) -> List<Event> {
  events = in_seconds(seconds(duration), 100)
  List.filled_by(events.size, at => change(at, Event { ..events[at], size: 1000 }))
}
