// Builds small, crowded recordings from generated values, and options that can judge them.

import realism { Event, Options }

// With so few values, times often tie, and keys and sessions often repeat.
pub type Few = Int where 0 <= it < 4
pub type Tick = Int where -6 <= it <= 6
pub data Request { tick: Tick, session: Few, operation: Few, key: Few, size: Size }

pub fn events_of(requests: [Request]) -> List<Event> {
  requests.map(request => Event {
    time: Moment.from_ms(request.tick * 400),
    session: "{request.session}",
    operation: "{request.operation}",
    key: "{request.key}",
    size: request.size,
  })
}

// These let a handful of events be judged.
pub fn lenient(named: [Few] = []) -> Options {
  Options { slices: 2, min_observations: 1, operations: named.map(operation => "{operation}") }
}
