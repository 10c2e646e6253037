// Compares large recordings, in the shapes that would expose work that grows faster than the input.

import realism { Event, Options, Report, Trait, compare }
import ../demo/shop

const length = 1_000_000

fn timed(name: Str, real: [Event], generated: [Event], options: Options = Options {}) -> Report {
  start = Clock.monotonic()
  report = compare(real, generated, options)
  Console.print("{name}: {Clock.monotonic() - start}")
  report
}

// No two events share an operation, a key or a size, and the latest comes first.
fn all_different() -> List<Event> {
  List.filled_by(length, at => Event {
    time: Moment.from_ms(-at * 10),
    session: "user {at % 1000}",
    operation: "operation {at}",
    key: "key {at}",
    size: at,
  })
}

// Each event has an interval to itself, and the next comes after this much idle time.
fn spaced(events: [Event], pause: Duration) -> List<Event> {
  List.filled_by(events.size, at => Event { ..events[at], time: Moment.epoch() + pause * at })
}

// Gives the events these operations in turn.
fn spread_over(operations: [Text], events: [Event]) -> List<Event> {
  List.filled_by(events.size, at => Event {
    ..events[at],
    operation: operations[at % operations.size],
  })
}

fn name_a_thousand_operations(traffic: [Event]) {
  names = List.filled_by(1000, at => "operation {at}")
  named = Options { operations: names }
  real = spread_over(names, traffic)
  start = Clock.monotonic()
  report = timed("a thousand named operations", real, real, named)
  if not report.passes() or "{report}".lines().size != 1 + 7 + 6000 { panic("they should pass") }

  // This cuts the recording into 25,000 slices, for every share.
  if timed("a short test of a thousand named operations", real, real[..40], named).passes() {
    panic("it shouldn't pass")
  }

  lenient = Options { ..named, accepted: copy Trait.all }
  slow = timed("a thousand named operations, all accepted", real, spaced(real, 1h), lenient)
  if not slow.passes() or not slow.finding(:rate).is_accepted { panic("it should be accepted") }

  if Clock.monotonic() - start > 1m { panic("it should take seconds") }
}

fn main() {
  real = shop.traffic(1, length)
  if not timed("a faithful generator", real, shop.traffic(2, length)).passes() {
    panic("it should pass")
  }

  if not timed("a faithful one that's shorter", real, shop.traffic(2, length * 3 / 5)).passes() {
    panic("it should pass")
  }

  idle = timed("centuries of idle time", spaced(real, 1h), spaced(real, 24h))
  if idle.finding(:rate).verdict != :unrealistic(:too_easy) { panic("it should be too easy") }

  odd = all_different()
  if not timed("all different, against itself", odd, odd).passes() { panic("it should pass") }
  if timed("a short test of a long recording", odd, real[..40]).passes() {
    panic("it shouldn't pass")
  }

  if timed("a long test of a short recording", real[..300], odd).passes() {
    panic("it shouldn't pass")
  }

  name_a_thousand_operations(real)
}
