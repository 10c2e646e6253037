// Tests that the names of keys and sessions, and the dates, change no result.

import realism { Event, compare, profile }
import ./helpers/crowded { Few, Request, events_of, lenient }
import ./helpers/traffic { hundred_a_second }

test "new names and a new date change no report" (
  real: List<Request>,
  generated: List<Request>,
  named: List<Few>,
) {
  // This reverses the order of the names, and makes each side's differ from the other's.
  renamed = generated.map(request => Request {
    ..request,
    session: 3 - request.session,
    key: 3 - request.key,
  })

  moved = events_of(renamed)
    .map(event => Event { ..event, time: event.time + 900_000h + 123ms, key: "new {event.key}" })

  expect compare(events_of(real), moved, lenient(named))
    == compare(events_of(real), events_of(generated), lenient(named))
}

test "the empty text is a name like any other" {
  real = hundred_a_second(240)
  unnamed = real.map(event => Event { ..event, session: "", key: "" })
  found = profile(unnamed)
  expect (found.sessions, found.keys, found.pairs.values().sum()) == (1, 1, 23_999)
  expect found.repetition.at_most(0) == 23_999
  expect compare(real, unnamed) == compare(real, real)
}
