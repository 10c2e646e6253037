// Tries load tests that send some of their requests to one hot key, and the rest to fresh ones.

import realism { Event, compare }
import ./paced { steady }

fn with_keys(key_at: fn(Int) -> Text) -> List<Event> {
  events = steady()
  List.filled_by(events.size, at => Event { ..events[at], key: key_at(at) })
}

fn twenty_keys() -> List<Event> { with_keys(at => "key {at % 20}") }

fn hot_where(is_hot: fn(Int) -> Bool) -> List<Event> {
  with_keys(at => if is_hot(at) { "hot" } else { "fresh {at}" })
}

fn mostly_hot() -> List<Event> { hot_where(at => at % 4 < 3) }

test "three requests in four on one key are too easy" {
  report = compare(twenty_keys(), mostly_hot())
  expect report.finding(each(:popularity, :repetition)).verdict == :unrealistic(:too_easy)
}
