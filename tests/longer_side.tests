// Tries sides of different lengths, where the longer one has hot keys for a part of its run.

import realism { Event, Options, Percent, Report, Trait, compare }
import ./paced { hundred_a_second }
import ./reading { flaws, only }

const of_keys: List<Trait> = [:popularity, :repetition]

fn fresh() -> List<Event> { with_hot_seconds(0, after: 0) }

// 240 seconds of new keys, and this many more that go round ten others.
fn with_hot_seconds(count: Size, after: Int) -> List<Event> {
  hundred_a_second(240 + count, (at, event) => Event {
    ..event,
    key: if after <= at / 100 < after + count { "hot {at % 10}" } else { "fresh {at}" },
  })
}

fn gap(report: Report, kind: Trait) -> Percent {
  report.finding(kind).evidence?.gap else panic("there are enough events")
}

test "nine hot seconds fail a test, whether they're first, in the middle or last" {
  report = compare(fresh(), with_hot_seconds(9, after: each(0, 120, 240)))
  expect flaws(report) == only(of_keys, :unrealistic(:too_easy)) and not report.passes()
  expect 3.4 <= gap(report, each(of_keys)) <= 3.8
}

test "a test that ends with 48 hot seconds fails, though a tenth is allowed" {
  report = compare(fresh(), with_hot_seconds(48, after: 240), Options { negligible_gap: 10 })
  expect flaws(report) == only(of_keys, :unrealistic(:too_easy)) and not report.passes()
  expect 16 <= gap(report, each(of_keys)) <= 20
}
