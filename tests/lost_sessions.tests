// Tries load tests that give some of their requests a session of their own.

import realism { Event, compare }
import ./paced { hundred_a_second }
import ./reading { flaws, only, reasons }

const script: List<Text> = ["login", "view", "add", "pay"]

// 6,000 sessions run the script in turn. Each request of one that isn't kept has its own session.
fn keeping(is_kept: fn(Int) -> Bool) -> List<Event> {
  hundred_a_second(240, (at, event) => Event {
    ..event,
    session: if is_kept(at / 4) { "user {at / 4}" } else { "lost {at}" },
    operation: script[at % 4],
  })
}

fn whole() -> List<Event> { keeping(_ => true) }

test "a test that keeps thirty sessions of 6,000 is too easy" {
  report = compare(whole(), keeping(session => session < 30))
  expect flaws(report) == only([:session_order], :unrealistic(:too_easy)) and not report.passes()
  expect report.finding(:session_order).evidence?.gap == 99.5
  expect reasons(report, :session_order)
    == ["requests that continue a session are 0.37% of generated, 75.00% of real"]
}

test "half of the real pairs is too easy, and any more is no gap" {
  half = compare(whole(), keeping(session => session % 2 == 0))
  expect flaws(half) == only([:session_order], :unrealistic(:too_easy))
  expect half.finding(:session_order).evidence?.gap == 50

  more = compare(whole(), keeping(session => session % 2 == 0 or session == 1))
  expect more.passes() and more.finding(:session_order).evidence?.gap == 0
}
