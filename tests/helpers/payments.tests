// Builds traffic in which about one request in a hundred is a payment, and judges those.

import realism { Event, Finding, Options, Report, Trait, compare }

// Session n has 100 requests, all at second n. Views go round twenty keys in turn, and payments go
// round ten others.
pub fn paying_where(is_payment: fn(Int, Int) -> Bool) -> List<Event> {
  var events = List<Event>(), payments = 0
  for session in 0..240 {
    for place in 0..100 {
      is_pay = is_payment(session, place)
      events.push(Event {
        time: Moment.from_seconds(session),
        session: "{session}",
        operation: if is_pay { "pay" } else { "view" },
        key: if is_pay { "order {payments % 10}" } else { "page {(events.size - payments) % 20}" },
        size: 1000,
      })

      if is_pay { payments += 1 }
    }
  }

  events
}

// Each session ends in a payment.
pub fn usual() -> List<Event> { paying_where((_, place) => place == 99) }

pub fn with_payments(change: fn(Event) -> Event) -> List<Event> {
  usual().map(event => if event.operation == "pay" { change(event) } else { event })
}

// Only one session in this many has its payment.
pub fn paying_one_in(step: Int) -> List<Event> {
  paying_where((session, place) => place == 99 and session % step == 0)
}

// Compares a test with the usual traffic, with "pay" named.
pub fn judging_pay(generated: [Event], accepted: List<Trait> = []) -> Report {
  compare(usual(), generated, Options { operations: ["pay"], accepted })
}

pub fn of_pay(report: Report, kind: Trait) -> Finding {
  report.finding_of("pay", kind) else panic("pay is named")
}
