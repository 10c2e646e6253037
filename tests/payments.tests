// Tries load tests whose flaws are all in their payments, which are one request in a hundred.

import realism { Event, Finding, Observations, Options, Report, Trait, Verdict, compare }

// Session n has 100 requests, all at second n. Views go round twenty keys in turn, and payments go
// round ten others.
fn shop(is_payment: fn(Int, Int) -> Bool) -> List<Event> {
  var events = List<Event>(), payments = 0
  for session in 0..240 {
    for place in 0..100 {
      is_pay = is_payment(session, place)
      events.push(Event {
        time: Moment.from_seconds(session),
        session: "{session}",
        operation: if is_pay { "pay" } else { "view" },
        key: if is_pay { "order {payments % 10}" } else { "page {(events.size - payments) % 20}" },
        size: 1000,
      })

      if is_pay { payments += 1 }
    }
  }

  events
}

// Each session ends in a payment.
fn usual() -> List<Event> { shop((_, place) => place == 99) }

fn with_payments(change: fn(Event) -> Event) -> List<Event> {
  usual().map(event => if event.operation == "pay" { change(event) } else { event })
}

fn naming(operations: List<Text>) -> Options { Options { operations } }

fn judged(generated: [Event]) -> Report { compare(usual(), generated, naming(["pay"])) }

fn of_pay(report: Report, kind: Trait) -> Finding {
  report.finding_of("pay", kind) else panic("pay is named")
}

fn realistic(report: Report) -> Int { report.findings.count(each => each.verdict == :realistic) }

fn counts(real: Int, generated: Int) -> Observations { Observations { real, generated } }

const too_easy: Verdict = :unrealistic(:too_easy)

test "paying for one key passes, until pay is named" {
  generated = with_payments(event => Event { ..event, key: "order 0" })
  expect compare(usual(), generated).passes()

  report = judged(generated)
  expect report.findings.size == 12 and realistic(report) == 10 and not report.passes()
  expect report.findings[..2] == [of_pay(report, :repetition), of_pay(report, :popularity)]
  expect report.findings[0].evidence?.gap == 99.58 and report.findings[1].evidence?.gap == 90
  for finding in report.findings[..2] {
    expect finding.verdict == too_easy and finding.observations == counts(240, 240)
    expect finding.evidence?.allowed == 2
  }

  expect report.finding(:popularity).verdict == :realistic
  expect "{report}".contains("popularity of pay:  requests for the top 1 key are 100.00%")
}

test "small payments are too easy" {
  report = judged(with_payments(event => Event { ..event, size: 300 }))
  finding = of_pay(report, :sizes)
  expect finding.verdict == too_easy and finding.evidence?.gap == 100 and realistic(report) == 11
  expect "{report}".ends_with("sizes of pay:  sizes above 300 are never generated")
}

test "paying first in half of the sessions is a different order" {
  report = judged(shop((session, place) => place == if session % 2 == 0 { 0 } else { 99 }))
  finding = of_pay(report, :session_order)
  expect finding.verdict == :unrealistic(:different) and finding.evidence?.gap == 50
  expect finding.observations == counts(240, 240) and realistic(report) == 11
}

test "paying eight times in one session of eight is too hard, and a different order" {
  report = judged(shop((session, place) => session % 8 == 0 and place >= 92))
  bursts = of_pay(report, :bursts)
  expect bursts.verdict == :unrealistic(:too_hard) and bursts.evidence?.gap == 100
  expect bursts.observations == counts(240, 30)

  // A payment that follows another is one pair, and not two.
  order = of_pay(report, :session_order)
  expect order.verdict == :unrealistic(:different) and order.evidence?.gap == 87.5
  expect order.observations == counts(240, 240)
}
