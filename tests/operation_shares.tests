// Tests a named operation's share of the requests.

import realism { Event, Finding, Observations, Options, Report, Share, Shares, compare }
import ./helpers/payments { judging_pay, of_pay, paying_one_in, paying_where, usual, with_payments }
import ./helpers/reading { evidence_of, flaws, only, too_easy, too_hard, varies_too_much }

fn share(report: Report) -> Finding { of_pay(report, :operation_mix) }

test "a quarter of the payments is too easy, and the text has the counts" {
  report = judging_pay(paying_one_in(4))
  expect flaws(report) == only(["share of pay"], too_easy) and share(report).evidence?.gap == 75
  expect share(report).observations == Observations { real: 24_000, generated: 24_000 }
  expect share(report).evidence?.shares == Shares {
    real: Share { requests: 240, total: 24_000 },
    generated: Share { requests: 60, total: 24_000 },
  }

  expect "{report}".ends_with(
    "\nshare of pay:  60 of 24,000 generated requests and 240 of 24,000 real ones"
  )
}

// The 50th request is a payment too, in one session of this many.
fn paying_twice_in(step: Int) -> List<Event> {
  paying_where((session, place) => place == 99 or (place == 49 and session % step == 0))
}

test "a tenth more payments is no gap, and a fifth more is too hard" {
  expect share(judging_pay(paying_twice_in(10))).evidence?.shares?.generated.requests == 264
  expect share(judging_pay(paying_twice_in(10))).evidence?.gap == 0

  finding = share(judging_pay(paying_twice_in(5)))
  expect finding.evidence?.shares?.generated.requests == 288
  expect finding.verdict == too_hard and finding.evidence?.gap == 16.66
}

test "real payments that stop for a while leave the share unknown" {
  real = paying_where((session, place) => place == 99 and session < 180)
  report = compare(real, paying_one_in(4), Options { operations: ["pay"] })
  evidence = evidence_of(share(report))
  expect (evidence.gap, evidence.variation, evidence.allowed) == (66.66, 100, 100)
  expect share(report).verdict == varies_too_much
  expect not "{report}".contains("generated requests")
}

test "a name that only one side has is off by all of its share" {
  generated = with_payments(event => Event { ..event, operation: "refund" })
  report = compare(usual(), generated, Options { operations: ["refund", "pay", "refund"] })
  refund = report.finding_of("refund", :operation_mix) else panic("refund is named")
  expect refund.verdict == too_hard and refund.evidence?.gap == 100
  expect share(report).verdict == too_easy and share(report).evidence?.gap == 100
}
