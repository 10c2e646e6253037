// Tries load tests whose flaws are all in their payments, which are one request in a hundred.

import realism { Event, Finding, Observations, Options, Report, Share, Shares, Trait, compare }
import ./helpers/crowded { Few, Request, events_of, lenient }
import ./helpers/payments { paying_one_in, paying_where, usual, with_payments }
import ./helpers/reading {
  different, evidence_of, flaws, only, too_easy, too_few, too_hard, varies_too_much,
}

fn naming(operations: List<Text>) -> Options { Options { operations } }

fn judged(generated: [Event]) -> Report { compare(usual(), generated, naming(["pay"])) }

fn of_pay(report: Report, kind: Trait) -> Finding {
  report.finding_of("pay", kind) else panic("pay is named")
}

fn share(report: Report) -> Finding { of_pay(report, :operation_mix) }

fn counts(real: Int, generated: Int) -> Observations { Observations { real, generated } }

test "paying for one key passes, until pay is named" {
  generated = with_payments(event => Event { ..event, key: "order 0" })
  expect compare(usual(), generated).passes()

  report = judged(generated)
  expect report.findings.size == 13 and flaws(report).size == 2 and not report.passes()
  expect report.findings[..2] == [of_pay(report, :repetition), of_pay(report, :popularity)]
  expect report.findings[0].evidence?.gap == 99.58 and report.findings[1].evidence?.gap == 90
  for finding in report.findings[..2] {
    expect finding.verdict == too_easy and finding.observations == counts(240, 240)
    expect finding.evidence?.allowed == 2
  }

  expect report.finding(:popularity).verdict == :realistic
  expect "{report}".contains("popularity of pay:  requests for the top 1 key are 100.00%")
}

test "small payments are too easy" {
  report = judged(with_payments(event => Event { ..event, size: 300 }))
  finding = of_pay(report, :sizes)
  expect flaws(report) == only(["sizes of pay"], too_easy) and finding.evidence?.gap == 100
  expect "{report}".ends_with("sizes of pay:  sizes above 300 are never generated")
}

test "paying first in half of the sessions is a different order" {
  report = judged(paying_where((session, place) => place == if session % 2 == 0 { 0 } else { 99 }))
  finding = of_pay(report, :session_order)
  expect flaws(report) == only(["session order of pay"], different)
  expect finding.evidence?.gap == 50 and finding.observations == counts(240, 240)
}

test "paying eight times in one session of eight is too hard, and a different order" {
  report = judged(paying_where((session, place) => session % 8 == 0 and place >= 92))
  expect share(report).evidence?.gap == 0

  bursts = of_pay(report, :bursts)
  expect bursts.verdict == too_hard and bursts.evidence?.gap == 100
  expect bursts.observations == counts(240, 30)

  // A payment that follows another is one pair, and not two.
  order = of_pay(report, :session_order)
  expect order.verdict == different and order.evidence?.gap == 87.5
  expect order.observations == counts(240, 240)
}

test "a quarter of the payments is too easy, and the text has the counts" {
  report = judged(paying_one_in(4))
  expect flaws(report) == only(["operation mix of pay"], too_easy)
    and share(report).evidence?.gap == 75
  expect share(report).observations == counts(24_000, 24_000)
  expect share(report).evidence?.shares == Shares {
    real: Share { requests: 240, total: 24_000 },
    generated: Share { requests: 60, total: 24_000 },
  }

  expect "{report}".ends_with(
    "\nshare of pay:  60 of 24,000 generated requests and 240 of 24,000 real ones"
  )
}

// The observations of each of the operation's findings that has too few.
fn with_too_few(report: Report, name: Str) -> List<Observations> {
  report.findings
    .filter(each => each.operation == name and each.verdict == too_few)
    .map(each => each.observations)
}

test "a single payment has a share, and too few observations for the rest" {
  report = judged(paying_one_in(240))
  expect share(report).verdict == too_easy and share(report).evidence?.gap == 99.58
  expect with_too_few(report, "pay") == List.filled(5, counts(240, 1))
}

// The 50th request is a payment too, in one session of this many.
fn paying_twice_in(step: Int) -> List<Event> {
  paying_where((session, place) => place == 99 or (place == 49 and session % step == 0))
}

test "a tenth more payments is no gap, and a fifth more is too hard" {
  expect share(judged(paying_twice_in(10))).evidence?.shares?.generated.requests == 264
  expect share(judged(paying_twice_in(10))).evidence?.gap == 0

  finding = share(judged(paying_twice_in(5)))
  expect finding.evidence?.shares?.generated.requests == 288
  expect finding.verdict == too_hard and finding.evidence?.gap == 16.66
}

test "real payments that stop for a while leave the share unknown" {
  real = paying_where((session, place) => place == 99 and session < 180)
  report = compare(real, paying_one_in(4), naming(["pay"]))
  evidence = evidence_of(share(report))
  expect (evidence.gap, evidence.variation, evidence.allowed) == (66.66, 100, 100)
  expect share(report).verdict == varies_too_much
  expect not "{report}".contains("generated requests")
}

test "a name that neither side has can't pass" {
  report = compare(usual(), usual(), naming(["refund", "pay", "refund"]))
  expect report == compare(usual(), usual(), naming(["pay", "refund"]))
  expect report.findings.size == 19 and not report.passes()
  expect report.finding_of("refund", :operation_mix)?.evidence?.gap == 0
  expect with_too_few(report, "refund") == List.filled(5, counts(0, 0))
  expect report.finding_of("view", :popularity) is none and report.finding_of("pay", :rate) is none
}

test "a name that only one side has is off by all of its share" {
  generated = with_payments(event => Event { ..event, operation: "refund" })
  report = compare(usual(), generated, naming(["refund", "pay", "refund"]))
  refund = report.finding_of("refund", :operation_mix) else panic("refund is named")
  expect refund.verdict == too_hard and refund.evidence?.gap == 100
  expect share(report).verdict == too_easy and share(report).evidence?.gap == 100
}

test "findings that tie are the whole traffic's, and then each operation's by name" {
  report = compare(usual(), usual(), naming(["view", "pay"]))
  own: List<Trait> = [:operation_mix, :session_order, :popularity, :repetition, :bursts, :sizes]
  expect report.passes() and report.findings.map(each => each.kind) == own + [:rate] + own + own
  expect report.findings.map(each => each.operation else "all")
    == List.filled(7, "all") + List.filled(6, "pay") + List.filled(6, "view")
}

test "a named operation's keys, bursts and sizes are those of its requests alone" (
  real: List<Request>,
  generated: List<Request>,
  named: List<Few>,
) {
  report = compare(events_of(real), events_of(generated), lenient(named))
  for operation in Set.of(named) {
    alone = compare(
      events_of(real.filter(request => request.operation == operation)),
      events_of(generated.filter(request => request.operation == operation)),
      lenient(),
    )

    for kind in [Trait.popularity, :repetition, :bursts, :sizes] {
      expect report.finding_of("{operation}", kind)
        == Finding { ..alone.finding(kind), operation: "{operation}" }
    }
  }
}

test "naming operations only adds findings, whatever their order and repeats" (
  real: List<Request>,
  generated: List<Request>,
  named: List<Few>,
) {
  report = compare(events_of(real), events_of(generated), lenient(named))
  expect report.findings.filter(finding => finding.operation is none)
    == compare(events_of(real), events_of(generated), lenient()).findings
  expect report == compare(events_of(real), events_of(generated), lenient(named.reversed() + named))
}
