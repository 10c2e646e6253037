// Tests that a named operation is judged on its own. operation_shares.tests has its share.

import realism { Event, Finding, Observations, Options, Report, Trait, compare }
import ./helpers/crowded { Few, Request, events_of, lenient }
import ./helpers/payments { judging_pay, of_pay, paying_one_in, paying_where, usual, with_payments }
import ./helpers/reading { different, flaws, only, too_easy, too_few, too_hard }

test "paying for one key passes, until pay is named" {
  generated = with_payments(event => Event { ..event, key: "order 0" })
  expect compare(usual(), generated).passes()

  report = judging_pay(generated)
  expect report.findings.size == 13 and flaws(report).size == 2 and not report.passes()
  expect report.findings[..2] == [of_pay(report, :repetition), of_pay(report, :popularity)]
  expect report.findings[0].evidence?.gap == 99.58 and report.findings[1].evidence?.gap == 90
  for finding in report.findings[..2] {
    expect finding.verdict == too_easy
      and finding.observations == Observations { real: 240, generated: 240 }
    expect finding.evidence?.allowed == 2
  }

  expect report.finding(:popularity).verdict == :realistic
  expect "{report}".contains("popularity of pay:  requests for the top 1 key are 100.00%")
}

test "small payments are too easy" {
  report = judging_pay(with_payments(event => Event { ..event, size: 300 }))
  finding = of_pay(report, :sizes)
  expect flaws(report) == only(["sizes of pay"], too_easy) and finding.evidence?.gap == 100
  expect "{report}".ends_with("sizes of pay:  sizes above 300 are never generated")
}

test "paying first in half of the sessions is a different order" {
  report =
    judging_pay(paying_where((session, place) => place == if session % 2 == 0 { 0 } else { 99 }))
  finding = of_pay(report, :session_order)
  expect flaws(report) == only(["session order of pay"], different)
  expect finding.evidence?.gap == 50
    and finding.observations == Observations { real: 240, generated: 240 }
}

test "paying eight times in one session of eight is too hard, and a different order" {
  report = judging_pay(paying_where((session, place) => session % 8 == 0 and place >= 92))
  expect of_pay(report, :operation_mix).evidence?.gap == 0

  bursts = of_pay(report, :bursts)
  expect bursts.verdict == too_hard and bursts.evidence?.gap == 100
  expect bursts.observations == Observations { real: 240, generated: 30 }

  // A payment that follows another is one pair, and not two.
  order = of_pay(report, :session_order)
  expect order.verdict == different and order.evidence?.gap == 87.5
  expect order.observations == Observations { real: 240, generated: 240 }
}

// The observations of each of the operation's findings that has too few.
fn too_few_of(report: Report, name: Str) -> List<Observations> {
  report.findings
    .filter(each => each.operation == name and each.verdict == too_few)
    .map(each => each.observations)
}

test "a single payment has a share, and too few observations for the rest" {
  report = judging_pay(paying_one_in(240))
  share = of_pay(report, :operation_mix)
  expect share.verdict == too_easy and share.evidence?.gap == 99.58
  expect too_few_of(report, "pay") == List.filled(5, Observations { real: 240, generated: 1 })
}

test "a name that neither side has can't pass" {
  report = compare(usual(), usual(), Options { operations: ["refund", "pay", "refund"] })
  expect report == compare(usual(), usual(), Options { operations: ["pay", "refund"] })
  expect report.findings.size == 19 and not report.passes()
  expect report.finding_of("refund", :operation_mix)?.evidence?.gap == 0
  expect too_few_of(report, "refund") == List.filled(5, Observations { real: 0, generated: 0 })
  expect report.finding_of("view", :popularity) is none and report.finding_of("pay", :rate) is none
}

test "findings that tie are the whole traffic's, and then each operation's by name" {
  report = compare(usual(), usual(), Options { operations: ["view", "pay"] })
  own: List<Trait> = [:operation_mix, :session_order, :popularity, :repetition, :bursts, :sizes]
  expect report.passes() and report.findings.map(each => each.kind) == own + [:rate] + own + own
  expect report.findings.map(each => each.operation else "all")
    == List.filled(7, "all") + List.filled(6, "pay") + List.filled(6, "view")
}

test "a named operation's keys, bursts and sizes are those of its requests alone" (
  real: List<Request>,
  generated: List<Request>,
  named: List<Few>,
) {
  report = compare(events_of(real), events_of(generated), lenient(named))
  for operation in Set.of(named) {
    alone = compare(
      events_of(real.filter(request => request.operation == operation)),
      events_of(generated.filter(request => request.operation == operation)),
      lenient(),
    )

    for kind in [Trait.popularity, :repetition, :bursts, :sizes] {
      expect report.finding_of("{operation}", kind)
        == Finding { ..alone.finding(kind), operation: "{operation}" }
    }
  }
}

test "naming operations only adds findings, whatever their order and repeats" (
  real: List<Request>,
  generated: List<Request>,
  named: List<Few>,
) {
  report = compare(events_of(real), events_of(generated), lenient(named))
  expect report.findings.filter(finding => finding.operation is none)
    == compare(events_of(real), events_of(generated), lenient()).findings
  expect report == compare(events_of(real), events_of(generated), lenient(named.reversed() + named))
}
