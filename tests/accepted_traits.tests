// Tests accepting a trait, on load tests that differ from the real traffic on purpose.

import realism { Event, Finding, Options, Report, Trait, compare }
import ./helpers/crowded { Few, Request, events_of, lenient }
import ./helpers/payments { judging_pay, paying_one_in, usual, with_payments }
import ./helpers/reading {
  flaws, gaps_of_flaws, is_flaw, label, only, too_easy, too_few, too_hard, varies_too_much,
}

// Moves each session from its own second to the one given.
fn moved(events: [Event], second_of: fn(Int) -> Int) -> List<Event> {
  events.map(event => Event { ..event, time: Moment.from_seconds(second_of(event.time.seconds())) })
}

fn half_as_fast() -> List<Event> { moved(usual(), session => session * 2) }

fn twice_as_fast() -> List<Event> { moved(usual(), session => session / 2) }

fn judged(generated: [Event], accepted: List<Trait>) -> Report {
  compare(usual(), generated, Options { accepted })
}

fn marked(report: Report) -> List<Text> {
  report.findings.filter(finding => finding.is_accepted).map(label)
}

test "half the rate passes once the rate is accepted, and is still first" {
  report = judged(half_as_fast(), [:rate])
  expect flaws(report) == only(["rate"], too_easy) and gaps_of_flaws(report) == [49.89]
  expect report.findings[0].kind == :rate
  expect report.passes() and marked(report) == ["rate"]
  expect "{report}".lines()[1].starts_with("rate           too easy (accepted)  49.89%")
  expect "{report}".contains("requests per 1s are 50.1 in generated, 100 in real")
}

test "accepting another trait doesn't excuse the rate" {
  report = judged(half_as_fast(), [:sizes])
  expect not report.passes() and marked(report) == [] and not "{report}".contains("accepted")
}

test "twice the rate needs its bursts accepted too" {
  report = judged(twice_as_fast(), [:rate])
  expect flaws(report) == only(["bursts", "rate"], too_hard) and gaps_of_flaws(report) == [100, 50]
  expect not report.passes() and marked(report) == ["rate"]

  both = judged(twice_as_fast(), [:bursts, :rate])
  expect both.passes() and judged(twice_as_fast(), [:rate, :bursts, :rate]) == both
}

test "accepting a trait covers a named operation's finding" {
  report = judging_pay(twice_as_fast(), [:bursts, :rate])
  expect flaws(report) == only(["bursts", "bursts of pay", "rate"], too_hard)
  expect gaps_of_flaws(report) == [100, 100, 50]
  expect report.passes() and marked(report) == ["bursts", "bursts of pay", "rate"]
  expect report.findings[..3].all(finding => finding.is_accepted)
}

test "a flaw that wasn't intended still fails the report" {
  one_key = with_payments(event => Event { ..event, key: "order 0" })
  report = judging_pay(moved(one_key, session => session * 2), [:rate])
  expect flaws(report) == only(["repetition of pay", "popularity of pay", "rate"], too_easy)
  expect gaps_of_flaws(report) == [99.58, 90, 49.89]
  expect not report.passes() and marked(report) == ["rate"]
}

test "an omission is accepted with its trait" {
  report = judged(usual().map(event => Event { ..event, size: 300 }), [:sizes])
  expect flaws(report) == only(["sizes"], too_easy) and gaps_of_flaws(report) == [100]
  expect report.passes() and marked(report) == ["sizes"]
  expect "{report}".lines()[1].starts_with("sizes          too easy (accepted)  100.00%")
  expect "{report}".contains("sizes above 300 are never generated")
}

test "an operation's share is accepted with the operation mix" {
  report = judging_pay(paying_one_in(4), [:operation_mix])
  expect flaws(report) == only(["share of pay"], too_easy) and gaps_of_flaws(report) == [75]
  expect report.passes() and marked(report) == ["share of pay"]
  expect "{report}".lines()[1].starts_with("share of pay          too easy (accepted)  75.00%")
}

test "accepting traits that are realistic changes nothing" {
  report = judged(usual(), [:bursts, :rate])
  expect report.passes() and report == compare(usual(), usual())
  expect "{report}" == "{compare(usual(), usual())}"
}

test "a large gap is accepted though the real recording varies as much" {
  // The real traffic slows to a third of its rate halfway through, and the test never does.
  real = moved(usual(), session => session + 2 * max(session - 120, 0))
  expect not compare(real, usual()).passes()

  report = compare(real, usual(), Options { accepted: [:rate] })
  expect flaws(report) == only(["rate"], varies_too_much) and gaps_of_flaws(report) == [49.79]
  expect report.passes() and marked(report) == ["rate"]
}

test "too few observations fail the report, though their trait is accepted" {
  // At ten times the rate, there are only 24 busy seconds.
  rushed = moved(usual(), session => session / 10)
  report = judged(rushed, [:bursts, :rate])
  expect flaws(report) == only(["bursts", "rate"], too_few) and gaps_of_flaws(report) == []
  expect not report.passes() and marked(report) == []
  expect compare(usual(), rushed, Options { min_observations: 24, accepted: [:bursts, :rate] })
    .passes()
}

test "accepting every trait passes neither an empty test nor a misspelled name" {
  expect not judged([], copy Trait.all).passes()
  expect not compare(usual(), usual(), Options { operations: ["Pay"], accepted: copy Trait.all })
    .passes()
}

fn accepting(accepted: List<Trait>, named: [Few]) -> Options {
  Options { ..lenient(named), accepted }
}

test "accepting traits only marks findings, whatever their order and repeats" (
  real: List<Request>,
  generated: List<Request>,
  named: List<Few>,
  accepted: List<Trait>,
) {
  (a, b) = (events_of(real), events_of(generated))
  report = compare(a, b, accepting(accepted, named))
  expect report.findings.map(finding => Finding { ..finding, is_accepted: false })
    == compare(a, b, lenient(named)).findings
  expect report == compare(a, b, accepting(accepted.reversed() + accepted, named))
}

test "a report passes once every flawed trait is accepted, unless it has too few observations" (
  real: List<Request>,
  generated: List<Request>,
  named: List<Few>,
  others: List<Trait>,
) {
  (a, b) = (events_of(real), events_of(generated))
  flaws = compare(a, b, lenient(named)).findings.filter(is_flaw)
  enough = flaws.map(finding => finding.kind) + others
  expect compare(a, b, accepting(enough, named)).passes()
    == flaws.all(finding => finding.evidence is not none)

  for flaw in flaws {
    expect not compare(a, b, accepting(enough.filter(kind => kind != flaw.kind), named)).passes()
  }
}
