// Tests the operation mix, and the order of operations in a session.

import random
import realism { Event, Example, compare }
import ../demo/shop
import ./helpers/flawed_shop { shop_length, with_flaw }
import ./helpers/reading { different, flaws, gaps_of_flaws, only, reasons }
import ./helpers/traffic { hundred_a_second, scripted, with_operations }

test "a different mix of operations is unrealistic" {
  report = compare(
    scripted(["view", "view", "add", "pay"], 800),
    scripted(["view", "view", "view", "view", "add", "pay"], 600),
  )
  finding = report.finding(:operation_mix)
  expect finding.verdict == different
  expect finding.evidence?.gap == 16.66
  expect finding.evidence?.example
    == Example { what: "requests that are view", real: 50, generated: 66.66 }
}

test "the right operations in the wrong order are unrealistic" {
  report = compare(scripted(["view", "add", "pay"], 960), scripted(["pay", "add", "view"], 960))
  expect report.finding(:operation_mix).verdict == :realistic
  expect report.findings[0].kind == :session_order and report.findings[0].evidence?.gap == 100
}

test "the right operations in a random order are unrealistic" {
  var rng = random.new(3), operations = shop.traffic(2, shop_length).map(event => event.operation)
  rng.shuffle(edit operations)
  report = with_flaw((at, event) => Event { ..event, operation: operations[at] })
  expect flaws(report) == only(["session order"], different)
}

test "with an operation for every URL, the example's figures round to nothing" {
  report = compare(
    with_operations(hundred_a_second(240), at => "/a/{at}"),
    with_operations(hundred_a_second(240), at => "/b/{at}"),
  )

  expect flaws(report) == only(["session order", "operation mix"], different)
  expect gaps_of_flaws(report) == [100, 100]
  expect reasons(report, "operation mix")
    == ["requests that are /a/0 are 0.00% of generated, 0.00% of real"]
}
