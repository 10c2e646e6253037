// Tests that leaving out what real traffic regularly has is too easy, however small the gap.

import realism { Event }
import ./helpers/flawed_shop { with_flaw }
import ./helpers/reading { evidence_of, flaws, only, too_easy }

test "never paying is too easy, though few requests are payments" {
  report = with_flaw((_, event) => if event.operation == "pay" {
    Event { ..event, operation: "view" }
  } else {
    event
  })

  evidence = evidence_of(report.finding(:operation_mix))
  expect evidence.gap < evidence.allowed and evidence.omission == "requests that are pay"
  expect flaws(report) == only(["operation mix", "session order"], too_easy)
}

test "leaving out the few largest sizes is too easy" {
  report = with_flaw((_, event) => Event { ..event, size: min(event.size, 12_000) })
  evidence = evidence_of(report.finding(:sizes))
  expect evidence.gap < evidence.allowed and evidence.omission == "sizes above 12,000"
  expect flaws(report) == only(["sizes"], too_easy)
}
