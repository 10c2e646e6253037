import ./percent { Percent }
import ./verdict { Evidence, Observations, Verdict }

fn found(kind: Trait, verdict: Verdict, gap: Percent, allowed: Percent) -> Finding {
  evidence = Evidence { gap, variation: 1, allowed, example: none }
  Finding { kind, verdict, observations: Observations { real: 900, generated: 900 }, evidence }
}

test "unrealistic traits rank by how many times they exceed what's allowed" {
  ranked = Report.ranking([
    found(:sizes, :realistic, 1, 2),
    found(:bursts, :unknown(:real_varies_too_much), 30, 70),
    found(:popularity, :unrealistic(:too_easy), 60, 30),
    found(:operation_mix, :unrealistic(:different), 10, 2),
  ])

  expect ranked.findings.map(each => each.kind) == [:operation_mix, :popularity, :bursts, :sizes]
}

test "an unknown trait keeps a report from passing" {
  fine = found(:sizes, :realistic, 1, 2)
  expect Report.ranking([fine]).passes()
  expect not Report.ranking([fine, found(:bursts, :unknown(:real_varies_too_much), 30, 70)])
    .passes()
}
