import ./percent { Percent }
import ./verdict { Observations, Verdict }

fn found(kind: Trait, verdict: Verdict, gap: Percent, allowed: Percent) -> Finding {
  evidence = Evidence { gap, variation: 1, allowed, example: none }
  Finding { kind, verdict, observations: Observations { real: 900, generated: 900 }, evidence }
}

test "unrealistic traits rank by how many times they exceed what's allowed" {
  ranked = Report.ranking([
    found(:sizes, :realistic, 1, 2),
    found(:bursts, :unknown(:real_varies_too_much), 30, 70),
    found(:popularity, :unrealistic(:too_easy), 60, 30),
    found(:operation_mix, :unrealistic(:different), 10, 2),
  ])

  expect ranked.findings.map(each => each.kind) == [:operation_mix, :popularity, :bursts, :sizes]
}

test "an unknown trait keeps a report from passing" {
  fine = found(:sizes, :realistic, 1, 2)
  expect Report.ranking([fine]).passes()
  expect not Report.ranking([fine, found(:bursts, :unknown(:real_varies_too_much), 30, 70)])
    .passes()
}

expect Report { findings: [] }.passes()

test "the text says why a trait is unknown" {
  few = Finding {
    kind: :sizes,
    verdict: :unknown(:too_few_observations),
    observations: Observations { real: 5, generated: 0 },
    evidence: none,
  }

  expect "{Report.ranking([few, found(:bursts, :unknown(:real_varies_too_much), 30, 70)])}" == """
    trait   verdict     gap  allowed
    bursts  unknown  30.00%   70.00%
    sizes   unknown

    bursts:  the real recording's own slices vary by 1.00%, so try a steadier part of it
    sizes:   too few observations (5 real, 0 generated)
    """
}

test "an operation's name can't add a line to the text" {
  evidence = Evidence { gap: 1, variation: 1, allowed: 2, example: none, omission: "a\nb\u{1b}" }
  finding = Finding { ..found(:operation_mix, :unrealistic(:too_easy), 1, 2), evidence }
  expect "{Report.ranking([finding])}".ends_with("a\u{fffd}b\u{fffd} are never generated")
}

test "the text names each verdict, and explains only those that don't pass" {
  example = Example { what: "reads", real: 40, generated: 70 }
  evidence = Evidence { gap: 30, variation: 5, allowed: 10, example }
  within = Evidence { ..evidence, allowed: 30 }
  base = Finding { ..found(:sizes, :realistic, 1, 2), evidence }
  report = Report {
    findings: [
      Finding { ..base, kind: :popularity, verdict: :unrealistic(:too_easy) },
      Finding { ..base, kind: :repetition, verdict: :unrealistic(:too_hard) },
      Finding { ..base, kind: :operation_mix, verdict: :unrealistic(:different) },
      Finding {
        ..base,
        kind: :session_order,
        verdict: :unrealistic(:too_easy),
        evidence: Evidence { ..within, omission: "writes" },
      },
      Finding { ..base, kind: :bursts, verdict: :unknown(:real_varies_too_much), evidence: within },
      found(:sizes, :realistic, 1, 2),
    ],
  }

  expect "{report}" == """
    trait          verdict       gap  allowed
    popularity     too easy   30.00%   10.00%
    repetition     too hard   30.00%   10.00%
    operation mix  different  30.00%   10.00%
    session order  too easy   30.00%   30.00%
    bursts         unknown    30.00%   30.00%
    sizes          realistic   1.00%    2.00%

    popularity:     reads are 70.00% of generated, 40.00% of real
    repetition:     reads are 70.00% of generated, 40.00% of real
    operation mix:  reads are 70.00% of generated, 40.00% of real
    session order:  writes are never generated
    bursts:         the real recording's own slices vary by 5.00%, so try a steadier part of it
    """
}

test "an accepted finding is marked after its verdict, and keeps its reasons" {
  example = Example { what: "reads", real: 40, generated: 70 }
  evidence = Evidence { gap: 30, variation: 5, allowed: 10, example }
  report = Report.ranking([
    Finding { ..found(:repetition, :unrealistic(:too_hard), 30, 10), evidence },
    Finding { ..found(:popularity, :unrealistic(:too_easy), 30, 10), evidence },
    found(:bursts, :unknown(:real_varies_too_much), 30, 70),
    found(:sizes, :realistic, 1, 2),
  ])

  expect "{report.accepting(Options { accepted: [:repetition, :bursts, :sizes] })}" == """
    trait       verdict                 gap  allowed
    repetition  too hard (accepted)  30.00%   10.00%
    popularity  too easy             30.00%   10.00%
    bursts      unknown (accepted)   30.00%   70.00%
    sizes       realistic             1.00%    2.00%

    repetition:  reads are 70.00% of generated, 40.00% of real
    popularity:  reads are 70.00% of generated, 40.00% of real
    bursts:      the real recording's own slices vary by 1.00%, so try a steadier part of it
    """
}

test "the worse of two traits is first, however slight the difference" {
  // These are 1.00010002 and 1.00010001 times what's allowed, and no two multiples are closer.
  worse = found(:sizes, :unrealistic(:too_easy), 99.99, 99.98)
  better = found(:bursts, :unrealistic(:too_easy), 100, 99.99)
  expect Report.ranking([better, worse]).findings == [worse, better]
}

fn of(operation: Str, finding: Finding) -> Finding { Finding { ..finding, operation } }

test "on a tie the whole traffic is first, and then the operations by name" {
  tied = found(:sizes, :unrealistic(:too_easy), 10, 2)
  worse = of("view", found(:bursts, :unrealistic(:too_easy), 10.01, 2))
  expect Report.ranking([
    of("pay", tied),
    of("add", tied),
    of("", tied),
    tied,
    of("Z", tied),
    worse,
  ]).findings == [worse, tied, of("", tied), of("Z", tied), of("add", tied), of("pay", tied)]
}

test "a finding is asked for by its trait, and its operation if it has one" {
  whole = found(:sizes, :realistic, 1, 2)
  own = of("pay", found(:sizes, :unrealistic(:too_easy), 10, 2))
  report = Report.ranking([whole, own])
  expect report.finding(:sizes) == whole and report.finding_of("pay", :sizes) == own
  expect report.finding_of(each("Pay", "pay ", "view", ""), :sizes) is none
  expect report.finding_of("pay", :bursts) is none
}

test "an operation's rows and reasons name it" {
  finding = of("pay", found(:bursts, :unknown(:real_varies_too_much), 30, 70))
  expect "{Report.ranking([finding, found(:sizes, :realistic, 1, 2)])}" == """
    trait          verdict       gap  allowed
    bursts of pay  unknown    30.00%   70.00%
    sizes          realistic   1.00%    2.00%

    bursts of pay:  the real recording's own slices vary by 1.00%, so try a steadier part of it
    """
}

// Whether the text has a heading, a row, a blank line and a reason, and nothing unsafe in those.
fn is_shown_safely(name: Str) -> Bool {
  report = Report.ranking([of(name, found(:bursts, :unknown(:real_varies_too_much), 30, 70))])
  lines = "{report}".split('\n').map(line => line.char_list())
  lines.size == 4 and lines.all(line => not line.any(char => char.is_unsafe_to_print()))
}

test "no name can control the terminal" (name: Text) { expect is_shown_safely(name) }

test "nor can a name with any of the characters that are unsafe to print" {
  unsafe = List
    .filled_by(0x11_0000, code => Char.of(u32(code)))
    .filter_map(char => char)
    .filter(char => char.is_unsafe_to_print())
  expect unsafe.filter(char => not is_shown_safely("a{char}b")).map(char => Int(char)) == []
}
