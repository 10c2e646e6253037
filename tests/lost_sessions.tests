// Tries load tests that give some of their requests a session of their own.

import realism { Event, Options, compare }
import ./helpers/reading {
  different, evidence_of, flaws, gaps_of_flaws, is_flaw, only, reasons, too_easy, too_few,
}
import ./helpers/traffic { changed, hundred_a_second, with_operations }

const script: List<Text> = ["login", "view", "add", "pay"]

// 6,000 sessions run the script in turn. Each request of one that isn't kept has its own session.
fn keeping(is_kept: fn(Int) -> Bool) -> List<Event> {
  changed(hundred_a_second(240), (at, event) => Event {
    ..event,
    session: if is_kept(at / 4) { "user {at / 4}" } else { "lost {at}" },
    operation: script[at % 4],
  })
}

fn whole() -> List<Event> { keeping(_ => true) }

fn allowing_half() -> Options { Options { negligible_gap: 50, max_passing_gap: 50 } }

test "a test that keeps thirty sessions of 6,000 is too easy" {
  report = compare(whole(), keeping(session => session < 30))
  expect flaws(report) == only(["session order"], too_easy) and not report.passes()
  expect report.finding(:session_order).evidence?.gap == 99.5
  expect reasons(report, "session order")
    == ["requests that continue a session are 0.37% of generated, 75.00% of real"]
}

test "half of the real pairs is too easy, and any more is no gap" {
  half = compare(whole(), keeping(session => session % 2 == 0))
  expect flaws(half) == only(["session order"], too_easy)
  expect half.finding(:session_order).evidence?.gap == 50

  more = compare(whole(), keeping(session => session % 2 == 0 or session == 1))
  expect more.passes() and more.finding(:session_order).evidence?.gap == 0
}

test "a loss is judged as any gap is, and only for the whole traffic" {
  half = keeping(session => session % 2 == 0)
  expect compare(whole(), half, allowing_half()).passes()
  expect compare(whole(), half, Options { accepted: [:session_order] }).passes()
  expect compare(half, whole()).passes()

  named = compare(whole(), half, Options { operations: script })
  expect named.findings.filter(is_flaw) == [named.finding(:session_order)]
}

test "pairs that are wrong as well keep their gap and their example" {
  // Each session that's kept logs in twice, and then pays twice.
  generated = keeping(session => session % 2 == 0).map(event => Event {
    ..event,
    operation: if event.operation is "login" | "view" { "login" } else { "pay" },
  })

  real = whole().map(event => Event {
    ..event,
    operation: if event.operation is "login" | "add" { "login" } else { "pay" },
  })

  report = compare(real, generated)
  expect flaws(report) == only(["session order"], too_easy)
  expect report.finding(:session_order).evidence?.gap == 66.66
  expect reasons(report, "session order") == [
    "requests that continue a session are 37.50% of generated, 75.00% of real",
    "steps from login to pay are 33.33% of generated, 66.66% of real",
    "steps from pay to login are never generated",
  ]
}

// Every other session is lost, and those that are kept run the script that they're given.
fn keeping_half(script_of: fn(Int) -> List<Text>) -> List<Event> {
  with_operations(keeping(session => session % 2 == 0), at => {
    if at / 4 % 2 == 0 { script_of(at / 4)[at % 4] } else { script[at % 4] }
  })
}

test "wrong pairs are too easy beside a loss that's too large, and different if it's allowed" {
  generated = keeping_half(session => if session == 0 { script } else { script.reversed() })
  for (options, verdict) in [(Options {}, too_easy), (allowing_half(), different)] {
    report = compare(whole(), generated, options)
    expect flaws(report) == only(["session order"], verdict) and gaps_of_flaws(report) == [99.96]
    expect not report.passes()
      and reasons(report, "session order") == [
        "requests that continue a session are 37.50% of generated, 75.00% of real",
        "steps from login to view are 0.01% of generated, 33.33% of real",
      ]
  }
}

test "a step that's never generated is too easy, and the only reason if the loss is allowed" {
  report = compare(whole(), keeping_half(_ => ["login", "view", "add", "add"]), allowing_half())
  expect flaws(report) == only(["session order"], too_easy)
  expect reasons(report, "session order") == ["steps from add to pay are never generated"]

  evidence = evidence_of(report.finding(:session_order))
  expect evidence.gap == 50 and evidence.allowed == 50
  expect evidence.lost_sessions.map(figures => (figures.generated, figures.real)) == (37.5, 75)
}

// Each side repeats a cycle of eight requests, so its slices are all alike and 2% is allowed. A
// cycle's sessions end with it.
type Session = a | b | c | own
data Request { session: Session, is_write: Bool }
type Cycle = [Request; 8]

fn cycled(cycle: Cycle, times: Size) -> List<Event> {
  changed(hundred_a_second(times * 2), (at, event) => {
    request = cycle[at % 8]
    Event {
      ..event,
      session: if request.session is :own { "own {at}" } else { "{request.session} {at / 8}" },
      operation: if request.is_write { "write" } else { "read" },
    }
  })
}

fn pairs_in(cycle: Cycle) -> Int {
  shared = cycle.map(request => request.session).filter(session => session != :own)
  shared.size - Set.of(shared).size
}

test "half the real pairs per request or fewer are too easy, in any order and at any length" (
  real: Cycle,
  generated: Cycle,
) {
  (real_pairs, pairs) = (pairs_in(real), pairs_in(generated))
  if pairs * 2 > real_pairs { return }

  report = compare(cycled(real, 16), cycled(generated, each(2, 16, 40)))
  finding = report.finding(:session_order)
  if pairs == 0 {
    expect finding.verdict == too_few
    return
  }

  evidence = evidence_of(finding)
  expect finding.verdict == too_easy
  expect evidence.gap.units >= (real_pairs - pairs) * 10_000 / real_pairs
}
