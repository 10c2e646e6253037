fn event(ms: Int, session: Str, operation: Str, key: Str, size: Size) -> Event {
  Event { time: Moment.from_ms(ms), session, operation, key, size }
}

fn two_shoppers() -> List<Event> {
  [
    event(2500, "ann", "pay", "hat", 900),
    event(0, "ann", "view", "hat", 100),
    event(100, "bob", "view", "cap", 100),
    event(200, "bob", "view", "bag", 100),
    event(1000, "ann", "view", "cap", 300),
  ]
}

test "a profile counts operations, and pairs in time order within each session" {
  found = profile(two_shoppers())
  expect (found.events, found.sessions, found.keys, found.duration) == (5, 2, 3, 2.5s)
  expect found.operations == Map.of_pairs([("view", 4), ("pay", 1)])
  expect found.pairs == Map.of_pairs([
    (Pair { first: "view", next: "view" }, 2),
    (Pair { first: "view", next: "pay" }, 1),
  ])
}

test "an empty recording has an empty profile" {
  found = profile([])
  expect (found.events, found.sessions, found.keys, found.duration) == (0, 0, 0, 0s)
  expect found.operations.is_empty() and found.pairs.is_empty()
}

test "a profile has the keys' popularity and repetition" {
  // In time order, the keys are hat, cap, bag, cap and hat.
  found = profile(two_shoppers())
  expect [1, 2, 3].map(rank => found.popularity.at_most(rank)) == [2, 4, 5]
  expect [0, 1, 2].map(others => found.repetition.at_most(others)) == [0, 1, 2]
}

test "a profile has bursts and sizes" {
  found = profile(two_shoppers())
  expect [1, 2, 3].map(load => found.bursts.at_most(load)) == [2, 2, 5]
  expect profile(two_shoppers(), 2s).bursts.percentile(100) == 4
  expect found.sizes.percentile(50) == 100 and found.sizes.percentile(100) == 900
}

// Ten requests a second, in sessions that each run the script once.
fn scripted(script: [Str], count: Size) -> List<Event> {
  List.filled_by(count, at => {
    event(at * 100, "user {at / script.size}", script[at % script.size], "item {at}", 100)
  })
}

test "a different mix of operations is unrealistic" {
  report = compare(
    scripted(["view", "view", "add", "pay"], 800),
    scripted(["view", "view", "view", "view", "add", "pay"], 600),
  )
  finding = report.finding(:operation_mix)
  expect finding.verdict == :unrealistic(:different)
  expect finding.evidence?.gap == 16.66
  expect finding.evidence?.example
    == Example { what: "requests that are view", real: 50, generated: 66.66 }
}

test "the right operations in the wrong order are unrealistic" {
  report = compare(scripted(["view", "add", "pay"], 960), scripted(["pay", "add", "view"], 960))
  expect report.finding(:operation_mix).verdict == :realistic
  expect report.findings[0].kind == :session_order and report.findings[0].evidence?.gap == 100
}

test "sessions of one request leave the order unknown" {
  report = compare(scripted(["view", "view"], 800), scripted(["view"], 800))
  finding = report.finding(:session_order)
  expect finding.verdict == :unknown(:too_few_observations) and not report.passes()
  expect finding.observations == Observations { real: 400, generated: 0 }
}

test "a shorter burst interval shows spikes that a second hides" {
  steady = scripted(["view"], 3000)
  clumped = steady.map(each => Event { ..each, time: each.time.round_down(1s) })
  expect compare(clumped, steady).finding(:bursts).verdict == :realistic

  finding = compare(clumped, steady, Options { burst_interval: 100ms }).finding(:bursts)
  expect finding.verdict == :unrealistic(:too_easy)
  expect finding.observations == Observations { real: 300, generated: 3000 }
  expect finding.evidence?.omission == "loads above 1 per 100ms"
}

test "many events in a few seconds leave the bursts unknown" {
  report = compare(scripted(["view", "pay"], 3000), scripted(["view", "pay"], 290))
  finding = report.finding(:bursts)
  expect finding.verdict == :unknown(:too_few_observations) and not report.passes()
  expect finding.observations == Observations { real: 300, generated: 29 }
}

test "the default options are those in README.md" {
  expect Options {} == Options {
    slices: 8,
    min_observations: 30,
    burst_interval: 1s,
    negligible_gap: 2,
    max_passing_gap: 25,
    operations: [],
    accepted: [],
  }
}
