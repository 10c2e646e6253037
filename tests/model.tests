// Checks the public functions on small, crowded recordings, against plain readings of SPEC.md.

import realism { Event, Finding, Options, Pair, Trait, compare, profile }
import ./helpers/plain
import ./helpers/reading { is_flaw, too_few }

// With so few values, times often tie, and keys and sessions often repeat.
type Few = Int where 0 <= it < 4
type Tick = Int where -6 <= it <= 6
data Request { tick: Tick, session: Few, operation: Few, key: Few, size: Size }

fn events_of(requests: [Request]) -> List<Event> {
  requests.map(request => Event {
    time: Moment.from_ms(request.tick * 400),
    session: "{request.session}",
    operation: "{request.operation}",
    key: "{request.key}",
    size: request.size,
  })
}

fn in_order(requests: [Request]) -> List<Event> {
  events_of(requests).sorted_by(event => event.time)
}

// These let a handful of events be judged.
fn lenient(named: [Few] = []) -> Options {
  Options { slices: 2, min_observations: 1, operations: named.map(operation => "{operation}") }
}

test "a profile counts the events, sessions and keys" (requests: List<Request>) {
  found = profile(events_of(requests))
  expect found.events == requests.size
  expect found.sessions == Set.of(requests.map(request => request.session)).size
  expect found.keys == Set.of(requests.map(request => request.key)).size
}

test "sizes and their percentiles are those of a sorted list" (requests: List<Request>) {
  sizes = requests.map(request => Int(request.size)).sorted()
  found = profile(events_of(requests)).sizes
  for limit in sizes {
    expect found.at_most(limit) == sizes.count(size => size <= limit)
  }

  for percent in 1..=100 {
    expect found.percentile(percent) == sizes.get((sizes.size * percent).ceil_div(100) - 1)
  }
}

test "operations and pairs are those of each session, read alone" (requests: List<Request>) {
  var operations = Map<Text, Int>(), pairs = Map<Pair, Int>()
  for session in 0..4 {
    own = in_order(requests).filter(event => event.session == "{session}")
    for event in own { operations.increment(event.operation) }
    for at in 1..own.size {
      pairs.increment(Pair { first: own[at - 1].operation, next: own[at].operation })
    }
  }

  found = profile(events_of(requests))
  expect found.operations == operations and found.pairs == pairs
}

test "repetition counts the other keys since the last use" (requests: List<Request>) {
  keys = in_order(requests).map(event => event.key)
  var distances = List<Int>()
  for at, key in keys {
    before = keys[..at].find_last_where(other => other == key) else continue
    distances.push(Set.of(keys[before + 1..at]).size)
  }

  found = profile(events_of(requests)).repetition
  for limit in 0..4 {
    expect found.at_most(limit) == distances.count(each => each <= limit)
  }
}

test "popularity adds up the most requested keys" (requests: List<Request>) {
  counts = List.filled_by(4, key => requests.count(request => request.key == key)).sorted()
  found = profile(events_of(requests)).popularity
  for top in 0..=4 { expect found.at_most(top) == counts.last_items(top).sum() }
}

test "bursts count the requests that share a second" (requests: List<Request>) {
  start = requests.map(request => Int(request.tick)).min() else return
  seconds = requests.map(request => (request.tick - start) * 400 / 1000)
  found = profile(events_of(requests)).bursts
  for limit in 0..=seconds.size {
    expect found.at_most(limit)
      == seconds.count(own => seconds.count(other => other == own) <= limit)
  }
}

test "a recording passes against itself once each trait has observations" (
  requests: List<Request>,
) {
  events = events_of(requests)
  found = profile(events)
  has_enough = found.pairs.values().sum() >= 2 and found.duration >= 1s
  expect compare(events, events, lenient()).passes() == has_enough
}

test "a recording's named operations match themselves" (requests: List<Request>, named: List<Few>) {
  for finding in compare(events_of(requests), events_of(requests), lenient(named)).findings {
    if finding.observations.real >= 2 {
      expect finding.verdict == :realistic and finding.evidence?.gap == 0
    } else {
      expect finding.verdict == too_few
    }
  }
}

test "new names and a new date change no report" (
  real: List<Request>,
  generated: List<Request>,
  named: List<Few>,
) {
  // This reverses the order of the names, and makes each side's differ from the other's.
  renamed = generated.map(request => Request {
    ..request,
    session: 3 - request.session,
    key: 3 - request.key,
  })

  moved = events_of(renamed)
    .map(event => Event { ..event, time: event.time + 900_000h + 123ms, key: "new {event.key}" })

  expect compare(events_of(real), moved, lenient(named))
    == compare(events_of(real), events_of(generated), lenient(named))
}

test "a crowded comparison is the plain model's" (real: List<Request>, generated: List<Request>) {
  report = compare(events_of(real), events_of(generated), lenient())
  for kind in Trait.all {
    expect report.finding(kind)
      == plain.finding(kind, events_of(real), events_of(generated), lenient())
  }
}

test "a crowded comparison of one operation is the plain model's" (
  real: List<Request>,
  generated: List<Request>,
  named: Few,
) {
  report = compare(events_of(real), events_of(generated), lenient([named]))
  for kind in Trait.all {
    expect report.finding_of("{named}", kind)
      == plain.finding_of("{named}", kind, events_of(real), events_of(generated), lenient())
  }
}

test "a named operation's keys, bursts and sizes are those of its requests alone" (
  real: List<Request>,
  generated: List<Request>,
  named: List<Few>,
) {
  report = compare(events_of(real), events_of(generated), lenient(named))
  for operation in Set.of(named) {
    alone = compare(
      events_of(real.filter(request => request.operation == operation)),
      events_of(generated.filter(request => request.operation == operation)),
      lenient(),
    )

    for kind in [Trait.popularity, :repetition, :bursts, :sizes] {
      expect report.finding_of("{operation}", kind)
        == Finding { ..alone.finding(kind), operation: "{operation}" }
    }
  }
}

test "naming operations only adds findings, whatever their order and repeats" (
  real: List<Request>,
  generated: List<Request>,
  named: List<Few>,
) {
  report = compare(events_of(real), events_of(generated), lenient(named))
  expect report.findings.filter(finding => finding.operation is none)
    == compare(events_of(real), events_of(generated), lenient()).findings
  expect report == compare(events_of(real), events_of(generated), lenient(named.reversed() + named))
}

fn accepting(accepted: List<Trait>, named: [Few]) -> Options {
  Options { ..lenient(named), accepted }
}

test "accepting traits only marks findings, whatever their order and repeats" (
  real: List<Request>,
  generated: List<Request>,
  named: List<Few>,
  accepted: List<Trait>,
) {
  (a, b) = (events_of(real), events_of(generated))
  report = compare(a, b, accepting(accepted, named))
  expect report.findings.map(finding => Finding { ..finding, is_accepted: false })
    == compare(a, b, lenient(named)).findings
  expect report == compare(a, b, accepting(accepted.reversed() + accepted, named))
}

test "a report passes once every flawed trait is accepted, unless it has too few observations" (
  real: List<Request>,
  generated: List<Request>,
  named: List<Few>,
  others: List<Trait>,
) {
  (a, b) = (events_of(real), events_of(generated))
  flaws = compare(a, b, lenient(named)).findings.filter(is_flaw)
  enough = flaws.map(finding => finding.kind) + others
  expect compare(a, b, accepting(enough, named)).passes()
    == flaws.all(finding => finding.evidence is not none)

  for flaw in flaws {
    expect not compare(a, b, accepting(enough.filter(kind => kind != flaw.kind), named)).passes()
  }
}

test "any events and options give a report" (
  real: List<Event>,
  generated: List<Event>,
  options: Options,
) {
  expect compare(real, generated, options).findings.size == 7 + 6 * Set.of(options.operations).size
  expect "{compare(real, generated, lenient())}".lines().size >= 8
}

test "two empty recordings leave every trait unknown" {
  report = compare([], [])
  expect report.findings.all(finding => finding.verdict == too_few)
  expect not report.passes()
}
