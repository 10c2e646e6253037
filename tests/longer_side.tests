// Tests that every request of the longer side counts equally in popularity and repetition.

import random
import realism { Event, Options, Percent, Report, Trait, compare }
import ../demo/shop
import ./helpers/flawed_shop { shop_length }
import ./helpers/reading { evidence_of, flaws, gaps_of_flaws, only, too_easy }
import ./helpers/traffic { hundred_a_second, with_keys }

const of_keys: List<Trait> = [:popularity, :repetition]

fn fresh() -> List<Event> { with_hot_seconds(0, after: 0) }

// 240 seconds of new keys, and this many more that go round ten others.
fn with_hot_seconds(count: Size, after: Int) -> List<Event> {
  with_keys(hundred_a_second(240 + count), at => {
    if after <= at / 100 < after + count { "hot {at % 10}" } else { "fresh {at}" }
  })
}

fn gap(report: Report, kind: Trait) -> Percent { evidence_of(report.finding(kind)).gap }

test "nine hot seconds fail a test, whether they're first, in the middle or last" {
  report = compare(fresh(), with_hot_seconds(9, after: each(0, 120, 240)))
  expect flaws(report) == only(["popularity", "repetition"], too_easy) and not report.passes()
  expect 3.4 <= gap(report, each(of_keys)) <= 3.8
}

test "a test that ends with 48 hot seconds fails, though a tenth is allowed" {
  report = compare(fresh(), with_hot_seconds(48, after: 240), Options { negligible_gap: 10 })
  expect flaws(report) == only(["popularity", "repetition"], too_easy) and not report.passes()
  expect 16 <= gap(report, each(of_keys)) <= 20
}

test "nine hot seconds of the real recording are the same gap, which its variation explains" {
  report = compare(with_hot_seconds(9, after: 240), fresh())
  expect report.passes() and gap(report, each(of_keys)) == 3.57
}

// 480 seconds of new keys, but for 24 that repeat the 24 before them.
fn replaying_at(second: Int) -> List<Event> {
  with_keys(hundred_a_second(480), at => {
    "{if second <= at / 100 < second + 24 { at - 2400 } else { at }}"
  })
}

test "a replay counts within a piece, and not across the cut between two" {
  within = compare(fresh(), replaying_at(24))
  expect flaws(within) == only(["repetition", "popularity"], too_easy)
  expect gaps_of_flaws(within) == [5, 4]

  across = compare(fresh(), replaying_at(240))
  expect across.passes() and gap(across, each(of_keys)) == 0
}

// The shorter side has 1,000 requests, and the longer has up to four times as many.
const shorter = 1000
type Longer = Int where shorter < it <= 4 * shorter
type Tenths = Int where 0 <= it <= 10

fn requests(count: Int) -> List<Event> { hundred_a_second(40).first_items(count) }

fn short_with_new_keys() -> List<Event> { with_keys(requests(shorter), at => "{at}") }

// The gap between the two, whichever is the real one.
fn gap_between(short: [Event], long: [Event], kind: Trait) -> Percent {
  gap(if each(true, false) { compare(short, long) } else { compare(long, short) }, kind)
}

// Hot keys can be up to half of the longer side.
test "hot keys count as their share of the longer side, wherever they are" (
  longer: Longer,
  length: Tenths,
  place: Tenths,
) {
  hot = longer * length / 20
  start = (longer - hot) * each(0, place, 10) / 10
  long = with_keys(requests(longer), at => if start <= at < start + hot {
    "hot {at % 2}"
  } else {
    "{at}"
  })

  found = gap_between(short_with_new_keys(), long, each(of_keys))

  // New keys have a thousandth of the shorter side each, and a hot key's first use is no repeat.
  expect 0 <= hot * 10_000 / longer - found.units <= 40
}

test "requests that are replayed count no less at the start or the end than anywhere else" (
  longer: Longer,
  length: Tenths,
  place: Tenths,
) {
  replayed = 1 + length * 45
  short = short_with_new_keys()
  gaps = [0, place, 10].map(tenths => {
    start = replayed + (longer - 2 * replayed) * tenths / 10
    long = with_keys(
      requests(longer),
      at => "{if start <= at < start + replayed { at - replayed } else { at }}",
    )
    report = compare(short, long)
    of_keys.map(kind => gap(report, kind))
  })

  expect gaps[0][1] > 0
  if longer < 2 * shorter { expect gaps.all(other => other == gaps[0]) }

  // A longer side is cut into pieces, which can differ by a request, and a replay can span a cut.
  for end in [gaps[0], gaps[2]] {
    for at in 0..of_keys.size { expect end[at].units >= gaps[1][at].units - 5 }
  }
}

// Evening out the count mustn't favor any part of a stretch, or join the side's end to its start.
type Keys = Int where 1 <= it <= 1200

test "going round the same keys for longer makes no gap" (longer: Longer, keys: Keys) {
  long = with_keys(requests(longer), at => "{at % keys}")
  expect gap_between(long[..shorter], long, each(of_keys)) == 0
}

test "ten hot keys in a random order are the top ten, and no more" (longer: Longer, seed: Int) {
  var rng = random.new(seed)
  hot_in_four = each(3, 4)
  long = with_keys(requests(longer), at => if at % 4 < hot_in_four {
    "hot {rng.below(10)}"
  } else {
    "{at}"
  })

  example = compare(short_with_new_keys(), long).finding(:popularity).evidence?.example
  expect example?.what == "requests for the top 10 keys"
  if hot_in_four == 4 { expect example?.generated == 100 }
}

test "replaying the recording several times, with new keys each time, has no gap in its keys" {
  real = shop.traffic(1, shop_length)
  replays = List.filled_by(shop_length * each(2, 3), at => Event {
    ..real[at % shop_length],
    time: real[at % shop_length].time + 1h * (at / shop_length),
    key: "{real[at % shop_length].key} of run {at / shop_length}",
  })

  expect compare(real, replays).finding(each(:popularity, :repetition)).evidence?.gap == 0
}
