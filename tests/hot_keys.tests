// Tries load tests that send some of their requests to one hot key, and the rest to fresh ones.

import realism { Distribution, Event, Example, Options, Trait, compare, profile }
import ./helpers/plain
import ./helpers/reading { evidence_of, too_easy, too_hard }
import ./helpers/traffic { steady, with_keys }

fn twenty_keys() -> List<Event> { with_keys(steady(), at => "key {at % 20}") }

fn hot_where(is_hot: fn(Int) -> Bool) -> List<Event> {
  with_keys(steady(), at => if is_hot(at) { "hot" } else { "fresh {at}" })
}

fn mostly_hot() -> List<Event> { hot_where(at => at % 4 < 3) }

test "three requests in four on one key are too easy" {
  report = compare(twenty_keys(), mostly_hot())
  expect report.finding(each(:popularity, :repetition)).verdict == too_easy
  expect report.finding(:repetition).evidence?.gap == 74.95

  evidence = evidence_of(report.finding(:popularity))
  expect evidence.gap == 70
  expect evidence.example == Example { what: "requests for the top 1 key", real: 5, generated: 75 }
  expect "{report}".contains(
    "but requests for the top 20 keys are 75.79% of generated, 100.00% of real"
  )
}

test "twenty keys are too easy as well, if it's real traffic that has the fresh ones" {
  report = compare(mostly_hot(), twenty_keys())
  expect report.finding(each(:popularity, :repetition)).verdict == too_easy
  expect report.finding(:repetition).evidence?.gap == 74.95
  expect report.finding(:popularity).evidence?.gap == 70
}

test "a key that's only a little hot leaves a test too hard, and shows once it's over the limit" {
  within = compare(twenty_keys(), hot_where(at => at < 168)).finding(:popularity)
  expect within.verdict == too_hard and within.evidence?.gap == 92.12
  expect within.evidence?.opposite is none

  over = compare(twenty_keys(), hot_where(at => at < 169)).finding(:popularity)
  expect over.verdict == too_hard and over.evidence?.gap == 92.08
  expect over.evidence?.opposite
    == Example { what: "requests for the top 1 key", real: 5, generated: 7.04 }
}

// Each side repeats a cycle of eight requests, so its slices are all alike and 2% is allowed.
type Choice = a | b | c | d | fresh
type Cycle = [Choice; 8]

fn cycled(cycle: Cycle) -> List<Event> {
  with_keys(steady(), at => if cycle[at % 8] is :fresh { "fresh {at}" } else { "{cycle[at % 8]}" })
    .first_items(256)
}

// The most requests by which the first side leads, at any rank or reuse distance.
fn widest_lead(first: Distribution, second: Distribution) -> Int {
  var widest = 0
  for limit in 0..=256 {
    widest = max(widest, first.at_most(limit) - second.at_most(limit + limit / 10))
  }

  widest
}

test "keys that differ most on the easy side are too easy, and those with no easy side aren't" (
  real: Cycle,
  generated: Cycle,
) {
  report = compare(cycled(real), cycled(generated))
  (of_real, of_generated) = (profile(cycled(real)), profile(cycled(generated)))
  for (kind, real_counts, generated_counts) in [
    (Trait.popularity, of_real.popularity, of_generated.popularity),
    (Trait.repetition, of_real.repetition, of_generated.repetition),
  ] {
    easy = widest_lead(generated_counts, real_counts)
    hard = widest_lead(real_counts, generated_counts)
    verdict = report.finding(kind).verdict

    // Five requests in 256 are within what's allowed, and six aren't.
    expect (verdict == :realistic) == (max(easy, hard) <= 5)
    if easy > max(hard, 5) { expect verdict == too_easy }
    if easy == 0 and hard > 5 { expect verdict == too_hard }
  }
}

test "keys that cross several times get the plain model's finding" (real: Cycle, generated: Cycle) {
  report = compare(cycled(real), cycled(generated))
  for kind in [Trait.popularity, :repetition] {
    expect report.finding(kind) == plain.finding(kind, cycled(real), cycled(generated), Options {})
  }
}
