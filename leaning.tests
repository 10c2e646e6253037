// Tests which way a trait leans when it's off in both directions, and which examples it shows.

import ./realism { Distribution, Event, Example, Options, Report, Trait, compare, profile }
import ./tests/helpers/plain
import ./tests/helpers/reading { evidence_of, flaws, only, reasons, too_easy, too_hard }
import ./tests/helpers/traffic {
  hundred_a_second, in_seconds, seconds, steady, with_keys, with_sizes,
}

// Each surplus is a share and the value where it shows. `easy` has those of the generated traffic.
fn shift_of(easy: [(Percent, Int)], hard: [(Percent, Int)]) -> Shift {
  Shift {
    lower: easy.map(((share, value)) => Surplus { share, value }),
    higher: hard.map(((share, value)) => Surplus { share, value }),
  }
}

// In the tests that use this, a gap of 20% is allowed.
fn lean(difference: Difference, omission: Text? = none) -> Lean {
  lean_of(difference, Evidence { gap: 0, variation: 10, allowed: 20, example: none, omission })
}

fn of_sizes(easy: [(Percent, Int)], hard: [(Percent, Int)]) -> Lean {
  lean(:in_amounts(shift_of(easy, hard)))
}

fn of_keys(easy: [(Percent, Int)], hard: [(Percent, Int)]) -> Lean {
  lean(:in_keys(shift_of(easy, hard)))
}

test "an omission is too easy, whatever else is off" {
  harder = shift_of(easy: [], hard: [(60, 5)])
  differences: List<Difference> = [:in_mix, :in_sessions(20), :in_keys(harder), :in_amounts(harder)]
  for difference in differences {
    expect lean(difference) != :too_easy and lean(difference, omission: "writes") == :too_easy
  }
}

test "the only direction that's over what's allowed decides, whatever is at the top" {
  top = each<Percent>(10, 10.01, 20)
  expect of_sizes(easy: [(top, 900)], hard: [(60, 5)]) == :too_hard
  expect of_sizes(easy: [(60, 5)], hard: [(top, 900)]) == :too_easy
}

test "keys are too easy if that side is over the hard side, and over what's allowed" {
  expect of_keys(easy: [(60.01, 5)], hard: [(60, 900)]) == :too_easy
  expect of_keys(easy: [(60, 5)], hard: [(60, 900)]) == :too_hard
  expect of_keys(easy: [(20.01, 5)], hard: [(15, 900)]) == :too_easy
  expect of_keys(easy: [(20, 5)], hard: [(15, 900)]) == :too_hard
  expect of_sizes(easy: [(60.01, 5)], hard: [(60, 900)]) == :too_hard
}

test "if both directions are too far off, the highest that's over half of what's allowed decides" {
  expect of_sizes(easy: [(30, 1), (10.01, 900)], hard: [(60, 5)]) == :too_easy
  expect of_sizes(easy: [(30, 1), (10, 900)], hard: [(60, 5)]) == :too_hard
  expect of_sizes(easy: [(60, 5)], hard: [(30, 1), (10.01, 900)]) == :too_hard
  expect of_sizes(easy: [(60, 5)], hard: [(30, 1), (10, 900)]) == :too_easy
}

test "if neither is, the top decides once both are over half, and until then the wider does" {
  expect of_sizes(easy: [(10.01, 900)], hard: [(20, 5)]) == :too_easy
  expect of_sizes(easy: [(10, 900)], hard: [(20, 5)]) == :too_hard
  expect of_sizes(easy: [(20, 5)], hard: [(10.01, 900)]) == :too_hard
  expect of_sizes(easy: [(20, 5)], hard: [(10, 900)]) == :too_easy
}

// The first 30 requests of each second are large, but in the first 30 seconds `early` of them are.
fn partly_large(duration: Size, early: Int, small: Size) -> List<Event> {
  with_sizes(hundred_a_second(duration), at => {
    large = if at < 3000 { early } else { 30 }
    if at % 100 < large { 100_000 } else { small }
  })
}

test "far smaller payloads are too easy, though a few more are large" {
  report = compare(partly_large(240, 32, 1000), partly_large(30, 32, 10))
  expect flaws(report) == only(["sizes"], too_easy)
  expect report.finding(:sizes).evidence?.gap == 68
  expect reasons(report, "sizes")
    == ["requests with a size of up to 10 are 68.00% of generated, 0.00% of real"]
}

test "far larger payloads are too hard, though a few less are large" {
  report = compare(partly_large(240, 28, 1000), partly_large(30, 28, 10_000))
  expect flaws(report) == only(["sizes"], too_hard)
  expect report.finding(:sizes).evidence?.gap == 70.25
  expect reasons(report, "sizes")
    == ["requests with a size of up to 1,000 are 0.00% of generated, 70.25% of real"]
}

test "a tenth of the load is too easy, though its first second is busier than any real one" {
  generated = in_seconds([0], 110) + in_seconds(seconds(1000), 10)
  report = compare(in_seconds(seconds(240), 100), generated)
  expect flaws(report) == only(["bursts", "rate"], too_easy)
  expect report.finding(:bursts).evidence?.gap == 98.81
  expect report.finding(:rate).evidence?.gap == 89.89
}

// In every 200 requests, `small` are small, `small_or_medium` aren't large, and the rest are. All
// slices are alike, so 2% is allowed, which is four of them.
fn in_three_sizes(small: Int, small_or_medium: Int) -> List<Event> {
  with_sizes(hundred_a_second(16), at => {
    if at % 200 < small { 10 } else if at % 200 < small_or_medium { 1000 } else { 100_000 }
  })
}

test "sizes lean the only way in which they're too far off, and the top decides between two" {
  (at_bottom, at_top) =
    (each(-40, -5, -4, -3, 0, 3, 4, 5, 40), each(-40, -5, -4, -3, 0, 3, 4, 5, 40))
  report = compare(in_three_sizes(50, 150), in_three_sizes(50 + at_bottom, 150 + at_top))
  verdict = report.finding(:sizes).verdict
  if [at_top, at_bottom].first_where(more => more.abs() > 4) is some(more) {
    expect verdict == if more > 0 { too_easy } else { too_hard }
  } else {
    expect verdict == :realistic
  }
}

// These sizes are built from a known answer. Each side repeats a cycle of eight, so its slices are
// all alike, and any difference is at least an eighth of its requests.
type Digits = Int where 0 <= it <= 5
type SizeCycle = [Digits; 8]

fn cycled_sizes(cycle: SizeCycle) -> List<Event> {
  with_sizes(in_seconds(seconds(256), 1), at => Int(10).pow(cycle[at % 8]))
}

fn compared_sizes(real: SizeCycle, generated: SizeCycle) -> Report {
  compare(cycled_sizes(real), cycled_sizes(generated))
}

fn largest_first(cycle: SizeCycle) -> List<Digits> { cycle.sorted().reversed() }

test "the side with the larger top sizes is the harder one, whatever its other sizes are" (
  real: SizeCycle,
  generated: SizeCycle,
) {
  verdict = compared_sizes(real, generated).finding(:sizes).verdict
  expect (verdict == too_easy) == (largest_first(generated) < largest_first(real))
  expect (verdict == too_hard) == (largest_first(generated) > largest_first(real))
}

test "sizes that cross several times get the plain model's finding" (
  real: SizeCycle,
  generated: SizeCycle,
) {
  expect compared_sizes(real, generated).finding(:sizes)
    == plain.finding(:sizes, cycled_sizes(real), cycled_sizes(generated), Options {})
}

// The most by which the first side leads in its share of requests up to some size, in percent.
fn widest_size_lead(a: SizeCycle, b: SizeCycle) -> F64 {
  leads =
    List.filled_by(6, limit => a.count(each => each <= limit) - b.count(each => each <= limit))
  F64(leads.max() else panic("there are six")) * 12.5
}

// Reads each "… are 70.00% of generated, 40.00% of real" in the report as 70 - 40.
fn leads_shown(report: Report) -> List<F64> {
  "{report}".lines().filter(line => line.ends_with("% of real")).map(line => {
    shares = line.words().filter_map(word => word.strip_suffix("%")?.to_float())
    shares[0] - shares[1]
  })
}

test "a report shows where a test is easiest and where it's hardest, and nothing else" (
  real: SizeCycle,
  generated: SizeCycle,
) {
  expected = [-widest_size_lead(real, generated), widest_size_lead(generated, real)]
  expect leads_shown(compared_sizes(real, generated)).sorted()
    == expected.filter(lead => lead != 0.0)
}

// One hot key among fresh ones is easier than twenty keys at the top rank, and harder further down.
fn twenty_keys() -> List<Event> { with_keys(steady(), at => "key {at % 20}") }

fn hot_where(is_hot: fn(Int) -> Bool) -> List<Event> {
  with_keys(steady(), at => if is_hot(at) { "hot" } else { "fresh {at}" })
}

fn mostly_hot() -> List<Event> { hot_where(at => at % 4 < 3) }

test "three requests in four on one key are too easy" {
  report = compare(twenty_keys(), mostly_hot())
  expect report.finding(each(:popularity, :repetition)).verdict == too_easy
  expect report.finding(:repetition).evidence?.gap == 74.95

  evidence = evidence_of(report.finding(:popularity))
  expect evidence.gap == 70
  expect evidence.example == Example { what: "requests for the top 1 key", real: 5, generated: 75 }
  expect "{report}".contains(
    "but requests for the top 20 keys are 75.79% of generated, 100.00% of real"
  )
}

test "twenty keys are too easy as well, if it's real traffic that has the fresh ones" {
  report = compare(mostly_hot(), twenty_keys())
  expect report.finding(each(:popularity, :repetition)).verdict == too_easy
  expect report.finding(:repetition).evidence?.gap == 74.95
  expect report.finding(:popularity).evidence?.gap == 70
}

test "a key that's only a little hot leaves a test too hard, and shows once it's over the limit" {
  within = compare(twenty_keys(), hot_where(at => at < 168)).finding(:popularity)
  expect within.verdict == too_hard and within.evidence?.gap == 92.12
  expect within.evidence?.opposite is none

  over = compare(twenty_keys(), hot_where(at => at < 169)).finding(:popularity)
  expect over.verdict == too_hard and over.evidence?.gap == 92.08
  expect over.evidence?.opposite
    == Example { what: "requests for the top 1 key", real: 5, generated: 7.04 }
}

// Each side repeats a cycle of eight requests, so its slices are all alike and 2% is allowed.
type Choice = a | b | c | d | fresh
type KeyCycle = [Choice; 8]

fn cycled_keys(cycle: KeyCycle) -> List<Event> {
  with_keys(steady(), at => if cycle[at % 8] is :fresh { "fresh {at}" } else { "{cycle[at % 8]}" })
    .first_items(256)
}

// The most requests by which the first side leads, at any rank or reuse distance.
fn widest_key_lead(first: Distribution, second: Distribution) -> Int {
  var widest = 0
  for limit in 0..=256 {
    widest = max(widest, first.at_most(limit) - second.at_most(limit + limit / 10))
  }

  widest
}

test "keys that differ most on the easy side are too easy, and those with no easy side aren't" (
  real: KeyCycle,
  generated: KeyCycle,
) {
  report = compare(cycled_keys(real), cycled_keys(generated))
  (of_real, of_generated) = (profile(cycled_keys(real)), profile(cycled_keys(generated)))
  for (kind, real_counts, generated_counts) in [
    (Trait.popularity, of_real.popularity, of_generated.popularity),
    (Trait.repetition, of_real.repetition, of_generated.repetition),
  ] {
    easy = widest_key_lead(generated_counts, real_counts)
    hard = widest_key_lead(real_counts, generated_counts)
    verdict = report.finding(kind).verdict

    // Five requests in 256 are within what's allowed, and six aren't.
    expect (verdict == :realistic) == (max(easy, hard) <= 5)
    if easy > max(hard, 5) { expect verdict == too_easy }
    if easy == 0 and hard > 5 { expect verdict == too_hard }
  }
}

test "keys that cross several times get the plain model's finding" (
  real: KeyCycle,
  generated: KeyCycle,
) {
  report = compare(cycled_keys(real), cycled_keys(generated))
  for kind in [Trait.popularity, :repetition] {
    expect report.finding(kind)
      == plain.finding(kind, cycled_keys(real), cycled_keys(generated), Options {})
  }
}

test "leaving out the largest sizes has an example that's too easy, and the rest after a but" {
  real = with_sizes(hundred_a_second(240), at => if at % 100 == 0 { 100_000 } else { 1000 })
  report = compare(real, with_sizes(hundred_a_second(240), _ => 5000))
  expect flaws(report) == only(["sizes"], too_easy)
  expect report.finding(:sizes).evidence?.gap == 99
  expect reasons(report, "sizes") == [
    "requests with a size of up to 5,000 are 100.00% of generated, 99.00% of real",
    "but requests with a size of up to 1,000 are 0.00% of generated, 99.00% of real",
    "sizes above 5,000 are never generated",
  ]
}

test "it has no example if they're too rare to show" {
  real = with_sizes(hundred_a_second(1200), at => if at % 12_000 == 0 { 100_000 } else { 1000 })
  report = compare(real, with_sizes(hundred_a_second(1200), _ => 5000))
  expect flaws(report) == only(["sizes"], too_easy)
  expect reasons(report, "sizes") == [
    "but requests with a size of up to 1,000 are 0.00% of generated, 99.99% of real",
    "sizes above 5,000 are never generated",
  ]
}

test "missing the real peaks has an easy example, whatever their height and the steady load" {
  (usual, load) = (each(8, 10), each(8, 10))
  real = in_seconds(seconds(2400), usual) + in_seconds(seconds(10, step: 240), each(4, 400))
  finding = compare(real, in_seconds(seconds(2400), load)).finding(:bursts)
  evidence = evidence_of(finding)
  expect finding.verdict == too_easy and evidence.omission is not none
  expect evidence.example is some(example) and example.generated > example.real
  expect evidence.opposite.map(but => but.generated < but.real)
    == if load > usual { true } else { none }
}
