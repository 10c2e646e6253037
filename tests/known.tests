// Compares traffic that's built from a known answer. Each side repeats a cycle of eight sizes, so
// its slices are all alike, and any difference is at least an eighth of its requests.

import realism { Event, Options, Report, compare }
import ./helpers/plain
import ./helpers/reading { too_easy, too_hard }
import ./helpers/traffic { in_seconds, seconds, with_sizes }

type Digits = Int where 0 <= it <= 5
type Cycle = [Digits; 8]

fn cycled(cycle: Cycle) -> List<Event> {
  with_sizes(in_seconds(seconds(256), 1), at => Int(10).pow(cycle[at % 8]))
}

fn compared(real: Cycle, generated: Cycle) -> Report { compare(cycled(real), cycled(generated)) }

fn largest_first(cycle: Cycle) -> List<Digits> { cycle.sorted().reversed() }

test "the side with the larger top sizes is the harder one, whatever its other sizes are" (
  real: Cycle,
  generated: Cycle,
) {
  verdict = compared(real, generated).finding(:sizes).verdict
  expect (verdict == too_easy) == (largest_first(generated) < largest_first(real))
  expect (verdict == too_hard) == (largest_first(generated) > largest_first(real))
}

test "sizes that cross several times get the plain model's finding" (
  real: Cycle,
  generated: Cycle,
) {
  expect compared(real, generated).finding(:sizes)
    == plain.finding(:sizes, cycled(real), cycled(generated), Options {})
}

// The most by which the first side leads in its share of requests up to some size, in percent.
fn widest_lead(a: Cycle, b: Cycle) -> F64 {
  leads =
    List.filled_by(6, limit => a.count(each => each <= limit) - b.count(each => each <= limit))
  F64(leads.max() else panic("there are six")) * 12.5
}

// Reads each "… are 70.00% of generated, 40.00% of real" in the report as 70 - 40.
fn leads_shown(report: Report) -> List<F64> {
  "{report}".lines().filter(line => line.ends_with("% of real")).map(line => {
    shares = line.words().filter_map(word => word.strip_suffix("%")?.to_float())
    shares[0] - shares[1]
  })
}

test "a report shows where a test is easiest and where it's hardest, and nothing else" (
  real: Cycle,
  generated: Cycle,
) {
  expected = [-widest_lead(real, generated), widest_lead(generated, real)]
  expect leads_shown(compared(real, generated)).sorted() == expected.filter(lead => lead != 0.0)
}
