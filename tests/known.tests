// Compares traffic that's built from a known answer. Each side repeats a cycle of eight sizes, so
// its slices are all alike, and any difference is at least an eighth of its requests.

import realism { Event, Options, Report, compare }
import ./plain

type Digits = Int where 0 <= it <= 5
type Cycle = [Digits; 8]

fn traffic(cycle: Cycle) -> List<Event> {
  List.filled_by(256, at => Event {
    time: Moment.from_seconds(at),
    session: "user",
    operation: "read",
    key: "record",
    size: Int(10).pow(cycle[at % 8]),
  })
}

fn compared(real: Cycle, generated: Cycle) -> Report { compare(traffic(real), traffic(generated)) }

fn largest_first(cycle: Cycle) -> List<Digits> { cycle.sorted().reversed() }

test "the side with the larger top sizes is the harder one, whatever its other sizes are" (
  real: Cycle,
  generated: Cycle,
) {
  verdict = compared(real, generated).finding(:sizes).verdict
  expect (verdict == :unrealistic(:too_easy)) == (largest_first(generated) < largest_first(real))
  expect (verdict == :unrealistic(:too_hard)) == (largest_first(generated) > largest_first(real))
}

test "sizes that cross several times get the plain model's finding" (
  real: Cycle,
  generated: Cycle,
) {
  expect compared(real, generated).finding(:sizes)
    == plain.finding(:sizes, traffic(real), traffic(generated), Options {})
}
