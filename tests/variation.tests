// Tests that a gap is judged against the variation among the real recording's slices.

import realism { Event, Options, Verdict, compare }
import ../demo/shop
import ./helpers/reading { different, too_easy }
import ./helpers/traffic { changed, with_operations }

// Makes 100 events for each number, in which that many are writes.
fn with_writes(counts: [Int]) -> List<Event> {
  with_operations(shop.traffic(1, counts.size * 100), at => {
    if at % 100 < counts[at / 100] { "write" } else { "read" }
  })
}

fn verdict_on_30_percent_writes(real_counts: [Int]) -> Verdict {
  compare(with_writes(real_counts), with_writes([30, 30])).finding(:operation_mix).verdict
}

test "the same gap fails against steady traffic, and passes against traffic that varies" {
  expect verdict_on_30_percent_writes([20, 20, 20, 20, 20, 20, 20, 20]) == different
  expect verdict_on_30_percent_writes([10, 30, 10, 30, 10, 30, 10, 30]) == :realistic
}

test "one incident in the real recording doesn't excuse a gap" {
  expect verdict_on_30_percent_writes([10, 10, 10, 50, 10, 10, 10, 10]) == different
}

// Makes this many requests in each second.
fn with_loads(loads: [Int]) -> List<Event> {
  seconds = List.filled_by(loads.size, at => List.filled(loads[at], at)).flat_map(each => each)
  changed(shop.traffic(1, seconds.size), (at, event) => Event {
    ..event,
    time: Moment.from_seconds(seconds[at]),
  })
}

test "one spike doesn't excuse a gap, whether or not the slices divide the recording evenly" {
  real = with_loads([40] + List.filled(each(39..50), 20))
  generated = with_loads([20, 20, 20, 20, 20, 20, 20, 10, 10, 10])
  expect compare(real, generated, Options { min_observations: 5 }).finding(:bursts).verdict
    == too_easy
}
