// Measures how requests bunch up in time.

import ./distribution { Distribution }

// The length of time over which requests are counted together.
pub type Interval = Duration where it > 0s

// Returns the number of requests in each interval that has any. The intervals start at the first
// request, so it doesn't matter when a recording was made. The times have to be in order.
pub fn loads(times: [Moment], interval: Interval) -> List<Int> {
  claim result.sum() == times.size and result.size <= times.size

  var counts = List<Int>(), current = 0
  for time in times {
    number = (time - times[0]) / interval
    if counts.is_empty() or number != current {
      counts.push(1)
    } else {
      counts[counts.size - 1] += 1
    }

    current = number
  }

  counts
}

// Observes each request by the load of its interval. A short spike holds few of the intervals but
// many of the requests, and those are what a server feels.
pub fn crowding(interval_loads: [Int]) -> Distribution {
  var requests = Map<Int, Int>()
  for load in interval_loads { requests.get_or_insert(load, 0) += load }
  Distribution.of(requests)
}
