// Measures how requests bunch up in time.

import ./distribution { Distribution }

// The length of time over which requests are counted together.
pub type Interval = Duration where it > 0s

// An interval that has requests. Its number counts every interval before it, idle ones too.
pub data BusyInterval { number: Int, load: Int }

// The intervals start at the first request, so it doesn't matter when a recording was made. The
// times have to be in order.
pub fn busy_intervals(times: [Moment], interval: Interval) -> List<BusyInterval> {
  claim result.sum(each => each.load) == times.size and result.size <= times.size
  claim result.size == busy_count(times, interval, times.size)
  claim span(result) == time_span(times, interval)

  var busy = List<BusyInterval>()
  for at, time in times {
    invariant busy.size == busy_count(times, interval, at)
    invariant if at > 0 {
      busy[busy.size - 1].number == (times[at - 1] - times[0]) / interval
    }

    number = (time - times[0]) / interval
    if busy.is_empty() or number != busy[busy.size - 1].number {
      busy.push(BusyInterval { number, load: 1 })
    } else {
      busy[busy.size - 1].load += 1
    }
  }

  busy
}

pub fn loads(busy: [BusyInterval]) -> List<Int> { busy.map(each => each.load) }

// How many intervals there are from the first of these to the last, with both.
pub spec fn span(busy: [BusyInterval]) -> Int {
  if busy.is_empty() { 0 } else { busy[busy.size - 1].number - busy[0].number + 1 }
}

pub spec fn time_span(times: [Moment], interval: Interval) -> Int {
  if times.is_empty() { 0 } else { (times[times.size - 1] - times[0]) / interval + 1 }
}

// How many of the times before `end` are in another interval than the time before them.
pub spec fn busy_count(times: [Moment], interval: Interval, end: Int) -> Int {
  range_list(0, end).count(at => changes_interval(times, interval, at))
}

pub spec fn changes_interval(times: [Moment], interval: Interval, at: Int) -> Bool {
  if not 0 < at < times.size { return at == 0 }
  (times[at] - times[0]) / interval != (times[at - 1] - times[0]) / interval
}

// Observes each request by the load of its interval. A short spike holds few of the intervals but
// many of the requests, and those are what a server feels.
pub fn crowding(interval_loads: [Int]) -> Distribution {
  var requests = Map<Int, Int>()
  for load in interval_loads { requests.get_or_insert(load, 0) += load }
  Distribution.of(requests)
}
