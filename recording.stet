// Puts events in time order, and replaces the names of keys and sessions with numbers. Everything
// else in the package works from a Recording, so no result can depend on those names.

import ./meaning { is_earlier }

// One request, real or generated.
pub data Event { time: Moment, session: Text, operation: Text, key: Text, size: Size }

// One column for each field of the events, in time order.
pub data Recording {
  times: List<Moment>,
  sessions: List<Int>,
  operations: List<Text>,
  keys: List<Int>,
  sizes: List<Int>,
} where times.size == sessions.size == operations.size == keys.size == sizes.size

pub fn Recording.of(events: [Event]) -> Recording {
  claim is_recording_of(result, events, order_of(events))

  order = order_of(events)
  Recording {
    times: order.map(at => events[at].time),
    sessions: anonymize(order.map(at => events[at].session)),
    operations: order.map(at => events[at].operation),
    keys: anonymize(order.map(at => events[at].key)),
    sizes: order.map(at => Int(events[at].size)),
  }
}

// Returns the position of the event that each row of its Recording holds.
pub fn order_of(events: [Event]) -> List<Int> { time_order(events.map(event => event.time)) }

// Whether `order` has each event's position once, from the earliest to the latest.
pub spec fn is_time_order(events: [Event], order: [Int]) -> Bool {
  order.size == events.size
    and is_permutation(order, range_list(0, events.size))
    and every i in 0..order.size {
      0 <= order[i] < events.size
        and every j in 0..order.size { is_earlier(events, order[i], order[j]) == (i < j) }
    }
}

// Row i is the event at `order[i]`, and two rows share a number exactly when they shared a name.
pub spec fn is_recording_of(recording: Recording, events: [Event], order: [Int]) -> Bool {
  is_time_order(events, order)
    and recording.times.size == events.size
    and every i in 0..order.size {
      event = events[order[i]]
      recording.times[i] == event.time
        and recording.operations[i] == event.operation
        and recording.sizes[i] == event.size
        and every j in 0..order.size {
          (recording.sessions[i] == recording.sessions[j])
              == (event.session == events[order[j]].session)
            and (recording.keys[i] == recording.keys[j]) == (event.key == events[order[j]].key)
        }
    }
}

// Returns the positions from earliest to latest. Ties stay in the order given, since breaking them
// by a key or a session would let a renaming change the results.
fn time_order(times: [Moment]) -> List<Int> {
  claim is_permutation(result, range_list(0, times.size))
  claim every j, later in result {
    every i in 0..j {
      times[result[i]] < times[later] or (times[result[i]] == times[later] and result[i] < later)
    }
  }

  var order = List.filled_by(times.size, at => Int(at))
  prove identical(order, range_list(0, times.size))
  order.sort_by_int(at => times[at].micros())
  order
}

// Replaces each name with the position of its first use.
pub fn anonymize(names: [Text]) -> List<Int> {
  claim result.size == names.size
  claim every at, first in result { is_first_use(names, at, first) }

  var firsts = Map<Text, Int>(), numbers = List<Int>()
  for at, name in names {
    invariant every done in 0..at { firsts.has(names[done]) }
    invariant every known, first in firsts {
      0 <= first < at and names[first] == known and is_first_use(names, first, first)
    }

    numbers.push(firsts.get_or_insert(name, at))
  }

  numbers
}

spec fn is_first_use(names: [Text], at: Int, first: Int) -> Bool {
  0 <= first <= at < names.size
    and names[first] == names[at]
    and every earlier in 0..first { names[earlier] != names[at] }
}

// Whether row `last` is the last one before `end` to have this number, in a column of sessions or
// of keys.
pub spec fn is_latest(column: [Int], number: Int, last: Int, end: Int) -> Bool {
  0 <= last < end <= column.size
    and column[last] == number
    and every later in last + 1..end { column[later] != number }
}

// Whether b is a with its keys and its sessions renamed, so that two names are equal afterward
// exactly when they were equal before.
pub spec fn is_renaming(a: [Event], b: [Event]) -> Bool {
  a.size == b.size and every i in 0..a.size {
    a[i].time == b[i].time
      and a[i].operation == b[i].operation
      and a[i].size == b[i].size
      and every j in 0..a.size {
        (a[i].key == a[j].key) == (b[i].key == b[j].key)
          and (a[i].session == a[j].session) == (b[i].session == b[j].session)
      }
  }
}

pub proof fn renaming_keeps_the_recording(a: [Event], b: [Event]) {
  require is_renaming(a, b)
  claim Recording.of(a) == Recording.of(b)

  prove a.map(event => event.time) == b.map(event => event.time)

  order = time_order(a.map(event => event.time))
  renaming_keeps_numbers(order.map(at => a[at].key), order.map(at => b[at].key))
  renaming_keeps_numbers(order.map(at => a[at].session), order.map(at => b[at].session))
}

proof fn renaming_keeps_numbers(a: [Text], b: [Text]) {
  require a.size == b.size
  require every i in 0..a.size {
    every j in 0..a.size { (a[i] == a[j]) == (b[i] == b[j]) }
  }

  claim anonymize(a) == anonymize(b)
}
