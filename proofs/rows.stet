// Carries what's proved of a Recording's rows back to the events that it was made from.

part of proved

import ../origins

// A count is the same over the rows as over the events, if each row agrees with its event.
proof fn count_by_rows(order: [Int], of_row: fn(Int) -> Bool, of_event: fn(Int) -> Bool) {
  require is_permutation(order, range_list(0, order.size))
  require every row in 0..order.size { of_row(row) == of_event(order[row]) }
  claim range_list(0, order.size).count(of_row) == range_list(0, order.size).count(of_event)

  prove every end in 0..=order.size {
    range_list(0, end).count(of_row) == order[..end].count(of_event)
  }

  prove order.count(of_event) == range_list(0, order.size).count(of_event)
}

proof fn every_event_has_a_row(events: [Event], order: [Int]) {
  require is_time_order(events, order)
  claim every at in 0..events.size { order.has(at) }
}

proof fn pairs_by_rows(recording: Recording, events: [Event], order: [Int], pair: Pair) {
  require is_recording_of(recording, events, order)
  claim occurrences(recording.sessions, recording.operations, pair, events.size)
    == times_of_pair(events, pair)

  prove every row in 0..order.size {
    completes(recording.sessions, recording.operations, pair, row)
      == completes_pair(events, order[row], pair)
  } by {
    prove every before in 0..order.size {
      is_latest(recording.sessions, recording.sessions[row], before, row)
        == is_next_in_session(events, order[before], order[row])
    } by {
      next_in_session_by_rows(recording, events, order, before, row)
    }
  }

  count_by_rows(
    order,
    row => completes(recording.sessions, recording.operations, pair, row),
    at => completes_pair(events, at, pair),
  )
}

proof fn next_in_session_by_rows(
  recording: Recording,
  events: [Event],
  order: [Int],
  before: Int,
  row: Int,
) {
  require is_recording_of(recording, events, order), 0 <= before < order.size, 0 <= row < order.size
  claim is_latest(recording.sessions, recording.sessions[row], before, row)
    == is_next_in_session(events, order[before], order[row])
}

proof fn pairs_with_by_rows(recording: Recording, events: [Event], order: [Int], name: Text) {
  require is_recording_of(recording, events, order)
  claim pairs_with(recording.sessions, recording.operations, name, events.size)
    == range_list(0, events.size).count(at => completes_pair_with(events, at, name))

  prove every row in 0..order.size {
    completes_with(recording.sessions, recording.operations, name, row)
      == completes_pair_with(events, order[row], name)
  } by {
    prove every before in 0..order.size {
      is_latest(recording.sessions, recording.sessions[row], before, row)
        == is_next_in_session(events, order[before], order[row])
    } by {
      next_in_session_by_rows(recording, events, order, before, row)
    }
  }

  count_by_rows(
    order,
    row => completes_with(recording.sessions, recording.operations, name, row),
    at => completes_pair_with(events, at, name),
  )
}

proof fn observed_by_rows(recording: Recording, events: [Event], order: [Int], options: Options) {
  require is_recording_of(recording, events, order)
  claim every kind: Trait {
    observed(kind, recording, options) == observations_of(kind, events, options.burst_interval)
  }

  steps_by_rows(recording, events, order)
  busy_intervals_by_rows(recording, events, order, options.burst_interval)
}

proof fn observations_by_rows(events: [Event], names: [Text], options: Options) {
  claim if Side.of(events, names) returns side {
    every kind: Trait {
      observed(kind, side.whole, options) == observations_of(kind, events, options.burst_interval)
    }
  }

  claim if Side.of(events, names) returns side {
    every operation in side.operations {
      every kind: Trait {
        kind == :operation_mix
          or observed_alone(kind, operation, options)
            == observations_for(operation.name, kind, events, options.burst_interval)
      }
    }
  }

  if Side.of(events, names) returns side {
    observed_by_rows(side.whole, events, order_of(events), options)
    prove every at, operation in side.operations {
      every kind: Trait {
        observed(kind, operation.requests, options)
          == observations_of(kind, requests_of(events, names[at]), options.burst_interval)
      }
    } by {
      own = requests_of(events, names[at])
      prove operation.requests == Recording.of(own)
      observed_by_rows(Recording.of(own), own, order_of(own), options)
    }

    prove every at, operation in side.operations {
      operation.pairs.size
        == observations_for(names[at], :session_order, events, options.burst_interval)
    } by {
      all = pairs(side.whole.sessions, side.whole.operations)
      prove operation.pairs == all.filter(pair => is_in(names[at], pair))
      prove operation.pairs.size == all.count(pair => is_in(names[at], pair))
      prove operation.pairs.size
        == pairs_with(side.whole.sessions, side.whole.operations, names[at], events.size)
      pairs_with_by_rows(side.whole, events, order_of(events), names[at])
    }
  }
}

proof fn steps_by_rows(recording: Recording, events: [Event], order: [Int]) {
  require is_recording_of(recording, events, order)
  claim pair_count(recording.sessions, events.size)
    == range_list(0, events.size).count(at => continues_session(events, at))

  count_by_rows(
    order,
    row => has_earlier(recording.sessions, row),
    at => continues_session(events, at),
  )
}

proof fn busy_intervals_by_rows(
  recording: Recording,
  events: [Event],
  order: [Int],
  interval: Interval,
) {
  require is_recording_of(recording, events, order)
  claim busy_count(recording.times, interval, events.size)
    == range_list(0, events.size).count(at => opens_interval(events, at, interval))

  times = recording.times
  every_event_has_a_row(events, order)
  prove every row in 0..order.size {
    changes_interval(times, interval, row) == opens_interval(events, order[row], interval)
  } by {
    prove times[0] == earliest_time(events)
    prove every before in 0..row {
      (times[before] - times[0]) / interval
        <= (times[row - 1] - times[0]) / interval
        <= (times[row] - times[0]) / interval
    } by {
      intervals_rise(times[before] - times[0], times[row - 1] - times[0], interval)
      intervals_rise(times[row - 1] - times[0], times[row] - times[0], interval)
    }
  }

  count_by_rows(
    order,
    row => changes_interval(times, interval, row),
    at => opens_interval(events, at, interval),
  )
}

proof fn span_by_rows(recording: Recording, events: [Event], order: [Int], interval: Interval) {
  require is_recording_of(recording, events, order)
  claim if not events.is_empty() {
    time_span(recording.times, interval) == intervals_spanned(events, interval)
  }
}

proof fn intervals_rise(sooner: Duration, later: Duration, interval: Interval) {
  require 0s <= sooner <= later
  claim sooner / interval <= later / interval
}

proof fn reuses_by_rows(recording: Recording, events: [Event], order: [Int], limit: Int) {
  require is_recording_of(recording, events, order)
  claim reuses_within(recording.keys, limit, events.size) == repeats_within(events, limit)

  keys = recording.keys
  prove every row in 0..order.size {
    is_reuse_within(keys, limit, row) == is_repeat_within(events, order[row], limit)
  } by {
    prove every before in 0..order.size {
      is_latest(keys, keys[row], before, row) == is_next_use(events, order[before], order[row])
    } by {
      next_use_by_rows(recording, events, order, before, row)
    }

    prove every before in 0..order.size {
      different_keys(keys, before + 1, row) == keys_between(events, order[before], order[row])
    } by {
      keys_between_by_rows(recording, events, order, before, row)
    }

    every_event_has_a_row(events, order)
  }

  count_by_rows(
    order,
    row => is_reuse_within(keys, limit, row),
    at => is_repeat_within(events, at, limit),
  )
}

proof fn next_use_by_rows(
  recording: Recording,
  events: [Event],
  order: [Int],
  before: Int,
  row: Int,
) {
  require is_recording_of(recording, events, order), 0 <= before < order.size, 0 <= row < order.size
  claim is_latest(recording.keys, recording.keys[row], before, row)
    == is_next_use(events, order[before], order[row])
}

proof fn keys_between_by_rows(
  recording: Recording,
  events: [Event],
  order: [Int],
  before: Int,
  end: Int,
) {
  require is_recording_of(recording, events, order), 0 <= before < order.size, 0 <= end < order.size
  claim different_keys(recording.keys, before + 1, end)
    == keys_between(events, order[before], order[end])

  keys = recording.keys
  (first, last) = (order[before], order[end])
  every_event_has_a_row(events, order)
  prove every rows in 0..=order.size {
    different_keys(keys, before + 1, min(rows, end))
      == range_list(0, rows).count(row => row < end and is_new_since(keys, before + 1, row))
  }

  count_by_rows(
    order,
    row => row < end and is_new_since(keys, before + 1, row),
    at => brings_key_between(events, first, at, last),
  )
}
