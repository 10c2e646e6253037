// Finds which operations follow which within a session.

import ./recording { is_latest }

// Two operations that one session ran one after the other.
pub data Pair { first: Text, next: Text }

// Returns a pair for each event that isn't the first of its session, in the order of those events.
pub fn pairs(sessions: [Int], operations: [Text]) -> List<Pair> {
  require sessions.size == operations.size
  claim result.size == pair_count(sessions, sessions.size) and result.size <= sessions.size
  claim every pair: Pair {
    result.count(found => found == pair) == occurrences(sessions, operations, pair, sessions.size)
  }

  claim every name: Text {
    result.count(found => is_in(name, found))
      == pairs_with(sessions, operations, name, sessions.size)
  }

  var latest = Map<Int, Int>(), found = List<Pair>()
  for at, session in sessions {
    invariant every done in 0..at { latest.has(sessions[done]) }
    invariant every known, last in latest { is_latest(sessions, known, last, at) }
    invariant found.size == pair_count(sessions, at)
    invariant every pair: Pair {
      found.count(each => each == pair) == occurrences(sessions, operations, pair, at)
    }

    invariant every name: Text {
      found.count(each => is_in(name, each)) == pairs_with(sessions, operations, name, at)
    }

    if latest.put(session, at) is some(before) {
      found.push(Pair { first: operations[before], next: operations[at] })
    }
  }

  found
}

// How many of the events before `end` aren't the first of their session.
pub spec fn pair_count(sessions: [Int], end: Int) -> Int {
  range_list(0, end).count(at => has_earlier(sessions, at))
}

pub spec fn has_earlier(sessions: [Int], at: Int) -> Bool {
  at < sessions.size and any before in 0..at { sessions[before] == sessions[at] }
}

// How many of the events before `end` complete this pair.
pub spec fn occurrences(sessions: [Int], operations: [Text], pair: Pair, end: Int) -> Int {
  range_list(0, end).count(at => completes(sessions, operations, pair, at))
}

pub spec fn completes(sessions: [Int], operations: [Text], pair: Pair, at: Int) -> Bool {
  0 <= at < min(sessions.size, operations.size)
    and operations[at] == pair.next
    and any before in 0..at {
      is_latest(sessions, sessions[at], before, at) and operations[before] == pair.first
    }
}

pub spec fn is_in(name: Text, pair: Pair) -> Bool { pair.first == name or pair.next == name }

// How many of the events before `end` complete a pair that this operation is in.
pub spec fn pairs_with(sessions: [Int], operations: [Text], name: Text, end: Int) -> Int {
  range_list(0, end).count(at => completes_with(sessions, operations, name, at))
}

pub spec fn completes_with(sessions: [Int], operations: [Text], name: Text, at: Int) -> Bool {
  0 <= at < min(sessions.size, operations.size) and any before in 0..at {
    is_latest(sessions, sessions[at], before, at)
      and (operations[before] == name or operations[at] == name)
  }
}
