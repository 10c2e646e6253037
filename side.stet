// Holds one side of a comparison, with the operations that are judged on their own set apart.

part proofs/side

import ./meaning { requests_of }
import ./recording { Event, Recording, is_renaming, renaming_keeps_the_recording }
import ./sessions { Pair, is_in, pairs }
import ./share { Share }

// An operation's own requests, and the pairs of the whole sessions that it's in.
pub data Operation { name: Text, requests: Recording, pairs: List<Pair> }

pub data Side { whole: Recording, operations: List<Operation> }

// An operation's Recording is made from its own events, so no other traffic can affect it.
pub fn Side.of(events: [Event], names: [Text]) -> Side {
  claim result.whole == Recording.of(events) and result.operations.size == names.size
  claim every at, operation in result.operations {
    operation.name == names[at]
      and operation.requests == Recording.of(requests_of(events, names[at]))
      and operation.pairs == pairs(result.whole.sessions, result.whole.operations)
        .filter(pair => is_in(names[at], pair))
  }

  whole = Recording.of(events)
  if names.is_empty() { return Side { whole, operations: [] } }

  own_events = events_by_operation(events, names)
  own_pairs = pairs_by_operation(pairs(whole.sessions, whole.operations), names)
  operations = names.map(name => Operation {
    name,
    requests: Recording.of(own_events[name]),
    pairs: own_pairs[name],
  })

  Side { whole, operations }
}

// The share of the operation at this position.
pub fn Side.share(self, at: Int) -> Share {
  Share { requests: @operations[at].requests.times.size, total: @whole.times.size }
}

// This and the next take one pass, however many names there are.
fn events_by_operation(events: [Event], names: [Text]) -> Map<Text, List<Event>> {
  claim every name in names {
    result.get(name) is some(group) and group == requests_of(events, name)
  }

  var groups = Map.of(names, name => (name, List<Event>()))
  for at, event in events {
    invariant every name in names {
      groups.get(name) is some(own) and own == requests_of(events[..at], name)
    }

    if edit groups.get(event.operation) is some(group) { group.push(event) }
  }

  groups
}

fn pairs_by_operation(all: [Pair], names: [Text]) -> Map<Text, List<Pair>> {
  claim every name in names {
    result.get(name) is some(group) and group == all.filter(pair => is_in(name, pair))
  }

  var groups = Map.of(names, name => (name, List<Pair>()))
  for at, pair in all {
    invariant every name in names {
      groups.get(name) is some(own) and own == all[..at].filter(each => is_in(name, each))
    }

    if edit groups.get(pair.first) is some(group) { group.push(pair) }
    if pair.next != pair.first and edit groups.get(pair.next) is some(group) { group.push(pair) }
  }

  groups
}
