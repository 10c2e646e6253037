// Holds one side of a comparison, with the operations that are judged on their own set apart.

import ./recording { Event, Recording }
import ./sessions { Pair, pairs }
import ./share { Share }

// An operation's own requests, and the pairs of the whole sessions that it's in.
pub data Operation { name: Text, requests: Recording, pairs: List<Pair> }

pub data Side { whole: Recording, operations: List<Operation> }

// An operation's Recording is made from its own events, so no other traffic can affect it.
pub fn Side.of(events: [Event], names: [Text]) -> Side {
  whole = Recording.of(events)
  if names.is_empty() { return Side { whole, operations: [] } }

  own_events = events_by_operation(events, names)
  own_pairs = pairs_by_operation(pairs(whole.sessions, whole.operations), names)
  operations = names.map(name => Operation {
    name,
    requests: Recording.of(own_events[name]),
    pairs: own_pairs[name],
  })

  Side { whole, operations }
}

// The share of the operation at this position.
pub fn Side.share(self, at: Int) -> Share {
  Share { requests: @operations[at].requests.times.size, total: @whole.times.size }
}

// This and the next take one pass, however many names there are.
fn events_by_operation(events: [Event], names: [Text]) -> Map<Text, List<Event>> {
  var groups = Map.of(names, name => (name, List<Event>()))
  for event in events {
    if edit groups.get(event.operation) is some(group) { group.push(event) }
  }

  groups
}

fn pairs_by_operation(all: [Pair], names: [Text]) -> Map<Text, List<Pair>> {
  var groups = Map.of(names, name => (name, List<Pair>()))
  for pair in all {
    if edit groups.get(pair.first) is some(group) { group.push(pair) }
    if pair.next != pair.first and edit groups.get(pair.next) is some(group) { group.push(pair) }
  }

  groups
}
