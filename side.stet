// Holds one side of a comparison, with the operations that are judged on their own set apart.

import ./recording { Event, Recording }

pub data Operation { name: Text, requests: Recording }

pub data Side { whole: Recording, operations: List<Operation> }

// An operation's Recording is made from its own events, so no other traffic can affect it.
pub fn Side.of(events: [Event], names: [Text]) -> Side {
  own_events = events_by_operation(events, names)
  Side {
    whole: Recording.of(events),
    operations: names.map(name => Operation { name, requests: Recording.of(own_events[name]) }),
  }
}

// It takes one pass, however many names there are.
fn events_by_operation(events: [Event], names: [Text]) -> Map<Text, List<Event>> {
  var groups = Map.of(names, name => (name, List<Event>()))
  for event in events {
    if edit groups.get(event.operation) is some(group) { group.push(event) }
  }

  groups
}
