// Shows that renaming keys or sessions changes nothing that's kept of an operation.

part of side

pub proof fn renaming_keeps_the_side(a: [Event], b: [Event], names: [Text]) {
  require is_renaming(a, b)
  claim if Side.of(a, names) returns before {
    if Side.of(b, names) returns after { after == before }
  }

  renaming_keeps_the_recording(a, b)
  prove every name in names {
    Recording.of(requests_of(a, name)) == Recording.of(requests_of(b, name))
  } by {
    renaming_renames_the_requests(a, b, name)
    renaming_keeps_the_recording(requests_of(a, name), requests_of(b, name))
  }
}

proof fn renaming_renames_the_requests(a: [Event], b: [Event], name: Text) {
  require is_renaming(a, b)
  claim is_renaming(requests_of(a, name), requests_of(b, name))

  same_positions(a, b, name, a.size)
}

spec fn positions_of(events: [Event], name: Text, end: Int) -> [Int] {
  claim every at in result { 0 <= at < min(end, events.size) }

  if not 0 < end <= events.size { return [] }
  earlier = positions_of(events, name, end - 1)
  if events[end - 1].operation == name { earlier + [end - 1] } else { earlier }
}

// The operation's requests come from the same positions in both lists.
proof fn same_positions(a: [Event], b: [Event], name: Text, end: Int) {
  require 0 <= end <= a.size == b.size
  require every at in 0..end { a[at].operation == b[at].operation }
  claim requests_of(a[..end], name).size == positions_of(a, name, end).size
  claim requests_of(b[..end], name).size == positions_of(a, name, end).size
  claim every i, at in positions_of(a, name, end) {
    requests_of(a[..end], name)[i] == a[at] and requests_of(b[..end], name)[i] == b[at]
  }

  decreases end

  if end > 0 { same_positions(a, b, name, end - 1) }
}
