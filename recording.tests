fn event(second: Int, session: Str, operation: Str, key: Str) -> Event {
  Event { time: Moment.from_seconds(second), session, operation, key, size: second }
}

test "events are put in time order, and ties stay as they were given" {
  recording = Recording.of([
    event(9, "ann", "pay", "x"),
    event(2, "zoe", "view", "z"),
    event(2, "ann", "add", "x"),
  ])

  expect recording.times.map(time => time.seconds()) == [2, 2, 9]
  expect recording.operations == ["view", "add", "pay"]
  expect recording.sessions == [0, 1, 1]
  expect recording.keys == [0, 1, 1]
  expect recording.sizes == [2, 2, 9]
}

expect anonymize(["b", "b", "", "B", "b", ""]) == [0, 0, 2, 3, 0, 2]
expect Recording.of([]).times.is_empty()
