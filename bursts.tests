fn at_ms(times: [Int]) -> List<Moment> { times.map(ms => Moment.from_ms(ms)) }

fn loads_at_ms(times: [Int], interval: Interval) -> List<Int> {
  loads(busy_intervals(at_ms(times), interval))
}

test "intervals start at the first request, and leave out their end" {
  expect loads_at_ms([700, 700, 1699, 1700, 9000], 1s) == [3, 1, 1]
  expect loads_at_ms([-300, -201, -200], 100ms) == [2, 1]
  expect loads_at_ms([], 1s).is_empty()
}

test "an interval's number counts the idle ones before it" {
  expect busy_intervals(at_ms([700, 700, 1700, 9000]), 1s).map(each => each.number) == [0, 1, 8]
}

test "times at both ends of the clock are counted" {
  expect loads_at_ms([-576_460_752_303_424, 576_460_752_303_423], 1us) == [1, 1]
}

test "a spike weighs as much as its requests" {
  found = crowding([1, 1, 8])
  expect found.total == 10 and found.at_most(7) == 2 and found.percentile(50) == 8
}
