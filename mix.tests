test "the gap is the share that would have to change" {
  mostly_a = Mix.of(['a', 'a', 'a', 'b'])
  expect mostly_a.gap(Mix.of(['a', 'b'])) == 25
  expect mostly_a.gap(Mix.of(['c'])) == 100
  expect mostly_a.gap(Mix.of(['b', 'a', 'a', 'a', 'a', 'b', 'a', 'a'])) == 0
}

test "the item that differs the most may be on either side" {
  expect Mix.of([1, 2]).most_different(Mix.of([3])) == 3
  expect Mix.of([3]).most_different(Mix.of([1, 2])) == 3
}
