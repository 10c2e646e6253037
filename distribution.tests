import ./mix { tally }

test "counts and percentiles are exact" {
  found = Distribution.of(tally([70, 5, 5, 9]))
  expect [4, 5, 8, 9, 70, 1000].map(value => found.at_most(value)) == [0, 2, 2, 3, 4, 4]
  expect [0, 50, 51, 75, 76, 100].filter_map(p => found.percentile(p)) == [5, 5, 9, 9, 70, 70]
}

test "an infinite observation is above every value" {
  found = Distribution.of(tally([3]), infinite: 1)
  expect found.total == 2 and found.at_most(Int.max_value()) == 1
  expect found.percentile(50) == 3 and found.percentile(51) is none
}

expect Distribution.of(Map()).percentile(50) is none
