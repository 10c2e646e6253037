fn judged(gap: Percent, variation: Percent) -> Verdict {
  allowed = allowed_gap(variation, Options {})
  verdict_of(Evidence { gap, variation, allowed, example: none }, :too_easy, Options {})
}

test "a gap is judged against the variation" {
  expect judged(10, 5) == :realistic
  expect judged(10.01, 5) == :unrealistic(:too_easy)
}

test "a negligible gap passes though the slices are all alike" {
  expect judged(2, 0) == :realistic
  expect judged(2.01, 0) == :unrealistic(:too_easy)
}

test "a large gap never passes though the slices differ as much" {
  expect judged(25, 60) == :realistic
  expect judged(25.01, 60) == :unknown(:real_varies_too_much)
  expect judged(80, 60) == :unknown(:real_varies_too_much)
  expect judged(80.01, 60) == :unrealistic(:too_easy)
}

test "each slice and the generated traffic need enough observations" {
  expect is_enough(Observations { real: 240, generated: 30 }, Options {})
  expect not is_enough(Observations { real: 239, generated: 9000 }, Options {})
  expect not is_enough(Observations { real: 9000, generated: 29 }, Options {})
}
