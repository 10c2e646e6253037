test "two zeros have no gap, and one zero has the largest" {
  expect Ratios.of(0, 5, 0, 7).shortfall() == 0 and Ratios.of(0, 5, 0, 7).gap() == 0
  expect Ratios.of(0, 5, 1, 1_000_000).gap() == 100 and Ratios.of(1, 1_000_000, 0, 5).gap() == 100
}
