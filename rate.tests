fn rate(requests: Int, intervals: Int) -> Rate { Rate { requests, intervals } }

test "a rate runs from the first busy interval to the last" {
  busy = [BusyInterval { number: 5, load: 3 }, BusyInterval { number: 14, load: 1 }]
  expect Rate.of(busy) == rate(4, 10) and Rate.of(busy[..1]) == rate(3, 1)
}

test "half the rate is a gap of 50%, whichever side has it" {
  expect rate_gap(rate(5, 10), rate(7, 7)) == 50 and rate_gap(rate(7, 7), rate(5, 10)) == 50
}

test "a rate that's a tenth higher has a shortfall and no gap" {
  expect shortfall(rate(1100, 3), rate(1000, 3)) == 9.09
  expect rate_gap(rate(1100, 3), rate(1000, 3)) == 0 and rate_gap(rate(1000, 3), rate(1100, 3)) == 0
  expect rate_gap(rate(1101, 3), rate(1000, 3)) == 9.17
}
