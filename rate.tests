fn rate(requests: Int, intervals: Int) -> Rate { Rate { requests, intervals } }

test "a rate runs from the first busy interval to the last" {
  busy = [BusyInterval { number: 5, load: 3 }, BusyInterval { number: 14, load: 1 }]
  expect Rate.of(busy) == rate(4, 10) and Rate.of(busy[..1]) == rate(3, 1)
}

test "half the rate is a gap of 50%, whichever side has it" {
  expect rate(5, 10).beside(rate(7, 7)).gap() == 50 and rate(7, 7).beside(rate(5, 10)).gap() == 50
}

test "a rate that's a tenth higher has a shortfall and no gap" {
  (lower, higher) = (rate(1000, 3), rate(1100, 3))
  expect higher.beside(lower).shortfall() == 9.09
  expect higher.beside(lower).gap() == 0 and lower.beside(higher).gap() == 0
  expect rate(1101, 3).beside(lower).gap() == 9.17
}

test "a rate is written to three digits, or as a whole number" {
  expect "{rate(2400, 240)}" == "10" and "{rate(2, 3)}" == "0.667" and "{rate(627, 10)}" == "62.7"
  expect "{rate(1_234_567, 10)}" == "123,457"
  expect "{rate(300, 94_608_000)}" == "0.00000317"
}

test "any rate reads back to within half a percent" (any_rate: Rate) {
  shown = "{any_rate}".replace(",", "").to_float() else panic("a rate is shown as a number")
  expect (shown * F64(any_rate.intervals) / F64(any_rate.requests) - 1.0).abs() <= 0.005
}
