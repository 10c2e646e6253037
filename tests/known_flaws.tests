// Tests that a generator with a known flaw is caught, in the traits that it's in and no others.

import realism { Event }
import ../demo/shop
import ./helpers/flawed_shop { shop_length, with_flaw }
import ./helpers/reading { flaws, only, too_easy, too_hard }

test "asking for the same ten records is too easy" {
  report = with_flaw((at, event) => Event { ..event, key: "product {at % 10}" })
  expect flaws(report) == only(["repetition", "popularity"], too_easy)
  expect report.finding(:popularity).evidence?.example?.what == "requests for the top 10 keys"
  expect report.finding(:repetition).evidence?.example?.what == "hits in an LRU cache of 10 keys"
}

test "a few fresh records don't hide that the rest are the same ten" {
  report = with_flaw((at, event) => Event {
    ..event,
    key: if at % 40 < 30 { "product {at % 10}" } else { "fresh {at}" },
  })

  expect "{report}".contains("requests for the top 10 keys are 75.00% of generated")
  expect flaws(report) == only(["repetition", "popularity"], too_easy)
}

test "never asking for a record twice is too hard" {
  report = with_flaw((at, event) => Event { ..event, key: "product {at}" })
  expect flaws(report) == only(["popularity", "repetition"], too_hard)
}

test "looping over one slice of the real keys is too easy" {
  real = shop.traffic(1, shop_length)
  report = with_flaw((at, event) => Event { ..event, key: real[at % (shop_length / 8)].key })
  expect flaws(report) == only(["repetition", "popularity"], too_easy)
}

test "asking twice for each of the same 500 records is too easy" {
  // It gets more hits than the shop in small caches and in large ones, and fewer just under 500.
  report = with_flaw((at, event) => Event { ..event, key: "product {at / 2 % 500}" })
  expect flaws(report) == only(["repetition", "popularity"], too_easy)
}

test "the right popularity doesn't hide repeats that come too soon" {
  keys = shop.traffic(2, shop_length).map(event => event.key).sorted()
  report = with_flaw((at, event) => Event { ..event, key: keys[at] })
  expect flaws(report) == only(["repetition"], too_easy)
}

test "the right average rate with no bursts is too easy" {
  report = with_flaw((at, event) => Event { ..event, time: Moment.from_ms(at * 16) })
  expect flaws(report) == only(["bursts"], too_easy)
}

test "ten times the rate is too hard" {
  report = with_flaw((_, event) => Event { ..event, time: Moment.from_ms(event.time.ms() / 10) })
  expect flaws(report) == only(["rate", "bursts"], too_hard)
}

test "the average size every time is too easy" {
  report = with_flaw((_, event) => Event { ..event, size: 1800 })
  expect flaws(report) == only(["sizes"], too_easy)
}
