// Tests that a faithful generator isn't flagged.

import random
import realism { Event, compare }
import ../demo/shop
import ./helpers/flawed_shop { shop_length, with_flaw }
import ./helpers/traffic { with_operations }

test "another run of the same shop passes, whether it's shorter or longer" {
  expect compare(
    shop.traffic(1, shop_length),
    shop.traffic(2, each(shop_length / 3, shop_length, shop_length * 3)),
  ).passes()
}

test "a clock that only has seconds changes nothing" {
  expect with_flaw((_, event) => Event { ..event, time: event.time.round_down(1s) }).passes()
}

test "chance alone doesn't make a faithful generator unrealistic" {
  set_time_limit(120s)
  for seed in 10..40 {
    report = compare(shop.traffic(seed, shop_length), shop.traffic(-seed, shop_length))
    expect not report.findings.any(finding => finding.verdict is :unrealistic(_))
  }
}

// The shop's traffic, with each request's operation drawn evenly from this many.
fn spread_over(count: Int, events: Size, seed: Int) -> List<Event> {
  var rng = random.new(seed)
  with_operations(shop.traffic(seed, events), _ => "call {rng.below(count)}")
}

test "a faithful generator of a hundred operations passes" {
  expect compare(spread_over(100, 80_000, 1), spread_over(100, 80_000, 2))
      .finding(:session_order).verdict
    == :realistic
}
