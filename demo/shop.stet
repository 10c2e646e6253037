// Makes up an online shop's traffic, to stand in for a real recording.

import random
import realism { Event }

const shoppers_at_once = 40
const products = 5000.0

type Shopper { id: Int, operation: Text }

// About 50 requests a second, with rushes of six times that. A few products get most of the
// requests, and a few responses are very large.
pub fn traffic(seed: Int, count: Size) -> List<Event> {
  var rng = random.new(seed), events = List<Event>(), seconds = 0.0, is_rush = false
  var shoppers = List.filled_by(shoppers_at_once, id => Shopper { id, operation: "search" })
  for at in 0..count {
    if rng.chance(if is_rush { 0.004 } else { 0.002 }) { is_rush = not is_rush }
    seconds -= (1.0 - rng.float()).ln() / if is_rush { 300.0 } else { 45.0 }

    edit shopper = shoppers[rng.below(shoppers_at_once)]
    events.push(Event {
      time: Moment.epoch() + whole(seconds * 1000.0) * 1ms,
      session: "shopper {shopper.id}",
      operation: shopper.operation,
      key: "product {whole(products.pow(rng.float()))}",
      size: whole((7.0 + rng.normal()).exp()),
    })

    if next_operation(shopper.operation, rng.below(100)) is some(operation) {
      shopper.operation = operation
    } else {
      shopper = Shopper { id: shoppers_at_once + at, operation: "search" }
    }
  }

  events
}

// Returns none if the shopper leaves.
table next_operation(last: Str, roll: Int) -> Text? {
  "search" | 0..80  => "view"
  "search" | 80..95 => "search"
  "view"   | 0..55  => "view"
  "view"   | 55..75 => "search"
  "view"   | 75..85 => "add"
  "add"    | 0..20  => "pay"
  "add"    | 20..90 => "view"
  _        | _      => none
}

fn whole(number: F64) -> Size {
  number.to_int(0, 1 << 56) else panic("the shop's numbers are small")
}
