// Compares the demo's shop with a generator that's faithful but for one flaw.

import realism { Event, Report, compare }
import ../../demo/shop
import ./traffic { changed }

pub const shop_length = 24_000

// Compares the shop with another run of it, in which each event has been changed.
pub fn with_flaw(change: fn(Int, Event) -> Event) -> Report {
  compare(shop.traffic(1, shop_length), changed(shop.traffic(2, shop_length), change))
}
