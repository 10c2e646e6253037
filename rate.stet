// Measures how fast requests arrive on average, counting the time in which none do.

import ./bursts { BusyInterval, Interval }
import ./ratios { Ratios }

// So many requests in so many burst intervals, idle ones included.
pub data Rate { requests: Int, intervals: Int } where requests >= 1 and intervals >= 1

// Each side's rate, and the length of the intervals that they're counted in.
pub data Rates { real: Rate, generated: Rate, interval: Interval }

// The requests in one interval, to at least three significant digits, so that none is shown as 0.
Rate is Shown {
  fn text(self) -> Text {
    each = F64(@requests) / F64(@intervals)
    var places = 0
    while each * F64(10).powi(places) < 100.0 { places += 1 }
    each.to_fixed(places).without_trailing_zeros().with_commas()
  }
}

// Counts from the first of these intervals to the last, both included.
internal fn Rate.of(busy: [BusyInterval]) -> Rate {
  require not busy.is_empty()

  Rate {
    requests: busy.sum(each => each.load),
    intervals: busy[busy.size - 1].number - busy[0].number + 1,
  }
}

internal fn Rate.beside(self, other: Rate) -> Ratios {
  Ratios.of(@requests, @intervals, other.requests, other.intervals)
}
