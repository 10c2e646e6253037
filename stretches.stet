// Measures the keys of the longer side in an average stretch that's as long as the shorter one,
// since a longer recording has more keys and more repeats.
//
// Stretches that overlap would count some requests twice, and joining the side's end to its start
// would make up repeats. So the side is cut into pieces that don't overlap, and what a piece's
// average stretch holds is worked out from how far apart each key's uses are, wherever they are.
//
// For example, take a stretch of 3 requests in the piece "X X B X C D", where key X has the places
// 0, 1 and 3. stretches.tests checks these figures.
// - `weight`: Two requests that are 1 apart could have 2 places in the stretch and 5 in the piece,
//   so they weigh 0.4. Those that are 2 apart weigh 0.25, and those that are 3 apart don't fit. One
//   request, which is 0 apart from itself, weighs 0.5.
// - `Excess`: The stretch has 3 × 0.5 = 1.5 requests for X. Those after its first use there follow
//   another use of X, so they're 0.4 + 0.25 = 0.65. None is after its second, since the three uses
//   don't fit.
// - `drop`: So X has a first use in 1.5 - 0.65 = 0.85 of the stretches, and a second in 0.65 of
//   them. Adding up every key's drops gives how many keys have each use, and so the ranks.

import ./distribution { Distribution }
import ./key_use { reuses }

pub fn repetition_over(keys: [Int], length: Int) -> Distribution {
  over_pieces(keys, length, (stretch, piece) => stretch.repetition(piece))
}

pub fn popularity_over(keys: [Int], length: Int) -> Distribution {
  over_pieces(keys, length, (stretch, piece) => stretch.popularity(piece))
}

// There's a piece for each whole stretch that fits, and they share the requests that are left over.
fn over_pieces(
  keys: [Int],
  length: Int,
  measure: fn(Stretch, [Int]) -> Distribution,
) -> Distribution {
  count = keys.size / length
  Distribution.pool(List.filled_by(count, at => {
    piece = keys[at * keys.size / count..(at + 1) * keys.size / count]
    measure(Stretch { length, piece_length: piece.size }, piece)
  }))
}

// A Distribution counts in Ints, so averages go into it in fixed point, where this is one request
// or one key.
const fixed_one = 1 << 20

fn to_fixed_point(average: F64) -> Int {
  (average * F64(fixed_one)).round().to_int() else panic("it's no more than a side's requests")
}

// Both lengths are in requests.
data Stretch { length: Int, piece_length: Int } where 1 <= length <= piece_length

// How often a stretch holds two requests that are this far apart, for each time that the piece
// does. It's the places that they could have in a stretch, over those that they could have in the
// piece.
fn Stretch.weight(self, apart: Int) -> F64 {
  if apart < @length { F64(@length - apart) / F64(@piece_length - apart) } else { 0.0 }
}

fn Stretch.repetition(self, piece: [Int]) -> Distribution {
  var repeats = Map<Int, F64>()
  for reuse in reuses(piece) {
    if reuse.age < @length {
      repeats.get_or_insert(reuse.distance, 0.0) += @weight(reuse.age)
    }
  }

  counts = Map.of(repeats.entry_list(), entry => (entry.key, to_fixed_point(entry.value)))
  Distribution.of(counts, infinite: @length * fixed_one - counts.values().sum())
}

fn Stretch.popularity(self, piece: [Int]) -> Distribution {
  ranked(@count_uses(places_by_key(piece)))
}

fn places_by_key(piece: [Int]) -> Map<Int, List<Int>> {
  var places = Map<Int, List<Int>>()
  for at, key in piece { places.get_or_insert(key, []).push(at) }
  places
}

// At index n, each list has how many keys are used more than n times.
data KeysBeyond { in_stretch: List<F64>, in_piece: List<Int> }

fn Stretch.count_uses(self, places: Map<Int, List<Int>>) -> KeysBeyond {
  var in_stretch = List.filled(@piece_length, 0.0), in_piece = List.filled(@piece_length, 0)
  for _, own in places {
    @add_key(edit in_stretch, own, @excess(own, 0), @excess(own, own.size))
    for uses in 0..own.size { in_piece[uses] += 1 }
  }

  KeysBeyond { in_stretch, in_piece }
}

// If 2.5 keys have an nth use, then ranks 1 and 2 have one each, and rank 3 has half of one. Chance
// can make that more keys than the piece has, and the last of its own then takes the rest.
fn ranked(keys_beyond: KeysBeyond) -> Distribution {
  var by_rank = Map<Int, Int>()
  for uses, average in keys_beyond.in_stretch {
    keys = to_fixed_point(average)
    for above in 0..keys.ceil_div(fixed_one) {
      rank = min(above + 1, keys_beyond.in_piece[uses])
      by_rank.get_or_insert(rank, 0) += min(keys - above * fixed_one, fixed_one)
    }
  }

  Distribution.of(by_rank)
}

// The requests that a key has in a stretch, after its first `uses` there.
data Excess { uses: Int, requests: F64 }

// A request is in the excess if the stretch also holds the one that's `uses` before it.
fn Stretch.excess(self, places: [Int], uses: Int) -> Excess {
  claim result.uses == uses

  var requests = 0.0
  for at in uses..places.size { requests += @weight(places[at] - places[at - uses]) }
  Excess { uses, requests }
}

// What the excess drops by with each further use, on average. That's how often a stretch has it.
fn drop(from: Excess, to: Excess) -> F64 {
  (from.requests - to.requests) / F64(to.uses - from.uses)
}

// Finding every excess of a key takes quadratic time, so it's only done for one with this many uses
// or fewer. That costs about 128 steps a request at most, and is exact at the plain model's sizes.
// A key with more has its excess taken as a straight line over narrow ranges that hardly bend.
const few_uses = 256

// A range is narrow if this many fit in the key's uses. A wide one isn't trusted, since two bends
// in it can cancel out. Halving to this width keeps to about the same cost for each request.
const narrow_ranges = 64

// How far a range's middle may be from the line, as a part of the key's requests. It's a hundredth
// of the 0.01% that a report can show, which leaves room for many ranges' errors to add up.
const slight_bend = 0.000_001

// Counts a key for each number of uses from `low` to `high`, by halving that range.
fn Stretch.add_key(self, edit keys_beyond: [F64], places: [Int], low: Excess, high: Excess) {
  decreases high.uses - low.uses

  if high.uses - low.uses > 1 and low.requests > 0.0 {
    middle = @excess(places, (low.uses + high.uses) / 2)
    bend = (drop(low, middle) - drop(low, high)).abs() * F64(middle.uses - low.uses)
    is_straight = places.size > few_uses
      and (high.uses - low.uses) * narrow_ranges <= places.size
      and bend <= F64(places.size) * @weight(0) * slight_bend
    if not is_straight {
      @add_key(edit keys_beyond, places, low, middle)
      @add_key(edit keys_beyond, places, middle, high)
      return
    }
  }

  for uses in low.uses..high.uses { keys_beyond[uses] += drop(low, high) }
}
