// Measures the keys of the longer side in an average stretch that's as long as the shorter one,
// since a longer recording has more keys and more repeats.
//
// Stretches that overlap would count some requests twice, and joining the side's end to its start
// would make up repeats. So the side is cut into pieces that don't overlap, and what a piece's
// average stretch holds is worked out from how far apart each key's uses are, wherever they are.

import ./distribution { Distribution }
import ./key_use { reuses }

pub fn repetition_over(keys: [Int], length: Int) -> Distribution {
  over_pieces(keys, length, (stretch, piece) => stretch.repetition(piece))
}

pub fn popularity_over(keys: [Int], length: Int) -> Distribution {
  over_pieces(keys, length, (stretch, piece) => stretch.popularity(piece))
}

// There's a piece for each whole stretch that fits, and they share the requests that are left over.
fn over_pieces(
  keys: [Int],
  length: Int,
  measure: fn(Stretch, [Int]) -> Distribution,
) -> Distribution {
  count = keys.size / length
  Distribution.pool(List.filled_by(count, at => {
    piece = keys[at * keys.size / count..(at + 1) * keys.size / count]
    measure(Stretch { length, piece: piece.size }, piece)
  }))
}

// Averages are rounded to this many parts of a request, or of a key.
const whole = 1 << 20

fn parts(amount: F64) -> Int {
  (amount * F64(whole)).round().to_int() else panic("it's no more than a side's requests")
}

// A stretch of `length` requests, in a piece that has `piece` of them.
data Stretch { length: Int, piece: Int } where 1 <= length <= piece

// How often a stretch holds two requests that are this far apart, for each time that the piece
// does. It's the places that they could have in a stretch, over those that they could have in the
// piece.
fn Stretch.weight(self, apart: Int) -> F64 {
  if apart < @length { F64(@length - apart) / F64(@piece - apart) } else { 0.0 }
}

fn Stretch.repetition(self, keys: [Int]) -> Distribution {
  var repeats = Map<Int, F64>()
  for reuse in reuses(keys) {
    if reuse.age < @length {
      repeats.get_or_insert(reuse.distance, 0.0) += @weight(reuse.age)
    }
  }

  counts = Map.of(repeats.entry_list(), entry => (entry.key, parts(entry.value)))
  Distribution.of(counts, infinite: @length * whole - counts.values().sum())
}

fn Stretch.popularity(self, keys: [Int]) -> Distribution {
  var places = Map<Int, List<Int>>()
  for at, key in keys { places.get_or_insert(key, []).push(at) }

  // At index n, these are how many keys a stretch uses more than n times, and how many the piece
  // does.
  var keys_beyond = List.filled(keys.size, 0.0), in_piece = List.filled(keys.size, 0)
  for _, own in places {
    @add_key(edit keys_beyond, own, @excess(own, 0), @excess(own, own.size))
    for uses in 0..own.size { in_piece[uses] += 1 }
  }

  // If 2.5 keys have an nth use, then ranks 1 and 2 have one each, and rank 3 has half of one.
  // Chance can make that more keys than the piece has, and the last of its own then takes the rest.
  var by_rank = Map<Int, Int>()
  for uses, amount in keys_beyond {
    count = parts(amount)
    for above in 0..count.ceil_div(whole) {
      by_rank.get_or_insert(min(above + 1, in_piece[uses]), 0) += min(count - above * whole, whole)
    }
  }

  Distribution.of(by_rank)
}

// The requests that a key has in a stretch, after its first `uses` there.
data Excess { uses: Int, requests: F64 }

// A request is in the excess if the stretch also holds the one that's `uses` before it.
fn Stretch.excess(self, places: [Int], uses: Int) -> Excess {
  claim result.uses == uses

  var requests = 0.0
  for at in uses..places.size { requests += @weight(places[at] - places[at - uses]) }
  Excess { uses, requests }
}

// What the excess drops by with each further use, on average. That's how often a stretch has it.
fn drop(from: Excess, to: Excess) -> F64 {
  (from.requests - to.requests) / F64(to.uses - from.uses)
}

// Finding every excess takes quadratic time. So if a key has more than a few uses, its excess is
// taken to be a straight line over a narrow range that bends far less than a report could show. A
// wide range isn't trusted, since two bends in it can cancel out.
const few_uses = 256
const narrow_ranges = 64
const slight_bend = 0.000_001

// Counts a key for each number of uses from `low` to `high`, by halving that range.
fn Stretch.add_key(self, edit keys_beyond: [F64], places: [Int], low: Excess, high: Excess) {
  decreases high.uses - low.uses

  if high.uses - low.uses > 1 and low.requests > 0.0 {
    middle = @excess(places, (low.uses + high.uses) / 2)
    bend = (drop(low, middle) - drop(low, high)).abs() * F64(middle.uses - low.uses)
    is_straight = places.size > few_uses
      and (high.uses - low.uses) * narrow_ranges <= places.size
      and bend <= F64(places.size) * @weight(0) * slight_bend
    if not is_straight {
      @add_key(edit keys_beyond, places, low, middle)
      @add_key(edit keys_beyond, places, middle, high)
      return
    }
  }

  for uses in low.uses..high.uses { keys_beyond[uses] += drop(low, high) }
}
