import random

// Keys come and go, and some are far hotter than others.
fn drifting(edit rng: random.Rng, count: Size) -> List<Int> {
  (kinds, life) = (1 + rng.below(8), 1 + rng.below(2 * count))
  List.filled_by(count, at => at / life + rng.below(1 + rng.below(kinds)))
}

// The share of a stretch that its top keys have, from every excess of every key.
fn exact_top_shares(keys: [Int], length: Int) -> List<F64> {
  stretch = Stretch { length, piece: keys.size }
  places = List.filled_by(keys.size, at => Int(at)).group_by(at => keys[at]).values()
  var excesses = List.filled(keys.size + 1, 0.0)
  for own in places {
    for uses in 0..own.size { excesses[uses] += stretch.excess(own, uses).requests }
  }

  List.filled_by(10, top => {
    var requests = 0.0
    for uses in 0..keys.size {
      keys_with = excesses[uses] - excesses[uses + 1]
      has_all = places.count(own => own.size > uses) <= top
      requests += if has_all { keys_with } else { min(keys_with, F64(top)) }
    }

    requests / F64(length)
  })
}

fn expect_no_share_to_change(seed: Int) {
  var rng = random.new(seed)
  keys = drifting(edit rng, 1500)
  length = 1 + rng.below(keys.size - 1)
  found = Stretch { length, piece: keys.size }.popularity(keys)
  for top, share in exact_top_shares(keys, length) {
    expect (F64(found.at_most(top)) / F64(found.total) - share).abs() < 0.000_1
  }
}

test "taking a much used key's excess as straight changes no share by 0.01%" (seed: Int) {
  expect_no_share_to_change(seed)
}

test "nor does it where two bends cancel out" {
  expect_no_share_to_change(each(1826, 3652, -5752567472854181))
}
