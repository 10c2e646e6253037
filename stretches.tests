import random

fn rounded(figures: [F64]) -> List<Text> { figures.map(figure => figure.to_fixed(2)) }

test "the example at the top of stretches.stet" {
  stretch = Stretch { length: 3, piece_length: 6 }
  expect [0, 1, 2, 3].map(apart => stretch.weight(apart)) == [0.5, 0.4, 0.25, 0.0]

  excesses = [0, 1, 2].map(uses => stretch.excess([0, 1, 3], uses))
  expect rounded(excesses.map(excess => excess.requests)) == ["1.50", "0.65", "0.00"]
  expect rounded([0, 1].map(uses => drop(excesses[uses], excesses[uses + 1]))) == ["0.85", "0.65"]

  // The other three keys add 0.5 each, so 2.35 keys have a first use, and 0.65 have a second.
  found = stretch.popularity([0, 0, 1, 0, 2, 3])
  expect rounded([1, 2, 3].map(top => F64(found.at_most(top)) / F64(fixed_one)))
    == ["1.65", "2.65", "3.00"]
}

// Keys come and go, and some are far hotter than others.
fn drifting(edit rng: random.Rng, count: Size) -> List<Int> {
  (kinds, life) = (1 + rng.below(8), 1 + rng.below(2 * count))
  List.filled_by(count, at => at / life + rng.below(1 + rng.below(kinds)))
}

// The share of a stretch that its top keys have, from every excess of every key.
fn exact_top_shares(keys: [Int], length: Int) -> List<F64> {
  stretch = Stretch { length, piece_length: keys.size }
  places = List.filled_by(keys.size, at => Int(at)).group_by(at => keys[at]).values()
  var excesses = List.filled(keys.size + 1, 0.0)
  for own in places {
    for uses in 0..own.size { excesses[uses] += stretch.excess(own, uses).requests }
  }

  List.filled_by(10, top => {
    var requests = 0.0
    for uses in 0..keys.size {
      keys_with = excesses[uses] - excesses[uses + 1]
      has_all = places.count(own => own.size > uses) <= top
      requests += if has_all { keys_with } else { min(keys_with, F64(top)) }
    }

    requests / F64(length)
  })
}

fn expect_no_share_to_change(seed: Int) {
  var rng = random.new(seed)
  keys = drifting(edit rng, 1500)
  length = 1 + rng.below(keys.size - 1)
  found = Stretch { length, piece_length: keys.size }.popularity(keys)
  for top, share in exact_top_shares(keys, length) {
    expect (F64(found.at_most(top)) / F64(found.total) - share).abs() < 0.000_1
  }
}

test "taking a much used key's excess as straight changes no share by 0.01%" (seed: Int) {
  expect_no_share_to_change(seed)
}

test "nor does it where two bends cancel out" {
  expect_no_share_to_change(each(1826, 3652, -5752567472854181))
}
