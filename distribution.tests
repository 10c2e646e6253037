import ./mix { tally }

test "counts and percentiles are exact" {
  found = Distribution.of(tally([70, 5, 5, 9]))
  expect [4, 5, 8, 9, 70, 1000].map(value => found.at_most(value)) == [0, 2, 2, 3, 4, 4]
  expect [0, 50, 51, 75, 76, 100].filter_map(p => found.percentile(p)) == [5, 5, 9, 9, 70, 70]
}

test "an infinite observation is above every value" {
  found = Distribution.of(tally([3]), infinite: 1)
  expect found.total == 2 and found.at_most(Int.max_value()) == 1
  expect found.percentile(50) == 3 and found.percentile(51) is none
}

expect Distribution.of(Map()).percentile(50) is none

fn of(values: [Int]) -> Distribution { Distribution.of(tally(values)) }

test "pooling adds up the counts" {
  pooled = Distribution.pool([of([1, 5, 5]), Distribution.of(tally([5, 9]), infinite: 2)])
  expect [1, 5, 9].map(value => pooled.at_most(value)) == [1, 4, 5] and pooled.total == 7
}

test "a shift has a size in each direction" {
  expect of([50]).shift_from(of([10, 900, 900, 900])) == Shift {
    lower: [Surplus { share: 75, value: 50 }],
    higher: [Surplus { share: 25, value: 10 }],
  }
}

test "values within a tenth count as the same" {
  expect of([1000]).shift_from(of([1100])).gap() == 0
  expect of([1100]).shift_from(of([1000])).gap() == 0
  expect of([1000]).shift_from(of([1101])).gap() == 100
  expect of([1101]).shift_from(of([1000])).gap() == 100
}

test "infinite observations are higher than any others" {
  never_repeats = Distribution.of(Map(), infinite: 4)
  expect never_repeats.shift_from(of([7])).higher == [Surplus { share: 100, value: 7 }]
  expect never_repeats.shift_from(never_repeats).gap() == 0
}

// Tries every threshold, and takes 255 to stand for an infinite value.
fn plain_surplus(a: [u8], b: [u8]) -> Int {
  var most = 0
  for limit in 0..255 {
    in_a = a.count(value => value <= limit)
    in_b = b.count(value => value != 255 and Int(value) * 10 <= limit * 11)
    most = max(most, (in_a * b.size - in_b * a.size) * 10_000 / (a.size * b.size))
  }

  most
}

fn of_bytes(values: [u8]) -> Distribution {
  finite = values.filter(value => value != 255).map(value => Int(value))
  Distribution.of(tally(finite), infinite: values.size - finite.size)
}

test "a shift is the largest surplus at any threshold" (a: List<u8>, b: List<u8>) {
  if a.is_empty() or b.is_empty() { return }
  shift = of_bytes(a).shift_from(of_bytes(b))
  expect largest(shift.lower).share.units == plain_surplus(a, b)
  expect largest(shift.higher).share.units == plain_surplus(b, a)
}
