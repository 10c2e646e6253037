import random

// 800 zeros, with the value at the first `count` multiples of `step`.
fn sprinkled(value: Int, count: Int, step: Int) -> List<Int> {
  List.filled_by(800, at => if at % step == 0 and at / step < count { value } else { 0 })
}

test "an item is omitted if it should have come up ten times" {
  expect omitted_item(sprinkled(7, 10, 80), List.filled(800, 0), Options {}) == 7
  expect omitted_item(sprinkled(7, 9, 80), List.filled(8000, 0), Options {}) is none
  expect omitted_item(sprinkled(7, 10, 80), List.filled(799, 0), Options {}) is none
  expect omitted_item(sprinkled(7, 10, 80), sprinkled(7, 1, 80), Options {}) is none
}

test "an item that's in only half of the slices needn't be generated" {
  expect omitted_item(sprinkled(7, 40, 10), List.filled(800, 0), Options {}) is none
  expect omitted_item(sprinkled(7, 41, 10), List.filled(800, 0), Options {}) == 7
}

test "a peak is exceeded by regular values that are over a tenth larger" {
  expect exceeded_peak(sprinkled(111, 10, 80), List.filled(800, 100), Options {}) == 100
  expect exceeded_peak(sprinkled(110, 10, 80), List.filled(800, 100), Options {}) is none
  expect exceeded_peak(sprinkled(111, 40, 10), List.filled(800, 100), Options {}) is none
}

fn drawn(edit rng: random.Rng, kinds: Int, count: Size) -> List<Int> {
  List.filled_by(count, _ => rng.below(kinds))
}

test "chance alone omits nothing, however many kinds of item there are" {
  kinds = each(3, 30, 300, 3000, 30_000)
  count = max(kinds * each(4, 7, 10, 13), 240)
  var rng = random.new(count)
  real = drawn(edit rng, kinds, count)
  expect omitted_item(real, drawn(edit rng, kinds, each(count / 2, count, count * 2)), Options {})
    is none
}

test "an item that's left out is still found among many kinds" {
  kinds = each(30, 300, 3000, 30_000)
  var rng = random.new(kinds), real = drawn(edit rng, kinds, kinds * 8)
  for at in 0..24 { real[at * real.size / 24] = -1 }
  expect omitted_item(real, drawn(edit rng, kinds, real.size), Options {}) == -1
}
