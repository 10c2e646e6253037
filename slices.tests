fn cut(count: Size, size: Int) -> List<List<Int>> {
  measure_slices(List.filled_by(count, at => Int(at)), size, 2, slice => copy slice)
}

expect cut(4, 2) == [[0, 1], [2, 3]]
expect cut(5, 3) == [[0, 1, 2], [2, 3, 4]]

test "slices have one size, and leave nothing out" {
  for count in 1..40 {
    for size in 1..=count {
      slices = cut(count, size)
      expect slices.all(slice => slice.size == size)
      expect Set.of(slices.flat_map(slice => slice)).size == count
    }
  }
}

expect slice_size(Observations { real: 801, generated: 5000 }, Options {}) == 101
expect slice_size(Observations { real: 801, generated: 40 }, Options {}) == 40

test "one odd slice in eight is left out" {
  expect variation_among([1, 90, 2, 3, 1, 2, 4, 1]) == 4
  expect variation_among([1, 90, 2]) == 90
}
