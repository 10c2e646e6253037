// Facts about a Fenwick tree's positions, and about counting the different keys in a range.

part of key_use

proof fn next_cover(index: Size, position: Size) {
  require covers(index, position)
  claim (index | (index + 1)) > index and covers(index | (index + 1), position) by bits
}

// A key that isn't used again in a range adds one to its different keys.
proof fn drop_only_use(keys: [Int], from: Int, end: Int) {
  require 0 <= from < end <= keys.size, is_latest(keys, keys[from], from, end)
  claim different_keys(keys, from, end) == different_keys(keys, from + 1, end) + 1
  decreases end - from

  if end > from + 1 { drop_only_use(keys, from, end - 1) }
}
