// Facts about a Fenwick tree's positions, and about counting the different keys in a stretch.

part of key_use

// The positions whose marks a Fenwick tree adds up at this index.
spec fn covers(index: Int, position: Int) -> Bool { (index & (index + 1)) <= position <= index }

proof fn next_cover(index: Size, position: Size) {
  require covers(index, position)
  claim (index | (index + 1)) > index and covers(index | (index + 1), position) by bits
}

proof fn no_cover_between(index: Size, position: Size, other: Size) {
  require covers(index, position)
  claim if index < other < (index | (index + 1)) { not covers(other, position) } by bits
}

proof fn covers_itself(index: Size) { claim 0 <= (index & (index + 1)) <= index by bits }

proof fn split_at_cover(marked: [Int], end: Size) {
  require end > 0
  claim marks_before(marked, end)
    == marks_before(marked, end & (end - 1)) + marked.count(each => covers(end - 1, each))

  covers_itself(end - 1)
}

// A key that isn't used again in a stretch adds one to its different keys.
proof fn drop_only_use(keys: [Int], from: Int, end: Int) {
  require 0 <= from < end <= keys.size, is_latest(keys, keys[from], from, end)
  claim different_keys(keys, from, end) == different_keys(keys, from + 1, end) + 1
  decreases end - from

  if end > from + 1 {
    drop_only_use(keys, from, end - 1)
    prove is_new_since(keys, from, end - 1) == is_new_since(keys, from + 1, end - 1)
  }
}
