fn pair(first: Str, next: Str) -> Pair { Pair { first, next } }

test "interleaved sessions are kept apart" {
  expect pairs([1, 2, 1, 2, 1], ["view", "search", "add", "view", "pay"])
    == [pair("view", "add"), pair("search", "view"), pair("add", "pay")]
}

expect pairs([1, 2, 3], ["view", "add", "pay"]).is_empty()
expect pairs([1, 1, 1], ["view", "view", "view"]) == [pair("view", "view"), pair("view", "view")]
