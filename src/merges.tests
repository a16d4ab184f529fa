import ./test_lists { list_of }

test "a list may be built on bytes and on earlier merges" {
  expect list_of("").merges.is_empty()
  expect list_of("a b, ab c, ab abc").merges[2].token == "ababc".bytes
}

test "a part that's made later, or never, is refused" {
  expect list_of("ab c, a b") fails MissingPart { rank: 0, .. }
  expect list_of("a b, c ba") fails MissingPart { rank: 1, .. }
}
