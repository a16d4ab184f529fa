import ./merges { Merge }
import ./test_lists { Letter, list_from, merges_of, plain_tokens, spelled }

fn tokenizer_for(list: [Merge]) -> Tokenizer {
  Tokenizer(list.map(merge => (merge.left, merge.right)))
}

fn applied(pairs: Str, word: Str) -> Text {
  done = tokenizer_for(merges_of(pairs)).apply(word)
  "{done.tokens.map(token => token.utf8_lossy()).join(" ")} by {done.joins}"
}

test "the pair whose merge comes first is joined, leftmost on a tie" {
  expect applied("i n, in g, n g", "sing") == "s ing by [0, 1]"
  expect applied("n g, i n, in g", "sing") == "s i ng by [0]"
  expect applied("- -, -- -", "-----") == "-- --- by [0, 0, 1]"
  expect applied("a b", "") == " by []"
}

test "of two merges with the same parts, the upper one is used" {
  expect applied("c d, a b, a b", "abab") == "ab ab by [1, 1]"
}

test "a token is the same whichever merge made it, and can bring an earlier merge back into play" {
  expect applied("b c, a b, ab c, abc a, a bc", "abcabc") == "abca bc by [0, 0, 4, 3]"
}

fn expect_as_model(list: [Merge], word: [u8]) {
  done = tokenizer_for(list).apply(word)
  expect (done.tokens.map(token => concat([token])), done.joins) == plain_tokens(word, list)
}

test "it agrees with a plain model" (picks: List<(u8, u8)>, letters: List<Letter>) {
  list = list_from(picks).merges
  expect_as_model(list, spelled(letters))

  // Random letters seldom spell the longer tokens.
  expect_as_model(list, list.reversed().first_items(12).flat_map(merge => merge.token))
}
