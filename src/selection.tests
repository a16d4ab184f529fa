import ./test_lists { merges_of }

fn matching(pairs: Str, terms: List<Token>) -> List<Text> {
  merges_of(pairs)
    .filter(merge => Selection { terms }.shows(merge))
    .map(merge => merge.token.utf8_lossy())
}

test "a merge is shown if its token has any of the terms, byte for byte" {
  pairs = "t h, th e, T H, h e, é t"
  expect matching(pairs, []) == ["th", "the", "TH", "he", "ét"]
  expect matching(pairs, ["he".bytes]) == ["the", "he"]
  expect matching(pairs, ["H".bytes, "x".bytes, "the".bytes]) == ["the", "TH"]
  expect matching(pairs, [[0xa9, 't']]) == ["ét"]
  expect matching(pairs, ["they".bytes]) == []
}

test "the lines that are left share out their places, and the other merges keep theirs" {
  merges = merges_of("a a, x a, b b, c c, x b, x c, d d, x d")
  only = Selection { terms: ["x".bytes] }
  expect only.arrange([7, 1, 5], merges) == [0, 7, 2, 3, 1, 6, 5]
  expect only.arrange([1, 4, 5, 7], merges) == [0, 1, 2, 3, 4, 5, 6, 7]
  expect only.arrange([], merges) == [0, 2, 3, 6]
}

type Line = hidden | deleted | moved_to(u8)

test "any edit is arranged as a plain model has it" (lines: List<Line>) {
  merges = lines.map(line => Merge(if line is :hidden { "a" } else { "x" }, "b", none, ""))
  var left = List<Size>(), seats = List<Size?>()
  for rank, line in lines {
    if line is :moved_to(at) { left.insert(Int(at) % (left.size + 1), rank) }
    seats.push(if line is :hidden { rank } else { none })
  }

  for at, place in left.sorted() { seats[place] = left[at] }

  expect Selection { terms: ["x".bytes] }.arrange(left, merges) == seats.filter_map(seat => seat)
  expect Selection {}.arrange(left, merges) == left
}
