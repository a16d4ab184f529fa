import ./samples { merges_of }

fn uses_of(pairs: Str, text: Str) -> List<Text> {
  var sample = Sample {}
  sample.add(text)
  run(sample, merges_of(pairs)).uses.map(found => {
    used = found else return "unused"
    "{used.count} {used.example}"
  })
}

test "a merge's example is the word that gives most uses over the whole sample" {
  expect uses_of("a b, c d", "abab,ab,ab,ab") == ["5 ab", "unused"]
  expect uses_of("a b", "ab,ab,ababab") == ["5 ababab"]
  expect uses_of("a b, b c", "abcbcab,ab") == ["3 abcbcab", "1 abcbcab"]
}

test "words that tie go in the order of their bytes, and not of their spellings" {
  expect uses_of("a b", each("ab,Zab, ab", " ab,ab,Zab")) == ["3 ␣ab"]
  expect uses_of("a b", "abab,ab,ab") == ["4 ab"]
}
