import ./test_lists { merges_of }

fn uses_of(pairs: Str, text: Str) -> List<Text> {
  var sample = Sample {}
  sample.add(text)
  run(sample, merges_of(pairs)).uses.map(found => {
    used = found else return "unused"
    "{used.count} {used.example}"
  })
}

test "a merge's example is the word that gives most uses over the whole sample" {
  expect uses_of("a b, c d", "abab,ab,ab,ab") == ["5 ab", "unused"]
  expect uses_of("a b", "ab,ab,ababab") == ["5 ababab"]
  expect uses_of("a b, b c", "abcbcab,ab") == ["3 abcbcab", "1 abcbcab"]
}

test "words that tie go in the order of their bytes, and not of their spellings" {
  expect uses_of("a b", each("ab,Zab, ab", " ab,ab,Zab")) == ["3 ␣ab"]
  expect uses_of("a b", "abab,ab,ab") == ["4 ab"]
}

test "an example is cut after 40 characters, which are counted before they're spelled" {
  (character, spelled) = each(
    (concat(["a"]), "a"),
    (concat(["日"]), "日"),
    (concat(["\n"]), `\n`),
    (concat(["\u{a0}"]), `\xc2\xa0`),
    (concat([[0xff]]), `\xff`),
  )

  count = each(1, 39, 40, 41, 1000)
  word = List.filled(count, character).flat_map(bytes => bytes)
  expect example_of(word) == spelled.repeat(min(count, 40)) + if count > 40 { "…" } else { "" }
}

test "each byte of a character that's cut off counts as one" {
  expect example_of(concat(["-".repeat(39), [0xe6, 0x97]])) == "-".repeat(39) + `\xe6…`
}

test "words that begin alike are counted apart before one is cut" {
  long = "ab" + "c".repeat(40)
  expect uses_of("a b", "{long}x,{long}y,{long}z,abd,abd") == ["5 abd"]
}
