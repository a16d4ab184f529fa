fn whole(contents: [u8]) -> Stamps { of(contents, [], Selection {}) }

test "a stamp is added once, on a line of its own" {
  stamps = whole("a b 1\n")
  stamp = stamps.plain_line()
  expect stamps.applied_to("0 a b 1" + each("", "\n")) == "0 a b 1\n{stamp}\n"
  expect stamps.applied_to("{stamp}\r\n0 a b 1") == "{stamp}\r\n0 a b 1"
}

test "a comment that's at odds with the run is marked as ignored, and no other is" {
  stamps = of("", [], Selection { terms: ["a".bytes, "b".bytes] })
  own = "{stamps.heading()[0]}\n# Only merges with b or a are shown.\n# Only merges with tags go.\n"
  other = "{stamps.count_opening()}7 of its merges.\r0 a b 1 # Only merges with a are shown.\n"
  expect stamps.applied_to(other + own)
    == other.replace("# ", "# Ignored: ") + own + "# Only merges with a or b are shown.\n"
}

test "a stamped text is for its own list alone" (text: Text, contents: List<u8>, other: List<u8>) {
  only = each(Selection {}, Selection { terms: ["a".bytes] })
  stamped = of(contents, [], only).applied_to(text)
  expect (of(other, [], only).mismatch(stamped, []) == :other_list) == (other != contents)
  expect of(contents, [], only).mismatch(stamped, []) is none
}

test "a text with no stamp is taken to be for any list" {
  expect whole("a b 1\n").mismatch("# mine\n0 a b 1\n", []) is none
}

type Wanted = List<u8> where it.size > 0

test "a text's line about --only names its own terms, and no others" (
  text: Text,
  first: Wanted,
  other: Wanted,
) {
  second = each("or", "are", "shown.", " or ", "# Only merges with ", "\n")
  stamps = of("", [], Selection { terms: [first, second.bytes, second.bytes] })
  [named] = selections_in(stamps.heading().join("\n")) else panic("there's one such line")
  expect selections_in(stamps.applied_to(text)).has(named)
  expect stamps.are_own_terms(named) and not whole("").are_own_terms(named)
  expect of("", [], Selection { terms: [second.bytes, other] }).are_own_terms(named)
    == (other == first)
}

test "a line about --only is found wherever it's put, but a comment that only begins like one isn't" {
  expect selections_in("0 a b 1 # Only merges with a or ␣b are shown. # Delete\r") == ["a or ␣b"]
  expect selections_in("# Only merges with tags are junk.\n# Tags are shown.\n") == []
  expect selections_in("# Only merges with {each("", "a or ", "html tags")} are shown.") == []
}
