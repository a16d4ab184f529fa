test "a stamp is added once, on a line of its own" {
  stamp = of("a b 1\n")
  expect added("0 a b 1" + each("", "\n"), [stamp]) == "0 a b 1\n{stamp}\n"
  expect added("{stamp}\r\n0 a b 1", [stamp]) == "{stamp}\r\n0 a b 1"
}

test "a stamped text is for its own list alone" (text: Text, contents: List<u8>, other: List<u8>) {
  stamped = added(text, [of(contents)])
  expect is_for_another_list(stamped, of(other)) == (other != contents)
  expect not is_for_another_list(stamped, of(contents))
}

test "a text with no stamp is taken to be for any list" {
  expect not is_for_another_list("# mine\n0 a b 1\n", of("a b 1\n"))
}

type Wanted = List<u8> where it.size > 0

test "a text's line about --only names its own texts, and no others" (
  text: Text,
  first: Wanted,
  other: Wanted,
) {
  second = each("or", "are", "shown.", " or ", "# Only merges with ", "\n")
  only = Selection { texts: [first, second.bytes, second.bytes] }
  stamps = heading(of(""), only)
  [named] = selections_in(stamps.join("\n")) else panic("there's one such line")
  expect selections_in(added(text, stamps)).has(named)
  expect names(named, only) and not names(named, Selection {})
  expect names(named, Selection { texts: [second.bytes, other] }) == (other == first)
}

test "a line about --only is found wherever it's put, but a comment that only begins like one isn't" {
  expect selections_in("0 a b 1 # Only merges with a or ␣b are shown. # Delete\r") == ["a or ␣b"]
  expect selections_in("# Only merges with tags are junk.\n# Tags are shown.\n") == []
  expect selections_in("# Only merges with {each("", "a or ", "html tags")} are shown.") == []
}
