test "a stamp is added once, on a line of its own" {
  stamp = of("a b 1\n")
  expect added("0 a b 1" + each("", "\n"), stamp) == "0 a b 1\n{stamp}\n"
  expect added("{stamp}\r\n0 a b 1", stamp) == "{stamp}\r\n0 a b 1"
}

test "a stamped text is for its own list alone" (text: Text, contents: List<u8>, other: List<u8>) {
  stamped = added(text, of(contents))
  expect is_for_another_list(stamped, of(other)) == (other != contents)
  expect not is_for_another_list(stamped, of(contents))
}

test "a text with no stamp is taken to be for any list" {
  expect not is_for_another_list("# mine\n0 a b 1\n", of("a b 1\n"))
}
