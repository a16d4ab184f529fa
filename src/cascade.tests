import ./test_lists { list_of }

fn fates_after(pairs: Str, order: [Size]) -> List<Fate> { run(list_of(pairs), order).fates }

fn without(parts: [Text]) -> Fate { :removed(parts.map(part => copy part.bytes)) }

test "a deletion reaches merges that are built on it through others, on either side" {
  expect fates_after("a b, ab c, d abc, c d", [1, 2, 3])
    == [:deleted, without(["ab"]), without(["abc"]), :kept]
}

test "a merge that only contains the deleted token's text stays" {
  expect fates_after("a b, b c, a bc", [1, 2]) == [:deleted, :kept, :kept]
}

test "deleting a merge leaves its own parts alone" {
  expect fates_after("a b, ab c", [0]) == [:kept, :deleted]
}

test "a token that two merges make lasts until both are gone" {
  pairs = "a b, b c, ab c, a bc, abc d"
  expect fates_after(pairs, [1, 2, 3, 4]) == [:deleted, :kept, without(["ab"]), :kept, :kept]
  expect fates_after(pairs, [1, 2, 4])
    == [:deleted, :kept, without(["ab"]), :deleted, without(["abc"])]
}

test "the survivors come in the user's order" {
  survivors = run(list_of("a b, c d, ab e, e f"), [3, 0, 2]).survivors
  expect survivors.merges.map(merge => merge.token.utf8_lossy()) == ["ef", "ab", "abe"]
}

test "everything may be deleted" { expect run(list_of("a b, ab c"), []).survivors.merges == [] }

test "each missing part is named once" {
  expect fates_after("a b, c d, ab cd, ab ab", [2, 3])[2..]
    == [without(["ab", "cd"]), without(["ab"])]
}
