import ./cascade
import ./test_lists { list_of }

fn misplaced_after(pairs: Str, order: [Size]) -> List<Text> {
  list = list_of(pairs)
  misplaced_lines(list.merges, order, cascade.run(list, order).fates)
    .map(line => "{order[line.at]} needs {line.part.utf8_lossy()} from {line.maker}")
}

test "merges that don't depend on each other may change places" {
  expect misplaced_after("a b, c d, ab cd", [1, 0, 2]) == []
}

test "a merge may not go above either of its parts" {
  expect misplaced_after("a b, c d, ab cd", [1, 2, 0]) == ["2 needs ab from 0"]
  expect misplaced_after("a b, c d, ab cd", [0, 2, 1]) == ["2 needs cd from 1"]
}

test "every misplaced line is found, but not the lines that are only built on one" {
  expect misplaced_after("a b, ab c, abc d, ab e", [1, 2, 3, 0])
    == ["3 needs ab from 0", "1 needs ab from 0"]
}

test "a line is misplaced even if the cascade would remove it" {
  expect misplaced_after("a b, ab c, abc d", [2, 1]) == ["2 needs abc from 1"]
}

test "a merge may go above one maker of its part, if another survives above it" {
  pairs = "a b, b c, ab c, a bc, abc d"
  expect misplaced_after(pairs, [0, 1, 2, 4, 3]) == []
  expect misplaced_after(pairs, [1, 2, 4, 3]) == ["4 needs abc from 3"]
}

test "a deletion isn't a reordering when a later merge makes the same token" {
  expect misplaced_after("a b, b c, ab c, abc d, a bc", [0, 1, 3, 4]) == []
}
