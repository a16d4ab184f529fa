import ./test_lists { list_of }

// The model works on texts, and takes out one unbuildable line at a time until none is left.
data Line { rank: Size, left: Text, right: Text }

fn makes(lines: [Line], part: Str) -> Bool { lines.any(line => line.left + line.right == part) }

fn can_build(lines: [Line], part: Str) -> Bool { part.size == 1 or makes(lines, part) }

// Returns the ranks of the survivors, or none if the edit is refused.
fn model(edited: [Line]) -> List<Size>? {
  var survivors = copy edited, at = 0
  while at < survivors.size {
    line = survivors[at]
    missing = [line.left, line.right].filter(part => not can_build(survivors[..at], part))
    passed = survivors[at + 1..].filter(other => other.rank < line.rank)
    if missing.any(part => makes(passed, part)) { return none }
    if missing.is_empty() { at += 1 } else { _ = survivors.remove(at) }
  }

  survivors.map(line => line.rank)
}

// There are only two letters, so that two merges often make the same token.
fn trained(picks: [(u8, u8)]) -> List<Line> {
  var tokens: List<Text> = ["a", "b"], lines = List<Line>()
  for (first, second) in picks.first_items(12) {
    left = tokens[Int(first) % tokens.size]
    right = tokens[Int(second) % tokens.size]
    lines.push(Line { rank: lines.size, left, right })
    tokens.push(left + right)
  }

  lines
}

fn expect_as_model(lines: [Line], edited: [Line]) {
  list = list_of(lines.map(line => "{line.left} {line.right}").join(","))
  order = edited.map(line => line.rank)
  if model(edited) is some(ranks) {
    expect decide(list, order).survivors.merges == ranks.map(rank => list.merges[rank])
  } else {
    expect decide(list, order) fails Refused { .. }
  }
}

type Step = delete(u8) | move(u8, u8)

test "any edit of any list matches the model" (picks: List<(u8, u8)>, steps: List<Step>) {
  lines = trained(picks)
  var edited = copy lines
  for step in steps {
    if edited.is_empty() { break }
    match step {
      :delete(at) => _ = edited.remove(Int(at) % edited.size)
      :move(from, to) => {
        line = edited.remove(Int(from) % edited.size)
        edited.insert(Int(to) % (edited.size + 1), line)
      }
    }

    expect_as_model(lines, edited)
  }
}

fn try_every_edit(lines: [Line], top: [Line]) {
  expect_as_model(lines, top)
  for line in lines {
    if not top.has(line) { try_every_edit(lines, top + [line]) }
  }
}

test "every edit of a list with two ways to make a token matches the model" {
  // a b, b a, ab a, aba b, a ba, aba abab
  try_every_edit(trained([(0, 1), (1, 0), (2, 0), (4, 1), (0, 3), (4, 5)]), [])
}

test "two ways to make one token change nothing for the other merges" {
  list = list_of("a b, b c, ab c, a bc, x y, xy z")
  expect decide(list, [0, 1, 2, 3, 5]).survivors.merges == list.merges[..4]
  expect decide(list, [0, 1, 2, 3, 5, 4]) fails Refused {
    lines: [Misplaced { at: 4, maker: 4, .. }],
  }
}
