import ./test_lists { merges_of }

test "each merge has a line with its rank, its parts and its count" {
  text = render(
    ["#"],
    [Merge(" ", "t", "1234", ""), Merge("#", "\n", none, ""), Merge("日本", "x", "0", "")],
    Selection {},
  )
  expect text.lines().last_items(4) == [
    "# rank  left              right                 fired",
    "     0  ␣                 t                      1234",
    `     1  #                 \n                        -`,
    "     2  日本              x                         0",
  ]
}

test "the unedited text reads back as every merge in order" (
  parts: List<(u8, Text, List<u8>, Char, u64?)>,
) {
  found = parts.map(((byte, text, bytes, letter, count)) => {
    digits: Text? = count.map(n => "{n}")
    Merge(concat([[byte], text]), concat([bytes, "{letter}"]), digits, "")
  })

  expect read_edit(render(["#"], found, Selection {}).lines(), found, Selection {}).order
      .map(rank => Int(rank))
    == List.filled_by(found.size, rank => rank)
}

const pairs = "a b, # #, ab c"

test "comments, blank lines, spacing and line endings don't matter" {
  text = "# 0 a b 100\r\n\r\n\t2\tab c   98 # keep this\r\n1 # # 99"
  expect read_edit(text.lines(), merges_of(pairs), Selection {})
    == Edit { order: [2, 1], lines: [2, 3] }
}

fn complaints_about(text: Str) -> List<Text> {
  _ = read_edit(text.lines(), merges_of(pairs), Selection {}) catch e {
    return e.lines.map(complaint => "{complaint.line}: {complaint.reason}")
  }

  []
}

test "every line that isn't one of the list's is refused" {
  expect complaints_about("0 a b 100\nx y\n3 c d 1\n0 a b 100\n-1 a b 100") == [
    "1: it doesn't begin with a rank",
    "2: no merge has the rank 3",
    "3: merge 0 is already listed above",
    "4: it doesn't begin with a rank",
  ]
}

test "a line that was altered, renumbered or joined to the next is refused" {
  text = each("0", "0 a c 100", "0 a b 10", "0 ab c 98", "0 a b 100 2 ab c 98")
  expect complaints_about(text) == ["0: it was changed from: 0 a b 100"]
}
