import ./test_lists { list_of }

fn three_merges() -> MergeList { list_of("a b, ab c, c d") }

fn refusal_of(saved: Str) -> Text {
  :refused(text, _) =
    judge(saved, three_merges(), Selection {}) else panic("the text wasn't refused")
  text
}

fn survivors_of(saved: Str) -> List<Text> {
  :accepted(outcome) =
    judge(saved, three_merges(), Selection {}) else panic("the text wasn't accepted")
  outcome.survivors.merges.map(merge => merge.token.utf8_lossy())
}

test "a misplaced line gets a comment, and the rest of the user's text is kept" {
  expect refusal_of("# mine\n2 c d 98\n1 ab c 99 # why\n0 a b 100\n").lines() == [
    "# REFUSED because of line 4. Mend the text, or quit to give up.",
    "# mine",
    "2 c d 98",
    "1 ab c 99 # why  # REFUSED because it's above merge 0, which makes its part ab",
    "0 a b 100",
  ]
}

test "each line that can't be read gets a comment" {
  expect refusal_of("0 a b 100\noops\n1 ab d 99").lines() == [
    "# REFUSED because of 2 marked lines, starting at line 3. Mend the text, or quit to give up.",
    "0 a b 100",
    "oops  # REFUSED because it doesn't begin with a rank",
    "1 ab d 99  # REFUSED because it was changed from: 1 ab c 99",
  ]
}

test "a mended text is accepted with the comments still in it" {
  [banner, moved, part] = refusal_of("1 ab c 99\n0 a b 100\n").lines() else panic("three lines")
  expect survivors_of([banner, part, moved].join("\n")) == ["ab", "abc"]
}

test "comments don't pile up when a text is refused again" (noise: Text) {
  refused = refusal_of("oops\n{noise}\n1 ab c 99\n{noise}")
  expect refusal_of(refused) == refused
}

test "an empty text cancels, but comments alone delete every merge" {
  expect judge(each("", " \n\n", "\u{feff}"), three_merges(), Selection {}) is :canceled
  expect survivors_of("# rank left right fired\n") == []
}

test "a byte order mark from the editor is ignored" {
  expect survivors_of("\u{feff}2 c d 98\r\n") == ["cd"]
}

test "a line that's invisible, or that ends like one of our comments, is refused the same way twice" {
  refused = refusal_of("0 a b 100\n" + each("\u{feff}", "a# REFUSED because"))
  expect refusal_of(refused) == refused
}

test "a text that's saved with carriage returns for line endings keeps its merges" {
  text = "# rank left right fired\r0 a b 100  # REFUSED because of this\r2 c d 98 # mine\r1 ab c 99"
  expect survivors_of(text + each("", "\r", "\n")) == ["ab", "cd", "abc"]
}

test "the top comment points to the first of several misplaced lines" {
  :refused(text, _) = judge(
    "# mine\n1 ab c 99\n\n2 ab d 98\n0 a b 100",
    list_of("a b, ab c, ab d"),
    Selection {},
  ) else panic("the text wasn't refused")
  expect text.lines() == [
    "# REFUSED because of 2 marked lines, starting at line 3. Mend the text, or quit to give up.",
    "# mine",
    "1 ab c 99  # REFUSED because it's above merge 0, which makes its part ab",
    "",
    "2 ab d 98  # REFUSED because it's above merge 0, which makes its part ab",
    "0 a b 100",
  ]
}

test "the first line at fault is counted in the text as it was saved" {
  (saved, line) = each(
    ("1 ab c 99\n0 a b 100", 0),
    ("\u{feff}# mine\r\n\r2 c d 98\n1 ab c 99\n0 a b 100", 3),
    ("1 ab c 99\n0 a b 100\noops\noops", 2),
    (refusal_of("2 c d 98\n1 ab c 99\n0 a b 100")[..], 2),
    ("{marker} a\n0 a b 100  {marker} b\n {marker} c\noops\n{marker} d", 3),
  )

  expect judge(saved, three_merges(), Selection {}) is :refused(_, first) and first.line == line
}
