import ./merges { MergeList }
import ./report
import ./test_lists { list_of }
import ./verdict

fn four_merges() -> MergeList { list_of("a b, ab c, # #, abc d") }

// Each merge's line as it's first printed, behind a #.
const comments: [Text; 4] = [
  "#     0  a                 b                       100",
  "#     1  ab                c                        99",
  "#     2  #                 #                        98",
  "#     3  abc               d                        97",
]

// Writes "[2]" for the comment that brings back merge 2.
fn reopened(saved: Str) -> Text {
  var text = with_deleted_merges(saved, four_merges().merges, Selection {})
  for rank, comment in comments { text = text.replace(comment, "[{rank}]") }
  text
}

test "a deleted merge comes back below the rank before it, wherever that is" {
  expect reopened("0 a b 100\n# mine\n2 # # 98\n\n") == "0 a b 100\n[1]\n# mine\n2 # # 98\n[3]\n\n"
  expect reopened("2 # # 98\n0 a b 100\n") == "2 # # 98\n[3]\n0 a b 100\n[1]\n"
  expect reopened("0 a b 100\n# mine\n") == "0 a b 100\n[1]\n[2]\n[3]\n# mine\n"
  expect reopened("#2 # # 98\n0 a b 100\n") == "#2 # # 98\n[3]\n0 a b 100\n[1]\n"
}

test "rank 0 goes above the first merge's line, or at the end if there's none" {
  expect reopened("# top\n3 abc d 97\n2 # # 98\n") == "# top\n[0]\n[1]\n3 abc d 97\n2 # # 98\n"
  expect reopened("# top\n# 1 ab c 99\n2 # # 98\n") == "# top\n[0]\n# 1 ab c 99\n2 # # 98\n[3]\n"
  expect reopened("# top\n\n# end") == "# top\n\n# end\n[0]\n[1]\n[2]\n[3]\n"
}

test "a line that's already behind a # gets no second comment" {
  line = each("#1 ab c 99", " \t#\t1  ab\tc 99 ", "# 1 ab c 99 # junk")
  expect reopened("0 a b 100\n{line}\n") == "0 a b 100\n{line}\n[2]\n[3]\n"
}

test "a comment that wouldn't restore the merge doesn't stand for its line" {
  line =
    each("# 1 is junk", "# 1 ab c", "# 1 ab c 9", "# 1 ab c 99 junk", "## 1 ab c 99", "# 9 a b 1")
  expect reopened("0 a b 100\n{line}\n") == "0 a b 100\n[1]\n[2]\n[3]\n{line}\n"
}

test "of a merge's several lines, the live one counts, or else the first" {
  expect reopened("#0 a b 100\n0 a b 100\n#0 a b 100\n")
    == "#0 a b 100\n0 a b 100\n[1]\n[2]\n[3]\n#0 a b 100\n"
  expect reopened("#0 a b 100\n#0 a b 100\n") == "#0 a b 100\n[1]\n[2]\n[3]\n#0 a b 100\n"
}

test "the user's spaces, line endings and byte order mark stay" {
  end = each("\n", "\r\n", "\r")
  mark = each("", "\u{feff}")
  expect reopened("{mark}\t1 ab  c 99 # why  {end} {end}2 # # 98 " + each("", end))
    == "{mark}[0]{end}\t1 ab  c 99 # why  {end} {end}2 # # 98 {end}[3]{end}"
}

test "the comments of a refusal that has been mended are taken out" {
  saved = "# REFUSED because of line 2.\n0 a b 100\n1 ab c 99 # why  # REFUSED because it's above\n"
    + "#2 # # 98  # REFUSED because it's above\n"
  expect reopened(saved) == "0 a b 100\n1 ab c 99 # why\n#2 # # 98\n[3]\n"
}

fn report_of(saved: Str) -> Text? {
  :accepted(outcome) = verdict.judge(saved, four_merges(), Selection {}) else return none
  report.render(four_merges().merges, outcome)
}

test "whatever was deleted, taking out each # gives the text that was first printed" {
  rows = comments.map(comment => comment.trim_prefix("#") + "\n")
  kept = each(0..16)
  var saved = "// top\n"
  for rank, row in rows {
    if (kept >> rank) & 1 == 1 { saved.add(row) }
  }

  expect with_deleted_merges(saved, four_merges().merges, Selection {}).replace("\n#", "\n")
    == "// top\n" + rows.join("")
}

type Typed = live(u8) | commented(u8) | remark(Text) | blank | refusal | refused(u8)

table Ending | text: Str {
  lf         | "\n"
  cr_lf      | "\r\n"
  cr         | "\r"
  spaced     | " \t\n"
}

fn typed_text(lines: [(Typed, Ending)]) -> Text {
  var text = "", used = Set<Int>()
  for (line, ending) in lines {
    if line is :live(pick) | :refused(pick) {
      if used.has(Int(pick) % 4) { continue }
      used.add(Int(pick) % 4)
    }

    text.add(match line {
      :live(pick) => comments[pick % 4].trim_prefix("#")
      :commented(pick) => comments[pick % 4]
      :remark(words) => "#{words}"
      :blank => ""
      :refusal => "{listing.marker} of line 2."
      :refused(pick) => "{comments[pick % 4].trim_prefix("#")}  {listing.marker} it was"
    })

    text.add(ending.text)
  }

  text
}

test "saving the reopened text gives the same report, and going back again adds nothing" (
  lines: List<(Typed, Ending)>,
  has_mark: Bool,
  is_ended: Bool,
) {
  typed = (if has_mark { "\u{feff}" } else { "" }) + typed_text(lines)
  saved = if is_ended { typed[..] } else { typed.trim_end() }
  first_report = report_of(saved) else return
  again = with_deleted_merges(saved, four_merges().merges, Selection {})
  expect report_of(again) == first_report
  expect with_deleted_merges(again, four_merges().merges, Selection {}) == again
}
