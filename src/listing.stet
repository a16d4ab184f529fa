// The text that the user edits: how it's written, and how it's read back.

import unicode
import ./merges { Merge }
import ./plain_text { add_line, is_at_line_start, is_one_line, is_word }
import ./selection { Selection, is_shown, is_shown_order, shown_ranks }
import ./spelling
import ./trial { Trial, Use }

// These line up with the columns of `row`.
pub const headings = "# rank  left              right                 fired"

const instructions: [Text; 7] = [
  "# Delete a line to delete its merge. The merges that are built on it will go too.",
  "# Move a line to reorder it, but keep it below the merges that make its parts.",
  "# Leave each line's rank, parts and count as they are.",
  "# Save and quit when you're done. To cancel, delete everything, even these comments.",
  "# ␣ is a space, and \\xNN is a byte that can't be shown.",
  "#",
  headings,
]

// This begins each comment about a refusal. No merge's own words can spell it, since a count is a
// number.
pub const marker = "# REFUSED because"

// The build works this out, which is far quicker than a proof about each letter.
const are_instructions_clean: Bool = instructions.all(line => is_clean_comment(line))

fn is_clean_comment(line: Str) -> Bool {
  claim if result { is_clean(line) and line.bytes[0] == '#' }

  line.starts_with("#")
    and not (line.has('\n') or line.has('\r') or line.bytes.contains(marker))
    and not line.bytes[line.size - 1].is_space()
}

// The words of a merge's line.
pub fn fields(rank: Int, merge: Merge) -> [Text; 4] {
  claim result[1] == spelling.shown(merge.left) and result[2] == spelling.shown(merge.right)
  claim every word in result { is_word(word) }

  ["{rank}", spelling.readable(merge.left), spelling.readable(merge.right), merge.count else "-"]
}

// The widths are fixed, so that one very long token doesn't widen every line.
pub fn row(words: [Text; 4]) -> Text {
  proved require every word in words { is_word(word) }
  claim result.word_list() == words and is_clean(result)

  [rank, left, right, count] = words
  gaps = [
    6 - rank.size,
    2,
    2 + max(16 - unicode.display_width(left), 0),
    2 + max(16 - unicode.display_width(right), 0) + max(9 - count.size, 0),
  ]

  var line = ""
  for column, word in words {
    invariant line.word_list() == words[..column] and (line.is_empty() or is_clean(line))

    gap = " ".repeat(gaps[column])
    proof plain_text.word_is_added(line, gap, word)
    prove not has_marker(line + gap + word)
    line.add(gap)
    line.add(word)
  }

  line
}

// A merge's line in the editor. `tried` is the list's trial on the sample, if there is one.
pub fn line_for(rank: Int, merge: Merge, tried: Trial?) -> Text {
  claim shows(result, rank, merge) and is_clean(result)

  line = row(fields(rank, merge))
  found = tried else return line
  "{line}  # {usage(found.uses[rank])}"
}

fn usage(found: Use?) -> Text {
  used = found else return "unused"
  "used {used.count.with_commas()}, as in {used.example}"
}

pub spec fn has_marker(line: [u8]) -> Bool {
  any at in 0..line.size { appears_at(line, marker, at) }
}

// Whether the line is whole, and has nothing that's taken out of a saved text.
pub spec fn is_clean(line: [u8]) -> Bool {
  is_one_line(line) and not has_marker(line) and line.last() is some(last) and not last.is_space()
}

// Whether the lines are some comments, and then the line of each merge that's shown, in order.
pub spec fn is_listing_of(text: [[u8]], merges: [Merge], only: Selection) -> Bool {
  has_lines_for(text, merges, shown_ranks(merges, only))
}

pub spec fn has_lines_for(text: [[u8]], merges: [Merge], ranks: [Int]) -> Bool {
  top = text.size - ranks.size
  top > 0
    and (every line in text { is_clean(line) })
    and (every at in 0..top { text[at][0] == '#' })
    and every at, rank in ranks {
      0 <= rank < merges.size and shows(text[top + at], rank, merges[rank])
    }
}

pub fn render(stamps: [Text], merges: [Merge], only: Selection, tried: Trial? = none) -> Text {
  require stamps.all(line => is_clean_comment(line))
  claim is_listing_of(result.line_list(), merges, only)

  prove are_instructions_clean
  prove every line in instructions { is_clean_comment(line) }
  comments = stamps + instructions
  prove every line in comments { is_clean(line) and line.bytes[0] == '#' }
  var text = ""
  for index, line in comments {
    invariant is_at_line_start(text) and text.line_list() == comments[..index]

    add_line(edit text, line)
  }

  for rank, merge in merges {
    spec above = range_list(0, rank).filter(other => not selection.is_hidden(merges, only, other))

    invariant is_at_line_start(text) and has_lines_for(text.line_list(), merges, above)

    if not only.shows(merge) { continue }
    line = line_for(rank, merge, tried)
    add_line(edit text, line)
  }

  text
}

// Why a line is refused. `line` counts from 0, and `reason` follows the word "because".
pub data Complaint { line: Size, reason: Text }
pub data Complaints { lines: List<Complaint> }

// The merges that are left in the text, from top to bottom, and the line that each is on.
pub data Edit { order: List<Size>, lines: List<Size> }

// The line that each rank is on.
pub fn Edit.lines_by_rank(self) -> Map<Size, Size> {
  proved require @lines.size == @order.size
  proved require every at, rank in @order { not @order[..at].has(rank) }
  claim every at, rank in @order { result.get(rank) == @lines[at] }

  var found = Map<Size, Size>()
  for at, rank in @order { found[rank] = @lines[at] }

  found
}

pub data BadLine { reason: Text }

// Whether the line is blank or a comment.
pub spec fn is_remark(line: [u8]) -> Bool {
  words = line.word_list()
  words.size == 0 or words[0].starts_with("#")
}

// The number that the line begins with.
pub spec fn rank_of(line: [u8]) -> Size? {
  Size.of(try (try line.word_list().first()).parse_digits(10))
}

// The ranks that begin the lines, from top to bottom.
pub spec fn ranks_in(text: [[u8]]) -> [Size] {
  decreases text.size
  claim every rank: Size {
    result.has(rank) == any line in text { rank_of(line) == rank }
  }

  last = text.last() else return []
  above = ranks_in(text[..text.size - 1])
  if rank_of(last) is some(rank) { above + [rank] } else { above }
}

// Whether the line has this merge's parts and count after its rank, and then at most a comment.
pub spec fn shows(line: [u8], rank: Int, merge: Merge) -> Bool {
  words = line.word_list()
  words.size >= 4
    and words[0] == signed_decimal(rank)
    and words[1] == spelling.shown(merge.left)
    and words[2] == spelling.shown(merge.right)
    and words[3] == (merge.count else "-").bytes
    and (words.size == 4 or words[4].starts_with("#"))
}

// Whether it's the line of one of the merges that are shown.
pub spec fn is_listed(line: [u8], merges: [Merge], only: Selection) -> Bool {
  rank_of(line) is some(rank)
    and 0 <= rank < merges.size
    and is_shown(merges[rank], only)
    and shows(line, rank, merges[rank])
}

// Whether the line isn't one of the list's, or repeats one that's above it.
pub spec fn is_unreadable(text: [[u8]], at: Int, merges: [Merge], only: Selection) -> Bool {
  0 <= at < text.size
    and not is_remark(text[at])
    and (not is_listed(text[at], merges, only) or any above in 0..at {
      is_listed(text[above], merges, only) and rank_of(text[above]) == rank_of(text[at])
    })
}

// Whether the edit has each line that isn't a remark, from top to bottom, with the rank on it.
pub spec fn is_edit_of(text: [[u8]], edited: Edit) -> Bool {
  edited.lines.size == edited.order.size
    and (every at, line in edited.lines {
      line < text.size and not is_remark(text[line]) and rank_of(text[line]) == edited.order[at]
    })
    and (every at, line in edited.lines {
      every above in 0..at { edited.lines[above] < line }
    })
    and every index, line in text {
      is_remark(line) or any listed in edited.lines { listed == index }
    }
}

// Returns none for a comment or a blank line. The other words have to match the rank, or
// renumbering the lines would quietly keep the wrong merges.
pub fn rank_on(line: Str, merges: [Merge], only: Selection) -> Size? {
  claim succeeds == (is_remark(line) or is_listed(line, merges, only))
  claim if succeeds { (result is none) == is_remark(line) }
  claim if succeeds and result is some(rank) { rank < merges.size and rank_of(line) == rank }
  claim if fails BadLine { reason } { is_one_line(reason) }

  words = line.words().list()
  first = try words.first()
  if first.starts_with("#") { return none }
  number = first.parse_digits(10) else fail BadLine { reason: "it doesn't begin with a rank" }
  if number >= merges.size { fail BadLine { reason: "no merge has the rank {number}" } }

  rank = Size(number)
  if not only.shows(merges[rank]) { fail BadLine { reason: "--only doesn't show merge {rank}" } }

  expected = fields(rank, merges[rank])
  has_extra_words = words.get(4) is some(word) and not word.starts_with("#")
  is_unchanged = words.size >= 4 and every at in 0..4 { words[at] == expected[at] }
  if not is_unchanged or has_extra_words {
    fail BadLine { reason: "it was changed from: {expected.join(" ")}" }
  }

  rank
}

pub fn read_edit(text: [Str], merges: [Merge], only: Selection) -> Edit {
  claim if succeeds {
    is_shown_order(result.order, merges, only) and is_edit_of(text, result)
  }

  claim if succeeds { result.order == ranks_in(text) }

  // It refuses the lines that can't be read, and no others.
  claim fails == any at in 0..text.size { is_unreadable(text, at, merges, only) }
  claim if fails Complaints { lines: named } {
    every at: Size {
      is_unreadable(text, at, merges, only) == any complaint in named { complaint.line == at }
    }
  }

  claim if fails Complaints { lines: named } {
    every complaint in named { is_one_line(complaint.reason) }
  }

  var order = List<Size>(), lines = List<Size>(), complaints = List<Complaint>()
  var seen = Set<Size>()
  for index, line in text {
    invariant every rank: Size {
      seen.has(rank) == any above in 0..index {
        is_listed(text[above], merges, only) and rank_of(text[above]) == rank
      }
    }

    invariant every complaint in complaints {
      complaint.line < index and is_unreadable(text, complaint.line, merges, only)
    }

    invariant every at in 0..index {
      if is_unreadable(text, at, merges, only) {
        any complaint in complaints { complaint.line == at }
      }
    }

    invariant if complaints.is_empty() { is_edit_of(text[..index], Edit { order, lines }) }

    found = rank_on(line, merges, only) catch bad {
      complaints.push(Complaint { line: index, reason: bad.reason })
      continue
    }

    rank = found else continue
    if seen.has(rank) {
      complaints.push(Complaint { line: index, reason: "merge {rank} is already listed above" })
    } else {
      seen.add(rank)
      order.push(rank)
      lines.push(index)
    }
  }

  if not complaints.is_empty() { fail Complaints { lines: complaints } }
  Edit { order, lines }
}
