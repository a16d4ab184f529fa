// The text that the user edits: how it's written, and how it's read back.
import unicode
import ./cascade { is_order }
import ./merges { Merge }
import ./spelling

const instructions = """
  # Delete a line to delete its merge. The merges that are built on it will go too.
  # Move a line to reorder it, but keep it below the merges that make its parts.
  # Leave each line's rank, parts and count as they are.
  # Save and quit when you're done. To cancel, delete everything, even these comments.
  # ␣ is a space, and \\xNN is a byte that can't be shown.
  #
  """

pub const headings: [Text; 4] = ["# rank", "left", "right", "fired"]

// The words of a merge's line.
pub fn fields(rank: Int, merge: Merge) -> [Text; 4] {
  ["{rank}", spelling.readable(merge.left), spelling.readable(merge.right), merge.count else "-"]
}

// The widths are fixed, so that one very long token doesn't widen every line.
pub fn row(words: [Text; 4]) -> Text {
  [rank, left, right, count] = words
  "{rank.pad_start(6)}  {unicode.pad_end(left, 16)}  {unicode.pad_end(right, 16)}  {count.pad_start(9)}"
}

pub fn render(merges: [Merge]) -> Text {
  var text = "{instructions}\n{row(headings)}\n"
  for rank, merge in merges { text.add("{row(fields(rank, merge))}\n") }
  text
}

// Why a line is refused. `line` counts from 0, and `reason` follows the word "because".
pub data Complaint { line: Size, reason: Text }
pub data Complaints { lines: List<Complaint> }

// The merges that are left in the text, from top to bottom, and the line that each is on.
pub data Edit { order: List<Size>, lines: List<Size> }

data BadLine { reason: Text }

// Returns none for a comment or a blank line. The other words have to match the rank, or
// renumbering the lines would quietly keep the wrong merges.
fn rank_on(line: Str, merges: [Merge]) -> Size? {
  claim if succeeds and result is some(rank) { rank < merges.size }

  words = line.words().list()
  first = try words.first()
  if first.starts_with("#") { return none }
  number = first.parse_digits(10) else fail BadLine { reason: "it doesn't begin with a rank" }
  if number >= merges.size { fail BadLine { reason: "no merge has the rank {number}" } }

  rank = Size(number)
  expected = fields(rank, merges[rank]).join(" ")
  has_extra_words = words.get(4) is some(word) and not word.starts_with("#")
  if words.first_items(4).join(" ") != expected or has_extra_words {
    fail BadLine { reason: "it was changed from: {expected}" }
  }

  rank
}

pub fn read_edit(text: Str, merges: [Merge]) -> Edit {
  claim if succeeds { is_order(result.order, merges.size) }
  claim if succeeds { result.lines.size == result.order.size }

  var order = List<Size>(), lines = List<Size>(), complaints = List<Complaint>()
  var seen = Set<Size>()
  for index, line in text.lines() {
    invariant every rank in order { seen.has(rank) }

    found = rank_on(line, merges) catch bad {
      complaints.push(Complaint { line: index, reason: bad.reason })
      continue
    }

    rank = found else continue
    if seen.has(rank) {
      complaints.push(Complaint { line: index, reason: "merge {rank} is already listed above" })
    } else {
      seen.add(rank)
      order.push(rank)
      lines.push(index)
    }
  }

  if not complaints.is_empty() { fail Complaints { lines: complaints } }
  Edit { order, lines }
}
