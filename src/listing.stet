// The text that the user edits.
import unicode
import ./merges { Merge }
import ./spelling

const instructions = """
  # Delete a line to delete its merge. The merges that are built on it will go too.
  # Move a line to reorder it, but keep it below the merges that make its parts.
  # Leave each line's rank, parts and count as they are.
  # Save and quit when you're done. To cancel, delete everything, even these comments.
  # ␣ is a space, and \\xNN is a byte that can't be shown.
  #
  """

pub const headings: [Text; 4] = ["# rank", "left", "right", "fired"]

// The words of a merge's line.
pub fn fields(rank: Int, merge: Merge) -> [Text; 4] {
  ["{rank}", spelling.readable(merge.left), spelling.readable(merge.right), merge.count else "-"]
}

// The widths are fixed, so that one very long token doesn't widen every line.
pub fn row(words: [Text; 4]) -> Text {
  [rank, left, right, count] = words
  "{rank.pad_start(6)}  {unicode.pad_end(left, 16)}  {unicode.pad_end(right, 16)}  {count.pad_start(9)}"
}

pub fn render(merges: [Merge]) -> Text {
  var text = "{instructions}\n{row(headings)}\n"
  for rank, merge in merges { text.add("{row(fields(rank, merge))}\n") }
  text
}
