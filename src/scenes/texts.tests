// The lists and texts that several scenes use. Each list is named for its number of merges.
import ../selection { Selection }
import ../stamp

// ## Any list

// The comments between a text's stamps and its rows.
pub const help = """
  # Delete a line to delete its merge. The merges that are built on it will go too.
  # Move a line to reorder it, but keep it below the merges that make its parts.
  # Leave each line's rank, parts and count as they are.
  # Save and quit when you're done. To cancel, delete everything, even these comments.
  # ␣ is a space, and \\xNN is a byte that can't be shown.
  #
  # rank  left              right                 fired

  """

pub fn plain_stamp(list: Str) -> Text { stamp.of(list, [], Selection {}).heading()[0] }

// With no count, they're the comments of an older draft, whose first line didn't give one.
pub fn comments_for(checksum: Str, named: Str, count: Int? = none) -> Text {
  covered = count.map(n => ", and covers {n} of its merges") else ""
  "# This text is for the list with checksum {checksum}{covered}.\n"
    + "# Only merges with {named} are shown.\n"
    + help
}

pub const saw_the_tag = "he saw the <p> tag then the end\n"

// ## Five merges

pub const five = "#version: 0.2\nĠ t 90\nh e 80\nĠt he 70\n< p 60\n<p > 50\n"

// What deleting `< p` leaves of `five`.
pub const three = "#version: 0.2\nĠ t 90\nh e 80\nĠt he 70\n"

pub const five_stamp = "# This text is for the list with checksum f3087c9535c5d32f.\n"

pub fn five_rows(ranks: [Int]) -> Text {
  rows = [
    "     0  ␣                 t                        90",
    "     1  h                 e                        80",
    "     2  ␣t                he                       70",
    "     3  <                 p                        60",
    "     4  <p                >                        50",
  ]

  ranks.map(rank => "{rows[rank]}\n").join("")
}

pub const five_printed: Text = five_stamp + help + five_rows([0, 1, 2, 3, 4])

// The line of each of these ranks is commented out.
pub fn commenting(ranks: [Int]) -> Text {
  var text: Text = five_printed
  for rank in ranks { text = text.replace("\n     {rank}  ", "\n#     {rank}  ") }
  text
}

// ## Six merges

pub const six = "#version: 0.2\nĠ t 90\nh e 80\nĠt he 70\n< p 60\n<p > 50\nĠ <p> 40\n"

// What a user might save. `pruned` deletes `< p` and swaps the first two merges.
pub const pruned = "1 h e 80\n0 ␣ t 90\n2 ␣t he 70\n4 <p > 50\n5 ␣ <p> 40\n"

pub const misordered = "0 ␣ t 90\n2 ␣t he 70\n1 h e 80\n"

pub const pruned_list = "#version: 0.2\nh e 80\nĠ t 90\nĠt he 70\n"

// The texts that these tests type have no comments, so a draft gets the list's stamp back.
pub fn as_draft(text: Str) -> Text { "{text}{plain_stamp(six)}\n" }

pub const asked_about_pruned = "Write 3 merges to merges.txt? [y]es, [e]dit again, [n]o: "

// ## Eight merges, for --only

pub const eight =
  "#version: 0.2\nĠ t 90\n< p 85\nh e 80\nĠt he 70\n< / 65\n<p > 50\ni n 40\n</ p 30\n"

pub const row_of_eight: [Text; 8] = [
  "     0  ␣                 t                        90",
  "     1  <                 p                        85",
  "     2  h                 e                        80",
  "     3  ␣t                he                       70",
  "     4  <                 /                        65",
  "     5  <p                >                        50",
  "     6  i                 n                        40",
  "     7  </                p                        30",
]

pub fn eight_rows(ranks: [Int]) -> Text { ranks.map(rank => "{row_of_eight[rank]}\n").join("") }

// The text for `--only "<"`, with these lines left in it.
pub fn tags_text(ranks: [Int]) -> Text {
  comments_for("06d68a26e8f82399", "<", 4) + eight_rows(ranks)
}

pub fn eight_in_order(ranks: [Int]) -> Text {
  "#version: 0.2\n" + ranks.map(rank => "{eight.lines()[rank + 1]}\n").join("")
}
