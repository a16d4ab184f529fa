// Decides what to do with the text that the user saved.
part proofs/verdict

import ./cascade { Outcome, is_cascade }
import ./listing { Complaint, is_listed, is_remark, rank_of, ranks_in }
import ./merges { Merge, MergeList }
import ./plain_text
import ./review
import ./spelling

pub type Verdict =
  | accepted(Outcome)
  | refused(Text)  // The user's text, with a comment on each line that's at fault.
  | canceled

// This begins each of our comments. No merge's own words can spell it, since a count is a number.
const marker = "# REFUSED because"

const spaces = ascii_set(" \t\n\r\u{c}")

// The saved text's lines, without their endings or a byte order mark.
pub spec fn saved_lines(saved: Str) -> [[u8]] {
  claim every line in result { not line.has('\n') and not line.has('\r') }

  saved.lines().flat_map(line => line.bytes.parts('\r'))
}

// The line without our comment, or any spaces at its end.
spec fn own_part(line: [u8]) -> [u8] {
  comment = first_split_index(line, marker, 0)
  (if comment < 0 { line } else { line[..comment] }).trim_end_chars(spaces)
}

spec fn is_only_ours(line: [u8]) -> Bool {
  first_split_index(line, marker, 0) >= 0 and own_part(line).size == 0
}

// What the user wrote, apart from our comments.
spec fn own_lines(lines: [[u8]]) -> [[u8]] {
  lines.filter(line => not is_only_ours(line)).map(line => own_part(line))
}

pub spec fn is_outcome_of(saved: Str, merges: [Merge], outcome: Outcome) -> Bool {
  order = ranks_in(saved_lines(saved))
  is_cascade(merges, order, outcome.fates)
    and outcome.survivors.merges
      == order.filter(rank => outcome.fates[rank] == :kept).map(rank => merges[rank])
}

pub fn judge(saved: Str, list: MergeList) -> Verdict {
  claim if result is :accepted(outcome) {
    every merge in outcome.survivors.merges { list.merges.has(merge) }
  }

  // What's accepted is the cascade of the lines that were left in the text, in their order.
  claim if result is :accepted(outcome) { is_outcome_of(saved, list.merges, outcome) }

  // A merge counts as deleted exactly when no line of the text begins with its rank.
  claim if result is :accepted(outcome) {
    every rank, fate in outcome.fates {
      (fate == :deleted) == every line in saved_lines(saved) { rank_of(line) != rank }
    }
  }

  text = without_refusals(lines_in(saved))
  if text.all(line => line.is_blank()) { return :canceled }

  edited = listing.read_edit(text, list.merges) catch complaints {
    return :refused(with_refusals(text, complaints.lines))
  }

  outcome = review.decide(list, edited.order) catch refused {
    complaints = refused.lines.map(line => Complaint {
      line: edited.lines[line.at],
      reason: "it's above merge {line.maker}, which makes its part {spelling.readable(line.part)}",
    })

    return :refused(with_refusals(text, complaints))
  }

  proof own_lines_keep_ranks(saved_lines(saved), list.merges)
  :accepted(outcome)
}

// Some editors can end lines with a lone CR. If that didn't count, the first comment would run on
// over every merge, and delete them all.
fn lines_in(saved: Str) -> List<Str> {
  claim result == saved_lines(saved)

  saved.lines().flat_map(line => line.split('\r').list())
}

// Takes out the comments from the last refusal, and leaves the user's own.
fn without_refusals(lines: [Str]) -> List<Str> {
  claim result == own_lines(lines)

  var cleaned = List<Str>()
  for index, line in lines {
    invariant cleaned == own_lines(lines[..index])

    (before, refusal) = line.cut_text(marker)
    own = before.trim_end()
    prove own == own_part(line)
    if refusal is none or not own.is_empty() { cleaned.push(own) }
  }

  cleaned
}

fn with_refusals(text: [Str], complaints: [Complaint]) -> Text {
  reasons = Map.of(complaints, complaint => (complaint.line, complaint.reason))
  first = reasons.keys().min() else panic("a refusal has at least one complaint")

  // The editor opens at the top, far from the fault. Editors count from 1, and this adds a line.
  place = if reasons.size == 1 {
    "line {first + 2}"
  } else {
    "{reasons.size} marked lines, starting at line {first + 2}"
  }

  var marked = "{marker} of {place}. Mend the text, or quit to give up.\n"
  for index, line in text {
    marked.add(line)
    if reasons.get(index) is some(reason) { marked.add("  {marker} {reason}") }
    marked.add("\n")
  }

  marked
}
