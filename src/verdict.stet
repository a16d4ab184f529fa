// Decides what to do with the text that the user saved.
import ./cascade { Outcome }
import ./listing { Complaint }
import ./merges { MergeList }
import ./review
import ./spelling

pub type Verdict =
  | accepted(Outcome)
  | refused(Text)  // The user's text, with a comment on each line that's at fault.
  | canceled

// This begins each of our comments. No merge's own words can spell it, since a count is a number.
const marker = "# REFUSED because"

pub fn judge(saved: Str, list: MergeList) -> Verdict {
  claim if result is :accepted(outcome) {
    every merge in outcome.survivors.merges { list.merges.has(merge) }
  }

  text = without_refusals(saved.trim_prefix("\u{feff}"))
  if text.is_blank() { return :canceled }

  edited = listing.read_edit(text.lines(), list.merges) catch complaints {
    return :refused(with_refusals(text, complaints.lines))
  }

  outcome = review.decide(list, edited.order) catch refused {
    complaints = refused.lines.map(line => Complaint {
      line: edited.lines[line.at],
      reason: "it's above merge {line.maker}, which makes its part {spelling.readable(line.part)}",
    })

    return :refused(with_refusals(text, complaints))
  }

  :accepted(outcome)
}

// Some editors can end lines with a lone CR. If that didn't count, the first comment would run on
// over every merge, and delete them all.
fn lines_in(saved: Str) -> List<Str> { saved.lines().flat_map(line => line.split('\r').list()) }

// Takes out the comments from the last refusal, and leaves the user's own.
fn without_refusals(text: Str) -> Text {
  var cleaned = ""
  for line in lines_in(text) {
    (before, refusal) = line.cut_text(marker)
    if refusal is not none and before.trim().is_empty() { continue }
    cleaned.add("{before.trim_end()}\n")
  }

  cleaned
}

fn with_refusals(text: Str, complaints: [Complaint]) -> Text {
  reasons = Map.of(complaints, complaint => (complaint.line, complaint.reason))
  first = reasons.keys().min() else panic("a refusal has at least one complaint")

  // The editor opens at the top, far from the fault. Editors count from 1, and this adds a line.
  place = if reasons.size == 1 {
    "line {first + 2}"
  } else {
    "{reasons.size} marked lines, starting at line {first + 2}"
  }

  var marked = "{marker} of {place}. Mend the text, or quit to give up.\n"
  for index, line in text.lines() {
    marked.add(line)
    if reasons.get(index) is some(reason) { marked.add("  {marker} {reason}") }
    marked.add("\n")
  }

  marked
}
