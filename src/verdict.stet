// Decides what to do with the text that the user saved.
part proofs/verdict, proofs/remarks, proofs/deletions

import ./cascade { Fate, Outcome, is_cascade }
import ./listing {
  Complaint, Edit, is_listed, is_listing_of, is_remark, is_unreadable, marker, rank_of, ranks_in,
}
import ./merges { Merge, MergeList }
import ./plain_text { add_line, is_at_line_start, is_one_line }
import ./reordering { Misplaced }
import ./review
import ./saved_text { is_blank, is_canceling, is_only_ours, own_lines, own_part, saved_lines }
import ./selection { Selection, is_hidden, is_rising, shown_ranks, whole_order }
import ./spelling

pub type Verdict =
  | accepted(Outcome)
  // The user's text, with a comment on each line that's at fault, and the first of those lines.
  // That's counted in the text as it was saved, with any comments from an earlier refusal.
  | refused(marked: Text, first: Complaint)
  | canceled

// Whether the line can't be read or, once they all can, is above a merge that makes its part.
spec fn is_faulty(text: [[u8]], at: Int, merges: [Merge], only: Selection) -> Bool {
  if any other in 0..text.size { is_unreadable(text, other, merges, only) } {
    return is_unreadable(text, at, merges, only)
  }

  0 <= at < text.size
    and rank_of(text[at]) is some(rank)
    and is_rank_at_fault(merges, whole_order(ranks_in(text), merges, only), rank)
}

spec fn is_rank_at_fault(merges: [Merge], order: [Size], rank: Size) -> Bool {
  any at, other in order { other == rank and review.is_at_fault(merges, order, at) }
}

// Whether the line at this position is one of the user's own, and the first of them that's at
// fault.
spec fn is_first_fault(lines: [[u8]], at: Int, merges: [Merge], only: Selection) -> Bool {
  0 <= at < lines.size
    and not is_only_ours(lines[at])
    and is_faulty(own_lines(lines), own_lines(lines[..at]).size, merges, only)
    and every above in 0..own_lines(lines[..at]).size {
      not is_faulty(own_lines(lines), above, merges, only)
    }
}

// Whether the line was given back as it was, with our comment after it if it's at fault.
spec fn is_given_back(given: [u8], line: [u8], has_fault: Bool) -> Bool {
  if has_fault { given.starts_with(line + "  " + marker) } else { given == line }
}

// Whether it's the user's text below one line of ours, with a comment on just the faulty lines.
pub spec fn is_refusal_of(saved: Str, merges: [Merge], only: Selection, marked: [u8]) -> Bool {
  text = own_lines(saved_lines(saved))
  given = marked.line_list()
  given.size == text.size + 1 and given[0].starts_with(marker) and every at, line in text {
    is_given_back(given[at + 1], line, is_faulty(text, at, merges, only))
  }
}

pub spec fn is_outcome_of(saved: Str, merges: [Merge], only: Selection, outcome: Outcome) -> Bool {
  order = whole_order(ranks_in(saved_lines(saved)), merges, only)
  is_cascade(merges, order, outcome.fates)
    and review.has_causes(merges, outcome.fates)
    and outcome.old_ranks == order.filter(rank => outcome.fates[rank] == :kept)
    and outcome.survivors.merges
      == order.filter(rank => outcome.fates[rank] == :kept).map(rank => merges[rank])
}

pub fn judge(saved: Str, list: MergeList, only: Selection) -> Verdict {
  claim if result is :accepted(outcome) {
    every merge in outcome.survivors.merges { list.merges.has(merge) }
  }

  // What's accepted is the cascade of the lines that were left in the text, in their order.
  claim if result is :accepted(outcome) { is_outcome_of(saved, list.merges, only, outcome) }

  // A merge counts as deleted exactly when it's shown, and no line of the text begins with its
  // rank.
  claim if result is :accepted(outcome) {
    every rank, fate in outcome.fates {
      (fate == :deleted)
        == (selection.is_shown(list.merges[rank], only)
          and every line in saved_lines(saved) { rank_of(line) != rank })
    }
  }

  claim if result is :accepted(_) {
    selection.is_shown_order(ranks_in(saved_lines(saved)), list.merges, only)
  }

  // No merge goes that the text didn't show.
  claim if result is :accepted(outcome) {
    every rank, fate in outcome.fates { fate == :kept or not is_hidden(list.merges, only, rank) }
  }

  // Only a blank text cancels, and any other is accepted unless one of its lines is at fault.
  spec own = own_lines(saved_lines(saved))
  claim (result is :canceled) == is_canceling(saved)
  claim (result is :refused(_, _))
    == (not is_blank(own) and any at in 0..own.size { is_faulty(own, at, list.merges, only) })
  claim if result is :refused(marked, _) { is_refusal_of(saved, list.merges, only, marked) }
  claim if result is :refused(_, first) {
    is_first_fault(saved_lines(saved), first.line, list.merges, only)
  }

  // The text that we write, saved as it is, gives the same list.
  claim if is_listing_of(saved.line_list(), list.merges, only) {
    result is :accepted(outcome) and outcome.survivors.merges == list.merges
  }

  proof if is_listing_of(saved.line_list(), list.merges, only) {
    listing_is_unedited(saved, list.merges, only)
  }

  lines = saved_text.lines_in(saved)
  text = saved_text.trimmed_own_lines(lines)
  if saved_text.has_nothing(text) { return :canceled }

  edited = listing.read_edit(text, list.merges, only) catch complaints {
    return :refused(with_refusals(text, complaints.lines), first_of(complaints.lines, lines))
  }

  order = only.arrange(edited.order, list.merges)
  proof selection.places_are_shared_out(edited.order, list.merges, only)
  proof selection.unedited_is_whole_list(edited.order, list.merges, only)
  proof hidden_is_never_at_fault(list.merges, only, order)
  outcome = review.decide(list, order) catch refused {
    complaints = complaints_about(refused.lines, order, edited)
    proof faults_are_named(text, list.merges, only, edited, refused.lines, complaints)
    prove is_named(complaints, complaints[0].line)
    return :refused(with_refusals(text, complaints), first_of(complaints, lines))
  }

  proof own_lines_keep_ranks(saved_lines(saved), list.merges, only)
  prove every rank in 0..list.merges.size {
    if is_hidden(list.merges, only, rank) {
      not review.depends_on_deleted(list.merges, order, rank)
    }
  } by {
    hidden_depends_on_no_deletion(list.merges, only, order, rank)
  }

  :accepted(outcome)
}

// Each of them has a line in the text, since a merge that's built on a shown one is shown too.
fn complaints_about(misplaced: [Misplaced], order: [Size], edited: Edit) -> List<Complaint> {
  proved require edited.lines.size == edited.order.size
  proved require every at, rank in edited.order { not edited.order[..at].has(rank) }
  proved require every line in misplaced {
    line.at < order.size and edited.order.has(order[line.at])
  }

  claim are_complaints_about(result, misplaced, order, edited)
  claim every complaint in result { is_one_line(complaint.reason) }

  line_of = edited.lines_by_rank()
  misplaced.map(line => Complaint {
    line: line_of[order[line.at]],
    reason: "it's above merge {line.maker}, which makes its part {spelling.readable(line.part)}",
  })
}

spec fn are_complaints_about(
  complaints: [Complaint],
  misplaced: [Misplaced],
  order: [Size],
  edited: Edit,
) -> Bool {
  complaints.size == misplaced.size and every index, line in misplaced {
    any at, rank in edited.order {
      order.get(line.at) == rank and edited.lines.get(at) == complaints[index].line
    }
  }
}

// The complaints count only the user's own lines, and the result counts all that were saved.
fn first_of(complaints: [Complaint], lines: [Str]) -> Complaint {
  proved require not complaints.is_empty()
    and every complaint in complaints { complaint.line < own_lines(lines).size }
  claim never panics
  claim result.line < lines.size and not is_only_ours(lines[result.line])
  claim is_named(complaints, own_lines(lines[..result.line]).size)
  claim every complaint in complaints { own_lines(lines[..result.line]).size <= complaint.line }

  first = complaints.min_by(complaint => complaint.line) else panic("a refusal has a complaint")
  var own_above = 0
  for index, line in lines {
    invariant own_above == own_lines(lines[..index]).size <= first.line

    if saved_text.without_refusal(line) is none { continue }
    if own_above == first.line { return Complaint { ..first, line: index } }
    own_above += 1
  }

  panic("a complaint is about one of the lines")
}

spec fn is_named(complaints: [Complaint], at: Int) -> Bool {
  any complaint in complaints { complaint.line == at }
}

fn with_refusals(text: [Str], complaints: [Complaint]) -> Text {
  proved require every line in text { is_one_line(line) }
  proved require not complaints.is_empty()
    and every complaint in complaints { is_one_line(complaint.reason) }
  spec given = result.line_list()
  claim given.size == text.size + 1
    and given[0].starts_with(marker)
    and every at, line in text { is_given_back(given[at + 1], line, is_named(complaints, at)) }

  reasons = Map.of(complaints, complaint => (complaint.line, complaint.reason))
  first = reasons.keys().min() else panic("a refusal has at least one complaint")

  // The editor opens at the top, far from the fault. Editors count from 1, and this adds a line.
  place = if reasons.size == 1 {
    "line {first + 2}"
  } else {
    "{reasons.size} marked lines, starting at line {first + 2}"
  }

  banner = "{marker} of {place}. Mend the text, or quit to give up."
  var marked = ""
  add_line(edit marked, banner)
  for index, line in text {
    invariant is_at_line_start(marked)
      and marked.line_list().size == index + 1
      and marked.line_list()[0] == banner

    comment = if reasons.get(index) is some(reason) { "  {marker} {reason}" } else { "" }
    prove is_given_back(line + comment, line, is_named(complaints, index))
    add_line(edit marked, "{line}{comment}")
  }

  marked
}
