// Why adding comments to an accepted text changes nothing about its verdict.
part of verdict

pub spec fn live_lines(text: [[u8]]) -> [[u8]] { text.filter(line => not is_remark(line)) }

// Whether it has all of the old text's lines that aren't empty, and adds only remarks to them.
pub spec fn only_adds_remarks(text: [[u8]], old_text: [[u8]]) -> Bool {
  live_lines(text) == live_lines(old_text)
    and every line in old_text { line.size == 0 or text.has(line) }
}

pub proof fn remarks_change_nothing(saved: Str, again: Str, list: MergeList, only: Selection) {
  require only_adds_remarks(own_lines(saved_lines(again)), own_lines(saved_lines(saved)))
  claim if judge(saved, list, only) is :accepted(outcome) {
    judge(again, list, only) == :accepted(outcome)
  }

  first = own_lines(saved_lines(saved))
  second = own_lines(saved_lines(again))
  live_lines_have_the_ranks(first)
  live_lines_have_the_ranks(second)
  faults_are_in_live_lines(first, list.merges, only)
  faults_are_in_live_lines(second, list.merges, only)
  prove if not is_blank(first) { not is_blank(second) }
}

proof fn live_lines_have_the_ranks(text: [[u8]]) {
  decreases text.size
  claim ranks_in(live_lines(text)) == ranks_in(text)

  last = text.last() else return
  above = text[..text.size - 1]
  live_lines_have_the_ranks(above)
  prove if is_remark(last) { rank_of(last) is none }
}

spec fn is_readable(text: [[u8]], merges: [Merge], only: Selection) -> Bool {
  every at in 0..text.size { not is_unreadable(text, at, merges, only) }
}

proof fn faults_are_in_live_lines(text: [[u8]], merges: [Merge], only: Selection) {
  spec order = whole_order(ranks_in(text), merges, only)
  claim (every at in 0..text.size { not is_faulty(text, at, merges, only) })
    == (is_readable(live_lines(text), merges, only)
      and every rank in ranks_in(text) { not is_rank_at_fault(merges, order, rank) })

  live_lines_read_alike(text, merges, only)
}

proof fn live_lines_read_alike(text: [[u8]], merges: [Merge], only: Selection) {
  decreases text.size
  claim is_readable(live_lines(text), merges, only) == is_readable(text, merges, only)

  last = text.last() else return
  above = text[..text.size - 1]
  live_lines_read_alike(above, merges, only)
  readable_grows(above, last, merges, only)
  readable_grows(live_lines(above), last, merges, only)
  live_lines_have_the_ranks(above)
}

proof fn readable_grows(above: [[u8]], last: [u8], merges: [Merge], only: Selection) {
  claim is_readable(above + [last], merges, only)
    == (is_readable(above, merges, only)
      and (is_remark(last)
        or (is_listed(last, merges, only)
          and rank_of(last) is some(rank)
          and not ranks_in(above).has(rank))))

  prove every line in above {
    if is_remark(line) { rank_of(line) is none }
  }
}
