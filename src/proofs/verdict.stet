// Why taking our comments out of a text loses none of its merges, and why the text that we
// write is read as no edit at all.
part of verdict

proof fn own_lines_keep_ranks(lines: [[u8]], merges: [Merge], only: Selection) {
  require every line in own_lines(lines) { is_remark(line) or is_listed(line, merges, only) }
  decreases lines.size
  claim ranks_in(own_lines(lines)) == ranks_in(lines)

  last = lines.last() else return
  above = lines[..lines.size - 1]
  prove own_lines(lines)
    == own_lines(above) + (if is_only_ours(last) { [] } else { [own_part(last)] })
  own_lines_keep_ranks(above, merges, only)
  own_part_keeps_rank(last, merges, only)
}

proof fn own_part_keeps_rank(line: [u8], merges: [Merge], only: Selection) {
  require is_remark(own_part(line)) or is_listed(own_part(line), merges, only)
  claim rank_of(own_part(line)) == rank_of(line)

  own = own_part(line)
  start = own.word_start(0)
  if start == own.size {
    comment = first_split_index(line, marker, 0)
    prove line.word_start(0) == if comment < 0 { line.size } else { comment }
    prove is_remark(line)
  } else {
    prove line.word_start(0) == start
    if own[start] == '#' {
      prove is_remark(line) and is_remark(own)
    } else {
      end = own.word_end(start + 1)
      prove end < own.size
      prove line.word_end(start + 1) == end
    }
  }
}

proof fn listing_is_unedited(saved: Str, merges: [Merge], only: Selection) {
  require is_listing_of(saved.line_list(), merges, only), Size.of(merges.size) is not none

  spec text = own_lines(saved_lines(saved))
  claim not is_blank(text) and ranks_in(text) == shown_ranks(merges, only)
  claim every at in 0..text.size { not is_unreadable(text, at, merges, only) }

  lines = saved.line_list()
  ranks = shown_ranks(merges, only)
  top = lines.size - ranks.size
  clean_lines_are_kept(saved.lines())
  prove text == lines
  prove utf8_chars(text[0])[0] == '#'
  prove every at in 0..top { is_remark(text[at]) and rank_of(text[at]) is none }

  prove every at in 0..ranks.size { rank_of(text[top + at]) == ranks[at] } by {
    number_reads_back(ranks[at], 0)
  }

  selection.shown_ranks_rise(merges, only, merges.size)
  ranks_are_read(text, top, ranks)
}

proof fn clean_lines_are_kept(lines: [Str]) {
  require every line in lines { listing.is_clean(line) }
  decreases lines.size
  claim lines.flat_map(line => line.bytes.parts('\r')) == lines and own_lines(lines) == lines

  last = lines.last() else return
  clean_lines_are_kept(lines[..lines.size - 1])
  parts_one(last, '\r')
  prove first_split_index(last, marker, 0) < 0
  prove own_part(last) == last
}

proof fn ranks_are_read(text: [[u8]], top: Int, ranks: [Int]) {
  require top >= 0, ranks.size == max(text.size - top, 0)
  require every at, line in text {
    if at < top { rank_of(line) is none } else { rank_of(line) == ranks[at - top] }
  }

  decreases text.size
  claim ranks_in(text) == ranks

  if text.size > 0 {
    ranks_are_read(text[..text.size - 1], top, ranks[..max(ranks.size - 1, 0)])
  }
}

proof fn hidden_is_never_at_fault(merges: [Merge], only: Selection, order: [Size]) {
  require selection.keeps_hidden_order(order, merges, only)
  claim every at, rank in order {
    if review.is_at_fault(merges, order, at) { not is_hidden(merges, only, rank) }
  }
}

proof fn hidden_depends_on_no_deletion(merges: [Merge], only: Selection, order: [Size], rank: Int) {
  require every other in 0..merges.size {
    if is_hidden(merges, only, other) {
      any line in order { line == other }
    }
  }

  decreases max(rank, 0)
  claim if is_hidden(merges, only, rank) { not review.depends_on_deleted(merges, order, rank) }

  if not is_hidden(merges, only, rank) { return }
  prove every maker in 0..rank {
    if review.is_built_on(merges[rank], merges[maker]) {
      not review.depends_on_deleted(merges, order, maker)
    }
  } by {
    // Whatever makes a hidden merge's part is hidden too.
    selection.built_on_shown_is_shown(merges[rank], merges[maker], only)
    hidden_depends_on_no_deletion(merges, only, order, maker)
  }
}

proof fn faults_are_named(
  text: [[u8]],
  merges: [Merge],
  only: Selection,
  edited: Edit,
  misplaced: [Misplaced],
  complaints: [Complaint],
) {
  spec order = whole_order(ranks_in(text), merges, only)

  require is_readable(text, merges, only), listing.is_edit_of(text, edited)
  require cascade.is_order(edited.order, merges.size)
  require are_complaints_about(complaints, misplaced, order, edited)
  require every line in misplaced {
    line.at < order.size and review.is_at_fault(merges, order, line.at)
  }

  require every at in 0..order.size {
    if review.is_at_fault(merges, order, at) {
      any line in misplaced { line.at == at }
    }
  }

  claim every complaint in complaints { complaint.line < text.size }
  claim every at in 0..text.size {
    is_faulty(text, at, merges, only) == is_named(complaints, at)
  }

  prove every line in text {
    if is_remark(line) { rank_of(line) is none }
  }
}
