// Why taking our comments out of a text loses none of its merges, and why the text that we
// write is read as no edit at all.
part of verdict

proof fn own_lines_keep_ranks(lines: [[u8]], merges: [Merge], only: Selection) {
  require every line in own_lines(lines) { is_remark(line) or is_listed(line, merges, only) }
  decreases lines.size
  claim ranks_in(own_lines(lines)) == ranks_in(lines)

  last = lines.last() else return
  above = lines[..lines.size - 1]
  prove own_lines(lines)
    == own_lines(above) + (if is_only_ours(last) { [] } else { [own_part(last)] })
  own_lines_keep_ranks(above, merges, only)
  own_part_keeps_rank(last, merges, only)
}

proof fn own_part_keeps_rank(line: [u8], merges: [Merge], only: Selection) {
  require is_remark(own_part(line)) or is_listed(own_part(line), merges, only)
  claim rank_of(own_part(line)) == rank_of(line)

  own = own_part(line)
  start = own.word_start(0)
  if start == own.size {
    comment = first_split_index(line, marker, 0)
    prove line.word_start(0) == if comment < 0 { line.size } else { comment }
    prove is_remark(line)
  } else {
    prove line.word_start(0) == start
    if own[start] == '#' {
      prove is_remark(line) and is_remark(own)
    } else {
      end = own.word_end(start + 1)
      prove end < own.size
      prove line.word_end(start + 1) == end
    }
  }
}

proof fn listing_is_unedited(saved: Str, merges: [Merge], only: Selection) {
  require is_listing_of(saved.line_list(), merges, only)

  spec text = own_lines(saved_lines(saved))
  claim not is_blank(text) and review.is_unedited(ranks_in(text), merges.size)
  claim every at in 0..text.size { not is_unreadable(text, at, merges, only) }

  lines = saved.line_list()
  top = lines.size - merges.size
  prove saved.lines() == lines
  clean_lines_are_kept(saved.lines())
  prove text == lines
  prove utf8_chars(text[0])[0] == '#'
  prove every at in 0..top { is_remark(text[at]) and rank_of(text[at]) is none }

  prove every rank in 0..merges.size { rank_of(text[top + rank]) == rank } by {
    number_reads_back(rank, 0)
  }

  prove every at in top..text.size {
    rank_of(text[at]) == at - top and is_listed(text[at], merges, only)
  }

  ranks_count_up(text, top)
}

proof fn clean_lines_are_kept(lines: [Str]) {
  require every line in lines { listing.is_clean(line) }
  decreases lines.size
  claim lines.flat_map(line => line.bytes.parts('\r')) == lines and own_lines(lines) == lines

  last = lines.last() else return
  clean_lines_are_kept(lines[..lines.size - 1])
  parts_one(last, '\r')
  prove first_split_index(last, marker, 0) < 0
  prove own_part(last) == last
}

proof fn ranks_count_up(text: [[u8]], top: Int) {
  require top >= 0
  require every at, line in text {
    if at < top { rank_of(line) is none } else { rank_of(line) == at - top }
  }

  decreases text.size
  claim review.is_unedited(ranks_in(text), max(text.size - top, 0))

  if text.size > 0 { ranks_count_up(text[..text.size - 1], top) }
}
