// Why taking our comments out of a text loses none of its merges.
part of verdict

proof fn own_lines_keep_ranks(lines: [[u8]], merges: [Merge]) {
  require every line in own_lines(lines) { is_remark(line) or is_listed(line, merges) }
  decreases lines.size
  claim ranks_in(own_lines(lines)) == ranks_in(lines)

  last = lines.last() else return
  above = lines[..lines.size - 1]
  prove own_lines(lines)
    == own_lines(above) + (if is_only_ours(last) { [] } else { [own_part(last)] })
  own_lines_keep_ranks(above, merges)
  if is_only_ours(last) { plain_text.spaces_have_no_words(own_part(last)) }
  own_part_keeps_rank(last, merges)
}

proof fn own_part_keeps_rank(line: [u8], merges: [Merge]) {
  require is_remark(own_part(line)) or is_listed(own_part(line), merges)
  claim rank_of(own_part(line)) == rank_of(line)

  own = own_part(line)
  start = own.word_start(0)
  if start == own.size {
    comment = first_split_index(line, marker, 0)
    prove line.word_start(0) == if comment < 0 { line.size } else { comment }
    prove is_remark(line)
  } else {
    prove line.word_start(0) == start
    if own[start] == '#' {
      prove is_remark(line) and is_remark(own)
    } else {
      end = own.word_end(start + 1)
      prove end < own.size
      prove line.word_end(start + 1) == end
    }
  }
}
