// Why a file that's written is read back as the same list.
part of merge_file

proof fn written_file_is_read(file: MergeFile) {
  claim is_file_of(
    file.header + written(file.list.merges, file.newline) + file.trailer,
    file.list.merges,
  )

  merges = file.list.merges
  body = written(merges, file.newline) + file.trailer
  written_lines_are_read(merges, file.newline, file.trailer)
  if merges.size > 0 { first_line_is_no_header(merges[0]) }

  header_is_found(file.header, body)
}

// Whether the text can't be taken for a byte order mark or a `#version` line.
spec fn is_no_header(text: [u8]) -> Bool {
  text.get(0) != 0xef and (text.get(0) != '#' or text.get(1) != 'v')
}

proof fn header_is_found(header: [u8], body: [u8]) {
  require start_of_merges(header) == header.size, is_no_header(body)
  require is_ended(header) or not has_version(header) or body.size == 0
  claim start_of_merges(header + body) == header.size
}

// A list's first merge begins with a single byte, so its first word is a single letter.
proof fn first_line_is_no_header(merge: Merge) {
  require spells(merge.source, merge), merge.left.size == 1
  claim merge.source.size >= 2 and is_no_header(merge.source)
}

proof fn written_lines_are_read(merges: [Merge], newline: [u8], trailer: [u8]) {
  require is_all_space(trailer), newline == "\n".bytes or newline == "\r\n".bytes
  require every merge in merges { is_line(merge.source) and spells(merge.source, merge) }
  require every merge in merges { is_ended(merge.source) or trailer.size == 0 }
  decreases merges.size
  claim spell_each(lines_of(written(merges, newline) + trailer), merges)

  if merges.size == 0 { return }
  first = merges[0]
  line = if merges.size == 1 { first.source } else { ended(first, newline) }
  rest = written(merges[1..], newline) + trailer
  plain_text.words_join(first.source, newline)
  utf8_join(first.source, newline)
  line_comes_first(line, rest)
  prove written(merges, newline) + trailer == line + rest
  written_lines_are_read(merges[1..], newline, trailer)
}

proof fn line_comes_first(line: [u8], rest: [u8]) {
  require is_line(line), not is_all_space(line), is_ended(line) or rest.size == 0
  claim lines_of(line + rest) == [line] + lines_of(rest)
}
