// Why a text's lines are read back as they were written, whichever endings they have.
part of reopening

spec fn is_ending(ending: [u8]) -> Bool { ending == "\n" or ending == "\r\n" or ending == "\r" }

spec fn is_line(line: Line) -> Bool { is_one_line(line.text) and is_ending(line.ending) }

spec fn is_between_lines(text: [u8]) -> Bool {
  text.size == 0 or text.last() == '\n' or text.last() == '\r'
}

// A text's content is the user's own part of each line, where that isn't empty. Without the empty
// ones, it doesn't matter whether a CR and an LF are one ending or two.
spec fn line_content(line: [u8]) -> [[u8]] {
  if own_part(line).size == 0 { [] } else { [own_part(line)] }
}

spec fn content_of(lines: [Line]) -> [[u8]] { lines.flat_map(line => line_content(line.text)) }

spec fn content_in(lines: [[u8]]) -> [[u8]] { lines.flat_map(line => line_content(line)) }

spec fn content(text: [u8]) -> [[u8]] {
  text.parts('\n').flat_map(piece => content_in(piece.parts('\r')))
}

proof fn content_splits(a: [u8], line_break: u8, b: [u8]) {
  require line_break == '\n' or line_break == '\r'
  decreases a.size + b.size
  claim content(a + [line_break] + b) == content(a) + content(b)

  if line_break == '\n' {
    content_splits_at_lf(a, b)
  } else if a.find('\n') is some(at) {
    prove a == a[..at] + ['\n'] + a[at + 1..]
    prove a + [line_break] + b == a[..at] + ['\n'] + (a[at + 1..] + [line_break] + b)
    content_splits_at_lf(a[..at], a[at + 1..])
    content_splits_at_lf(a[..at], a[at + 1..] + [line_break] + b)
    content_splits(a[at + 1..], line_break, b)
  } else if b.find('\n') is some(at) {
    prove b == b[..at] + ['\n'] + b[at + 1..]
    prove a + [line_break] + b == (a + [line_break] + b[..at]) + ['\n'] + b[at + 1..]
    content_splits_at_lf(b[..at], b[at + 1..])
    content_splits_at_lf(a + [line_break] + b[..at], b[at + 1..])
    content_splits(a, line_break, b[..at])
  } else {
    parts_one(a, '\n')
    parts_one(b, '\n')
    parts_one(a + [line_break] + b, '\n')
    parts_join(a, '\r', b)
  }
}

proof fn content_splits_at_lf(a: [u8], b: [u8]) {
  claim content(a + ['\n'] + b) == content(a) + content(b)
}

proof fn content_of_one_line(line: [u8]) {
  require is_one_line(line)
  claim content(line) == line_content(line)
}

proof fn content_of_line(line: [u8], ending: [u8]) {
  require is_one_line(line), is_ending(ending)
  claim content(line + ending) == line_content(line)

  content_of_one_line([])
  content_splits([], '\n', [])
  content_splits(line, ending[0], ending[1..])
}

proof fn content_joins(a: [u8], b: [u8]) {
  require is_between_lines(a)
  claim content(a + b) == content(a) + content(b)

  content_of_one_line([])
  last = a.last() else return
  start = a[..a.size - 1]
  content_splits(start, last, [])
  content_splits(start, last, b)
}

proof fn line_list_has_content(text: [u8]) {
  decreases text.size
  claim content_in(text.line_list().flat_map(line => line.parts('\r'))) == content(text)

  content_of_one_line([])
  end = text.find_or_end('\n')
  if end == text.size {
    parts_one(text, '\n')
  } else {
    rest = text[end + 1..]
    line = if end > 0 and text[end - 1] == '\r' { text[..end - 1] } else { text[..end] }
    prove text.line_list() == [line] + rest.line_list()
    prove text == text[..end] + ['\n'] + rest
    line_list_has_content(rest)
    content_splits_at_lf(text[..end], rest)
    prove text[..end] == line or text[..end] == line + ['\r'] + []
    content_splits(line, '\r', [])
    parts_one(line, '\n')
    prove content(text[..end]) == content_in(line.parts('\r'))
  }
}

spec fn filled(lines: [[u8]]) -> [[u8]] { lines.filter(line => line.size > 0) }

proof fn own_lines_have_content(lines: [[u8]]) {
  decreases lines.size
  claim filled(own_lines(lines)) == content_in(lines)

  last = lines.last() else return
  above = lines[..lines.size - 1]
  own_lines_have_content(above)
  prove own_lines(lines) == own_lines(above) + own_lines([last])
  prove filled(own_lines([last])) == line_content(last)
}

proof fn content_is_read(saved: Str) {
  claim filled(own_lines(saved_lines(saved))) == content(saved.trim_prefix(byte_order_mark))

  body = saved.trim_prefix(byte_order_mark)
  prove saved.lines() == body.line_list()
  prove saved_lines(saved) == body.line_list().flat_map(line => line.parts('\r'))
  line_list_has_content(body)
  own_lines_have_content(saved_lines(saved))
}

proof fn own_part_is_own(line: [u8]) { claim own_part(own_part(line)) == own_part(line) }

proof fn comment_is_remark(text: [[u8]], old_text: [[u8]], comment: [u8]) {
  require only_adds_remarks(text, old_text), comment.first() == '#'
  claim only_adds_remarks(text + line_content(comment), old_text)

  prove is_remark(own_part(comment))
}

proof fn both_grow(text: [[u8]], old_text: [[u8]], more: [[u8]]) {
  require only_adds_remarks(text, old_text)
  claim only_adds_remarks(text + more, old_text + more)
}

proof fn empty_lines_dont_count(text: [[u8]], old_text: [[u8]]) {
  require only_adds_remarks(filled(text), filled(old_text))
  claim only_adds_remarks(text, old_text)

  // Leaving out the empty lines changes the live lines of neither text.
  empty_lines_are_remarks(text)
  empty_lines_are_remarks(old_text)
}

proof fn empty_lines_are_remarks(text: [[u8]]) {
  decreases text.size
  claim verdict.live_lines(filled(text)) == verdict.live_lines(text)

  last = text.last() else return
  empty_lines_are_remarks(text[..text.size - 1])
  prove text == text[..text.size - 1] + [last]
  prove if last.size == 0 { is_remark(last) }
}
