// How a text that the user saved is taken apart: into lines, and each line into the user's own
// part and our comment about a refusal.
import ./listing { marker }

// ## What a saved text means

const spaces = ascii_set(" \t\n\r\u{c}")

// The saved text's lines, without their endings or a byte order mark.
pub spec fn saved_lines(saved: Str) -> [[u8]] {
  claim every line in result { not line.has('\n') and not line.has('\r') }

  saved.lines().flat_map(line => line.bytes.parts('\r'))
}

// The line without our comment, or any spaces at its end.
pub spec fn own_part(line: [u8]) -> [u8] {
  comment = first_split_index(line, marker, 0)
  (if comment < 0 { line } else { line[..comment] }).trim_end_chars(spaces)
}

pub spec fn is_only_ours(line: [u8]) -> Bool {
  first_split_index(line, marker, 0) >= 0 and own_part(line).size == 0
}

// What the user wrote, apart from our comments.
pub spec fn own_lines(lines: [[u8]]) -> [[u8]] {
  lines.filter(line => not is_only_ours(line)).map(line => own_part(line))
}

pub spec fn is_blank(text: [[u8]]) -> Bool {
  every line in text {
    every code in utf8_chars(line) { is_blank_char(code) }
  }
}

pub spec fn is_canceling(saved: Str) -> Bool {
  opaque

  is_blank(own_lines(saved_lines(saved)))
}

// ## Reading one

// Some editors can end lines with a lone CR. If that didn't count, the first comment would run on
// over every merge, and delete them all.
pub fn lines_in(saved: Str) -> List<Str> {
  claim result == saved_lines(saved)

  saved.lines().flat_map(line => line.split('\r').list())
}

// Takes out the comment from the last refusal, and the spaces before it. A line that has none comes
// back as it is, and one that's all ours gives none.
pub fn without_refusal(line: Str) -> Str? {
  claim (result is none) == is_only_ours(line)
  claim if result is some(own) {
    own == if first_split_index(line, marker, 0) < 0 { line.bytes } else { own_part(line) }
  }

  (before, refusal) = line.cut_text(marker)
  if refusal is none { return line }
  own = before.trim_end()
  if own.is_empty() { none } else { own }
}

// The lines that are judged. Their trailing spaces go too, since a refusal's comment may be put
// after one, and taking that out again has to give the same line.
pub fn trimmed_own_lines(lines: [Str]) -> List<Str> {
  claim result == own_lines(lines)

  var cleaned = List<Str>()
  for line in lines {
    if without_refusal(line) is some(own) { cleaned.push(own.trim_end()) }
  }

  cleaned
}

// The test for a cancel, for a caller that already has the text's `trimmed_own_lines`.
pub fn has_nothing(own: [Str]) -> Bool {
  claim result == is_blank(own)

  own.all(line => line.is_blank())
}

pub fn cancels(saved: Str) -> Bool {
  claim result == is_canceling(saved)

  has_nothing(trimmed_own_lines(lines_in(saved)))
}
