// The merge list's file: an optional `#version` line, and then `LEFT RIGHT COUNT` on each line.
import ./merges { Merge, MergeList, MissingPart, is_count, is_same_merge }
import ./spelling

pub data MergeFile {
  header: List<u8>,  // The byte order mark and the `#version` line, if it has them.
  list: MergeList,
  trailer: List<u8>,  // Any blank lines at the end.
  newline: List<u8>,  // What to end the last line with, if it has no ending and is moved up.
}

pub table Problem | message: Str {
  not_utf8        | "the line isn't UTF-8"
  wrong_fields    | "expected two parts and a count, with spaces between them"
  bad_count       | "the count isn't a whole number of 0 or more"
  bad_letter      | "a part has a character that isn't in the byte-level alphabet"
}

pub data InvalidFile { line_number: Int, message: Text }

const byte_order_mark = "\u{feff}"

// Returns the position just after the line that begins at `start`.
fn end_of_line(input: [u8], start: Size) -> Size {
  require start < input.size
  claim start < result <= input.size
  claim result == input.size or input[result - 1] == '\n'

  if input[start..].find('\n') is some(size) { start + size + 1 } else { input.size }
}

fn header_size(input: [u8]) -> Size {
  claim result <= input.size

  start = if input.starts_with(byte_order_mark) { byte_order_mark.size } else { 0 }
  if input[start..].starts_with("#version") { end_of_line(input, start) } else { start }
}

// Whether the line has this merge's two parts and its count, and nothing else.
pub spec fn spells(line: [u8], merge: Merge) -> Bool {
  words = line.word_list()
  is_utf8(line)
    and words.size == (if merge.count is none { 2 } else { 3 })
    and spelling.is_spelled(words[0], merge.left)
    and spelling.is_spelled(words[1], merge.right)
    and if merge.count is some(digits) { words[2] == digits.bytes }
}

fn parse_line(source: [u8]) -> Merge {
  claim if succeeds { result.source == source and spells(source, result) }
  claim every meant: Merge {
    if spells(source, meant) { succeeds and is_same_merge(result, meant) }
  }

  text = source.utf8() else fail Problem.not_utf8
  words = text.words().list()
  if not 2 <= words.size <= 3 { fail Problem.wrong_fields }
  left = spelling.from_file(words[0]) else fail Problem.bad_letter
  right = spelling.from_file(words[1]) else fail Problem.bad_letter
  count = words.get(2)
  if count is some(digits) and not is_count(digits) { fail Problem.bad_count }

  Merge(left, right, count, source)
}

spec fn joined(merges: [Merge]) -> [u8] { merges.flat_map(merge => merge.source) }

fn is_ended(merge: Merge) -> Bool { merge.source.last() == '\n' }

// Only the last line may lack a line ending.
spec fn has_line_endings(merges: [Merge]) -> Bool {
  every rank, merge in merges { rank == merges.size - 1 or is_ended(merge) }
}

pub fn parse(input: [u8]) -> MergeFile {
  claim if succeeds {
    has_line_endings(result.list.merges)
      and result.header + joined(result.list.merges) + result.trailer == input
  }

  claim if succeeds {
    every merge in result.list.merges { spells(merge.source, merge) }
  }

  header = input[..header_size(input)]
  first_line_number = if header.has('\n') { 2 } else { 1 }
  content_end = input.trim_end().size
  var found = List<Merge>(), at = header.size
  while at < content_end {
    invariant at <= input.size and header + joined(found) == input[..at]
    invariant every merge in found { spells(merge.source, merge) }
    invariant at == input.size or every merge in found { is_ended(merge) }

    end = end_of_line(input, at)
    merge = parse_line(input[at..end]) catch problem {
      fail InvalidFile { line_number: first_line_number + found.size, message: problem.message }
    }

    found.push(merge)
    at = end
  }

  list = MergeList.checked(found) catch missing {
    fail InvalidFile {
      line_number: first_line_number + missing.rank,
      message: "no earlier merge makes the part {spelling.readable(missing.part)}",
    }
  }

  newline = if input.contains("\r\n") { "\r\n" } else { "\n" }
  MergeFile { header, list, trailer: input[at..], newline: newline.bytes }
}

pub fn MergeFile.bytes(self) -> List<u8> {
  claim if has_line_endings(@list.merges) { result == @header + joined(@list.merges) + @trailer }

  var output = copy @header
  for rank, merge in @list.merges {
    invariant if has_line_endings(@list.merges) { output == @header + joined(@list.merges[..rank]) }

    output.extend(merge.source)
    if rank < @list.merges.size - 1 and not is_ended(merge) { output.extend(@newline) }
  }

  output + @trailer
}

// Any file that can be read is written back byte for byte.
pub fn writes_back(input: [u8]) -> Bool {
  claim if succeeds { result }

  parse(input).bytes() == input
}
