// The merge list's file: an optional `#version` line, and then `LEFT RIGHT COUNT` on each line.
part proofs/merge_file

import ./merges { Merge, MergeList, is_count, is_same_list, is_same_merge, is_well_built }
import ./plain_text { byte_order_mark, is_all_space }
import ./spelling

pub type MergeFile {
  pub readonly header: List<u8>,  // The byte order mark and the `#version` line, if it has them.
  pub readonly list: MergeList,
  pub readonly trailer: List<u8>,  // Any blank lines at the end.
  // What to end the last line with, if it has no ending and is moved up.
  pub readonly newline: List<u8>,
}
  claim start_of_merges(@header) == @header.size and not hides_line(@header)
  claim is_all_space(@trailer) and (@newline == "\n".bytes or @newline == "\r\n".bytes)
  claim every merge in @list.merges { is_line(merge.source) and spells(merge.source, merge) }
  // A line can only lack its ending if it was the last thing in the file.
  claim every merge in @list.merges { is_ended(merge.source) or @trailer.is_empty() }
  claim is_ended(@header)
    or not has_version(@header)
    or (@list.merges.is_empty() and @trailer.is_empty())

pub table Problem | message: Str {
  not_utf8        | "the line isn't UTF-8"
  lone_cr         | "the line ends with a lone CR, and not with LF or CR LF"
  wrong_fields    | "expected two parts and a count, with spaces between them"
  bad_count       | "the count isn't a whole number of 0 or more"
  bad_letter      | "a part has a character that isn't in the byte-level alphabet"
}

pub data InvalidFile { line_number: Int, message: Text }

// ## What a file means

spec fn is_ended(line: [u8]) -> Bool { line.last() == '\n' }

spec fn is_line(line: [u8]) -> Bool {
  every at in 0..line.size - 1 { line[at] != '\n' }
}

spec fn first_line_size(text: [u8]) -> Int { min(text.find_or_end('\n') + 1, text.size) }

spec fn mark_size(input: [u8]) -> Int {
  if input.starts_with(byte_order_mark) { 3 } else { 0 }
}

spec fn has_version(input: [u8]) -> Bool { input[mark_size(input)..].starts_with("#version") }

spec fn start_of_merges(input: [u8]) -> Int {
  if has_version(input) { first_line_size(input) } else { mark_size(input) }
}

// Whether it has something after a CR, which an editor would show as another line.
spec fn hides_line(header: [u8]) -> Bool {
  any at, byte in header { byte == '\r' and not is_all_space(header[at..]) }
}

// The lines with their endings, apart from any blank ones at the end.
spec fn lines_of(text: [u8]) -> [[u8]] {
  decreases text.size

  if is_all_space(text) { return [] }
  [text[..first_line_size(text)]] + lines_of(text[first_line_size(text)..])
}

spec fn spell_each(lines: [[u8]], merges: [Merge]) -> Bool {
  lines.size == merges.size and every rank, merge in merges { spells(lines[rank], merge) }
}

// Whether the file lists these merges, in this order, and no others.
pub spec fn is_file_of(input: [u8], merges: [Merge]) -> Bool {
  start = start_of_merges(input)
  not hides_line(input[..start]) and spell_each(lines_of(input[start..]), merges)
}

// Whether the line has this merge's two parts and its count, and nothing else.
pub spec fn spells(line: [u8], merge: Merge) -> Bool {
  words = line.word_list()
  is_utf8(line)
    and words.size == (if merge.count is none { 2 } else { 3 })
    and spelling.is_spelled(words[0], merge.left)
    and spelling.is_spelled(words[1], merge.right)
    and if merge.count is some(digits) { words[2] == digits.bytes }
}

// ## Reading

// Returns the position just after the line that begins at `start`.
fn end_of_line(input: [u8], start: Size) -> Size {
  require start < input.size
  claim start < result <= input.size
  claim result == start + first_line_size(input[start..])
  claim result == input.size or input[result - 1] == '\n'

  if input[start..].find('\n') is some(size) { start + size + 1 } else { input.size }
}

fn header_size(input: [u8]) -> Size {
  claim result <= input.size
  claim result == start_of_merges(input)

  start = if input.starts_with(byte_order_mark) { byte_order_mark.size } else { 0 }
  if input[start..].starts_with("#version") { end_of_line(input, start) } else { start }
}

fn parse_line(source: [u8]) -> Merge {
  claim if succeeds { result.source == source and spells(source, result) }
  claim every meant: Merge {
    if spells(source, meant) { succeeds and is_same_merge(result, meant) }
  }

  text = source.utf8() else fail Problem.not_utf8
  words = text.words().list()
  if not 2 <= words.size <= 3 { fail Problem.wrong_fields }
  left = spelling.from_file(words[0]) else fail Problem.bad_letter
  right = spelling.from_file(words[1]) else fail Problem.bad_letter
  count = words.get(2)
  if count is some(digits) and not is_count(digits) { fail Problem.bad_count }

  Merge(left, right, count, source)
}

spec fn joined(merges: [Merge]) -> [u8] { merges.flat_map(merge => merge.source) }

// Only the last line may lack a line ending.
spec fn has_line_endings(merges: [Merge]) -> Bool {
  every rank, merge in merges { rank == merges.size - 1 or is_ended(merge.source) }
}

pub fn parse(input: [u8]) -> MergeFile {
  claim if succeeds {
    has_line_endings(result.list.merges)
      and result.header + joined(result.list.merges) + result.trailer == input
  }

  // It gives the list that the file spells, and refuses no file that spells a valid one.
  claim if succeeds { is_file_of(input, result.list.merges) }
  claim every meant: MergeList {
    if is_file_of(input, meant.merges) {
      succeeds and is_same_list(result.list.merges, meant.merges)
    }
  }

  header = input[..header_size(input)]
  if header.trim_end().has('\r') {
    fail InvalidFile { line_number: 1, message: Problem.lone_cr.message }
  }

  first_line_number = if header.has('\n') { 2 } else { 1 }
  content_end = input.trim_end().size
  spec lines = lines_of(input[header.size..])
  var found = List<Merge>(), at = header.size
  while at < content_end {
    // Every byte so far is in the header or in a line that was kept, so it can be written back.
    invariant at <= input.size and header + joined(found) == input[..at]
    invariant every merge in found { is_line(merge.source) and spells(merge.source, merge) }
    invariant lines == found.map(merge => merge.source) + lines_of(input[at..])
    invariant every meant: MergeList {
      if spell_each(lines, meant.merges) {
        every rank, merge in found { is_same_merge(merge, meant.merges[rank]) }
      }
    }

    invariant at == input.size or every merge in found { is_ended(merge.source) }

    end = end_of_line(input, at)
    prove lines[found.size] == input[at..end]
    merge = parse_line(input[at..end]) catch problem {
      fail InvalidFile { line_number: first_line_number + found.size, message: problem.message }
    }

    found.push(merge)
    at = end
  }

  prove is_all_space(input[at..])
  prove lines == found.map(merge => merge.source)
  prove every meant: MergeList {
    if spell_each(lines, meant.merges) { is_well_built(found) }
  }

  list = MergeList.checked(found) catch missing {
    fail InvalidFile {
      line_number: first_line_number + missing.rank,
      message: "no earlier merge makes the part {spelling.readable(missing.part)}",
    }
  }

  newline = if input.contains("\r\n") { "\r\n" } else { "\n" }
  MergeFile { header, list, trailer: input[at..], newline: newline.bytes }
}

// ## Writing

// The same file, with some of its merges in any order.
pub fn MergeFile.with_list(self, list: MergeList) -> MergeFile {
  proved require every merge in list.merges { @list.merges.has(merge) }
  claim result.list == list and result.header == @header and result.trailer == @trailer

  MergeFile { ..self, list }
}

// A merge's line, as it's written when another follows it.
spec fn ended(merge: Merge, newline: [u8]) -> [u8] {
  if is_ended(merge.source) { merge.source } else { merge.source + newline }
}

spec fn written(merges: [Merge], newline: [u8]) -> [u8] {
  if merges.size <= 1 { return joined(merges) }
  ended(merges[0], newline) + written(merges[1..], newline)
}

pub fn MergeFile.bytes(self) -> List<u8> {
  claim is_file_of(result, @list.merges)
  claim if has_line_endings(@list.merges) { result == @header + joined(@list.merges) + @trailer }

  var output = copy @header
  for rank, merge in @list.merges {
    invariant if has_line_endings(@list.merges) { output == @header + joined(@list.merges[..rank]) }
    invariant output + written(@list.merges[rank..], @newline)
      == @header + written(@list.merges, @newline)

    output.extend(merge.source)
    if rank < @list.merges.size - 1 and merge.source.last() != '\n' { output.extend(@newline) }
  }

  proof written_file_is_read(self)
  output + @trailer
}

// Any file that can be read is written back byte for byte.
pub fn writes_back(input: [u8]) -> Bool {
  claim if succeeds { result }

  parse(input).bytes() == input
}

// What's written for a list, however it was pruned or reordered, is read back as that list.
pub fn reads_back(file: MergeFile) -> ProofOnly<Bool> {
  claim succeeds and result

  again = parse(file.bytes())
  proof_only(is_same_list(again.list.merges, file.list.merges))
}
