import tasks

test "each line has two parts and perhaps a count" {
  found = parse("#version: 0.2\nĠ t 12\nĠt h\n# #\t007\n").list.merges
  expect found.map(merge => merge.token.utf8_lossy()) == [" t", " th", "##"]
  expect found.map(merge => merge.count else "none") == ["12", "none", "007"]
}

test "a first line of # is a merge, and not a header" {
  expect parse("# v 3\n#v e 2\n").list.merges.size == 2
}

test "files of every layout are accepted, and written back as they were" {
  newline = each("\n", "\r\n")
  header = each("", "\u{feff}") + each("", "#version: 0.2 - Trained by someone{newline}")
  body = each("", "a b 1", "a b 1{newline}  ab  c\t99999999999999999999999 {newline}a b")
  expect writes_back(header + body + each("", newline, "{newline} {newline}{newline}"))
}

test "a last line with no ending gets one when it moves up" {
  newline = each("\n", "\r\n")
  file = parse("a b 2{newline}c d 1")
  swapped = file.with_list(MergeList.checked(file.list.merges.reversed()))
  expect swapped.bytes() == "c d 1{newline}a b 2{newline}".bytes
}

fn failure_of(input: [u8]) -> Text {
  _ = parse(input) catch e { return "{e.line_number}: {e.message}" }
  "accepted"
}

test "a bad line is refused by its number" {
  expect failure_of("a b 1\n" + each("a\n", "a b 1 2\n", "\nc d 1\n"))
    == "2: {Problem.wrong_fields.message}"
  expect failure_of("#version: 0.2\na b " + each("-1", "1.5", "x"))
    == "2: {Problem.bad_count.message}"
  expect failure_of("▁ t 1\n") == "1: {Problem.bad_letter.message}"
  expect failure_of("\u{feff}a\n") == "1: {Problem.wrong_fields.message}"
  expect failure_of([0xff, ' ', 'a']) == "1: {Problem.not_utf8.message}"
  expect failure_of("#version: 0.2\na b 1\nĠt h 1\nĠ t 1\n")
    == "3: no earlier merge makes the part ␣t"
}

test "damaged input doesn't crash or hang the reader" (position: u16, new_byte: u8?) {
  var input = copy "\u{feff}#version: 0.2\r\nĠ t 12\nĠt h\n\n".bytes
  index = Int(position) % input.size
  if new_byte is some(byte) { input[index] = byte } else { input.truncate(index) }
  _ = tasks.isolated(limits: tasks.Limits { cpu: :total(1s) }, () => failure_of(input))
}

test "a pruned or reordered list is written with its header and its own lines" {
  file = parse("\u{feff}#version: 0.2\r\n# v  3\r\nĠ t\n#v e\t01\r\n\r\n")
  [hash, space, built] = file.list.merges else panic("three merges")
  expect file.with_list(MergeList.checked([space, hash, built])).bytes()
    == "\u{feff}#version: 0.2\r\nĠ t\n# v  3\r\n#v e\t01\r\n\r\n".bytes
  expect file.with_list(MergeList.checked([])).bytes() == "\u{feff}#version: 0.2\r\n\r\n".bytes
}

test "merges aren't taken for part of the header when a lone CR ends it" {
  input = each("", "\u{feff}") + "#version: 0.2\ra b 9" + each("", "\rab c 8\r", "\nc d 7\n")
  expect failure_of(input) == "1: the line ends with a lone CR, and not with LF or CR LF"
}
