test "the file's alphabet is GPT-2's" {
  // As GPT-2 defines it: visible bytes stand for themselves, and the rest count up from 256.
  var next = 256
  for byte in 0..256 {
    var code = byte
    if not (33 <= byte <= 126 or 161 <= byte <= 172 or 174 <= byte) {
      code = next
      next += 1
    }

    letter = Char.of(u32(code)) else panic("a code this small is a character")
    expect byte_for(letter) == u8(byte)
  }

  expect from_file("ĠcafÃ©Ċ") == " café\n".bytes
  expect from_file(each("a b", "▁the", "ń", "\u{ad}")) is none
}

test "a token reads as its text, with escapes for what can't be seen" {
  expect readable(" café") == "␣café"
  expect readable("日本") == "日本"
  expect readable("\r\n\t\\") == `\r\n\t\\`
  expect readable([0xe6, 0x97]) == `\xe6\x97`
  expect readable("\u{1b}\u{a0}\u{202e}") == `\x1b\xc2\xa0\xe2\x80\xae`
  expect readable("\u{fffd}\u{3164}") == `\xef\xbf\xbd\xe3\x85\xa4`
  expect readable("␣") == `\xe2\x90\xa3`
}

fn read_back(word: Str) -> List<u8> {
  var token = List<u8>(), rest = word.bytes
  while not rest.is_empty() {
    if rest.starts_with(`\x`) {
      token.push(u8(rest[2..4].parse_digits(16) else panic("two hex digits follow")))
      rest = rest[4..]
    } else if rest.strip_prefix("␣") is some(after) {
      token.push(' ')
      rest = after
    } else if rest[0] == '\\' {
      token.push(match rest[1] {
        'n' => '\n'
        'r' => '\r'
        't' => '\t'
        else => rest[1]
      })

      rest = rest[2..]
    } else {
      token.push(rest[0])
      rest = rest[1..]
    }
  }

  token
}

test "any token is one safe word, which no other token shares" (text: Text, tail: List<u8>) {
  token = concat([text, tail])
  word = readable(token)
  expect word.char_list().all(letter => not letter.is_space() and not letter.is_unsafe_to_print())
  expect read_back(word) == token
}
