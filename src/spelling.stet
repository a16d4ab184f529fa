// The two ways that a token is spelled: in the list's file, and for a person to read.
import unicode
import ./merges { Token }

// The file uses GPT-2's alphabet, which has one visible character for each byte. As GPT-2 defines
// it, visible bytes stand for themselves, and the others count up from 256.
pub spec fn code_for(byte: u8) -> Int {
  match byte {
    0..=32 => 256 + Int(byte)
    127..=160 => 256 + 33 + Int(byte) - 127
    173 => 256 + 33 + 34
    else => Int(byte)
  }
}

// Whether this is how the file writes the token.
pub spec fn is_spelled(word: [u8], token: [u8]) -> Bool {
  utf8_chars(word) == token.map(byte => code_for(byte))
}

fn byte_for(letter: Char) -> u8? {
  claim every byte: u8 { (result == byte) == (code_for(byte) == Int(letter)) }

  code = Int(letter)
  match code {
    0x21..=0x7e | 0xa1..=0xac | 0xae..=0xff => u8(code)
    0x100..=0x120 => u8(code - 0x100)
    0x121..=0x142 => u8(code - 0x121 + 0x7f)
    0x143 => 0xad
    else => none
  }
}

// Returns none if the word has a character that isn't in that alphabet.
pub fn from_file(word: Str) -> Token? {
  claim if result is some(found) { is_spelled(word, found) }
  claim every meant: Token {
    if is_spelled(word, meant) { result == meant }
  }

  var token = Token()
  for letter in word.chars { token.push(try byte_for(letter)) }

  token
}

const space_mark = '␣'

fn is_plainly_visible(letter: Char) -> Bool {
  unicode.is_printable(letter)
    and not unicode.is_default_ignorable(letter)
    and not letter.is_space()
    and letter != space_mark
    and letter != '\u{fffd}'  // It would look like a damaged character.
}

table short_form(byte: u8) -> Str? {
  ' '  => "␣"
  '\n' => `\n`
  '\r' => `\r`
  '\t' => `\t`
  '\\' => `\\`
  else => none
}

spec fn hex_digit(value: Int) -> u8 { "0123456789abcdef".bytes[value.floor_mod(16)] }

// What a person reads for the token's bytes from `at` on.
spec fn shown_from(token: Token, at: Int) -> [u8] {
  decreases token.size - at
  claim every byte in result { not byte.is_space() }
  claim (result.size > 0) == (0 <= at < token.size)

  if not 0 <= at < token.size { return [] }
  if short_form(token[at]) is some(form) {
    form.bytes + shown_from(token, at + 1)
  } else if token.decode_char(at) is some((letter, size)) and is_plainly_visible(letter) {
    "{letter}".bytes + shown_from(token, at + size)
  } else {
    `\x`.bytes + [hex_digit(token[at] / 16), hex_digit(token[at])] + shown_from(token, at + 1)
  }
}

pub spec fn shown(token: Token) -> [u8] { shown_from(token, 0) }

// Spells the token as the text that it stands for, in one word that's safe to print.
pub fn readable(token: [u8]) -> Text {
  claim result == shown(token)

  var word = "", at = 0
  while at < token.size {
    invariant word + shown_from(token, at) == shown(token)

    if short_form(token[at]) is some(form) {
      word.add(form)
      at += 1
    } else if token.decode_char(at) is some((letter, size)) and is_plainly_visible(letter) {
      word.push_char(letter)
      at += size
    } else {
      word.add("\\x{token[at].hex(2)}")
      at += 1
    }
  }

  word
}
