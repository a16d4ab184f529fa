// The words and the lines of a text, and the facts about them that the formats' proofs need.

pub const byte_order_mark = "\u{feff}"
pub const line_breaks = ascii_set("\r\n")

pub spec fn is_all_space(text: [u8]) -> Bool {
  every byte in text { byte.is_space() }
}

// Two texts keep their words when they're joined at a space.
pub proof fn words_join(a: [u8], b: [u8]) {
  require a.size == 0 or b.size == 0 or a[a.size - 1].is_space() or b[0].is_space()
  decreases a.size
  claim (a + b).word_list() == a.word_list() + b.word_list()

  if a.size == 0 or b.size == 0 { return }
  if a[0].is_space() {
    words_join(a[1..], b)
  } else {
    end = a.word_end(1)
    words_join(a[end..], b)
  }
}

pub spec fn is_one_line(text: [u8]) -> Bool {
  every byte in text { byte != '\n' and byte != '\r' }
}

// Whether what's added to the text would begin a line.
pub spec fn is_at_line_start(text: [u8]) -> Bool { text.size == 0 or text.last() == '\n' }

pub spec fn is_word(text: [u8]) -> Bool {
  text.size > 0 and every byte in text { not byte.is_space() }
}

pub proof fn word_is_added(text: [u8], gap: [u8], word: [u8]) {
  require is_all_space(gap), text.size == 0 or gap.size > 0, is_word(word)
  claim (text + gap + word).word_list() == text.word_list() + [word]
}

pub fn add_line(edit text: Text, line: Str) {
  proved require is_at_line_start(text) and is_one_line(line)
  claim is_at_line_start(text) and text.line_list() == (old text).line_list() + [line]

  text.add(line)
  text.add("\n")
}
