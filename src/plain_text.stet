// The words and the lines of a text, and the facts about them that the formats' proofs need.

pub spec fn is_all_space(text: [u8]) -> Bool {
  every byte in text { byte.is_space() }
}

pub proof fn spaces_have_no_words(text: [u8]) {
  claim is_all_space(text) == (text.word_list().size == 0)
}

// Two texts keep their words when they're joined at a space.
pub proof fn words_join(a: [u8], b: [u8]) {
  require a.size == 0 or b.size == 0 or a[a.size - 1].is_space() or b[0].is_space()
  decreases a.size
  claim (a + b).word_list() == a.word_list() + b.word_list()

  if a.size == 0 or b.size == 0 { return }
  if a[0].is_space() {
    space_is_skipped(a)
    space_is_skipped(a + b)
    prove (a + b)[1..] == a[1..] + b
    words_join(a[1..], b)
  } else {
    end = a.word_end(1)
    prove (a + b).word_end(1) == end
    prove (a + b)[end..] == a[end..] + b
    words_join(a[end..], b)
  }
}

proof fn space_is_skipped(text: [u8]) {
  require text.size > 0, text[0].is_space()
  claim text.word_list() == text[1..].word_list()

  start = text.word_start(0)
  prove text[1..].word_start(0) == start - 1
  if start < text.size {
    prove text[1..].word_end(start) == text.word_end(start + 1) - 1
  }
}

pub spec fn is_one_line(text: [u8]) -> Bool {
  every byte in text { byte != '\n' and byte != '\r' }
}

// Whether what's added to the text would begin a line.
pub spec fn is_at_line_start(text: [u8]) -> Bool { text.size == 0 or text.last() == '\n' }

proof fn line_is_added(text: [u8], line: [u8]) {
  require is_at_line_start(text), is_one_line(line)
  decreases text.size
  claim (text + line + "\n").line_list() == text.line_list() + [line]

  whole = text + line + "\n"
  if text.size == 0 {
    prove whole.find_or_end('\n') == line.size
  } else {
    end = text.find_or_end('\n')
    prove whole.find_or_end('\n') == end
    prove whole[end + 1..] == text[end + 1..] + line + "\n"
    line_is_added(text[end + 1..], line)
  }
}

pub spec fn is_word(text: [u8]) -> Bool {
  text.size > 0 and every byte in text { not byte.is_space() }
}

pub proof fn word_is_added(text: [u8], gap: [u8], word: [u8]) {
  require is_all_space(gap), text.size == 0 or gap.size > 0, is_word(word)
  claim (text + gap + word).word_list() == text.word_list() + [word]

  spaces_have_no_words(gap)
  prove word.word_start(0) == 0 and word.word_end(1) == word.size
  prove word.word_list() == [word]
  words_join(text, gap)
  words_join(text + gap, word)
}

pub fn add_line(edit text: Text, line: Str) {
  proved require is_at_line_start(text) and is_one_line(line)
  claim is_at_line_start(text) and text.line_list() == (old text).line_list() + [line]

  proof line_is_added(text, line)
  text.add(line)
  text.add("\n")
}
