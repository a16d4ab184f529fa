// Splits text into words by GPT-2's pattern:
//     's|'t|'re|'ve|'m|'ll|'d| ?\p{L}+| ?\p{N}+| ?[^\s\p{L}\p{N}]+|\s+(?!\S)|\s+
import unicode

const contractions: [Text; 7] = ["'s", "'t", "'re", "'ve", "'m", "'ll", "'d"]

type Kind = letter | number | space | punctuation

fn kind_of(character: Char) -> Kind {
  if character.is_space() { return :space }
  if unicode.is_letter(character) { return :letter }
  if unicode.category(character) is :decimal_number | :letter_number | :other_number {
    return :number
  }

  :punctuation
}

// The kind of the character at `at`, and its size. A byte that isn't UTF-8 is punctuation.
fn character_at(text: [u8], at: Int) -> (Kind, Size) {
  require 0 <= at < text.size
  claim 0 < result.1 <= text.size - at

  (character, size) = text.decode_char(at) else return (:punctuation, 1)
  (kind_of(character), size)
}

fn first_word_size(text: [u8]) -> Int {
  require not text.is_empty()
  claim 0 < result <= text.size

  if text[0] == '\''
      and contractions.first_where(ending => text.starts_with(ending)) is some(found) {
    return found.size
  }

  // A leading space is part of the run that follows it, whatever its kind.
  var last = if text[0] == ' ' and text.size > 1 { 1 } else { 0 }
  (kind, first_size) = character_at(text, last)
  var end = last + first_size
  while end < text.size {
    (next_kind, size) = character_at(text, end)

    // White space leaves its last character for the next word, unless that's all it has.
    if next_kind != kind {
      return if kind == :space and last > 0 { last } else { end }
    }

    last = end
    end += size
  }

  end
}

pub fn split(text: [u8]) -> List<[u8]> {
  // Each byte of the text is in one word.
  claim result.flat_map(word => word) == text and every word in result { word.size > 0 }

  var found = List<[u8]>(), rest = text
  while not rest.is_empty() {
    size = first_word_size(rest)
    found.push(rest[..size])
    rest = rest[size..]
  }

  found
}
