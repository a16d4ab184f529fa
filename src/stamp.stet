// The comment that ties a text to the list that it came from. A text only says what's deleted by
// leaving it out, so with any other list it would delete merges that the user never saw.
import xxh

pub const opening = "# This text is for the list"

pub fn of(contents: [u8]) -> Text { "{opening} with checksum {xxh.xxh64(contents).hex(16)}." }

// Puts the stamp back if the user deleted it. It goes last, so that the lines keep their numbers.
pub fn added(text: Str, stamp: Str) -> Text {
  if text.contains(stamp) { return text }
  if text.ends_with("\n") { "{text}{stamp}\n" } else { "{text}\n{stamp}\n" }
}

pub fn is_for_another_list(text: Str, stamp: Str) -> Bool {
  text.contains(opening) and not text.contains(stamp)
}
