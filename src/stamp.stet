// The comment that ties a text to the list that it came from. A text only says what's deleted by
// leaving it out, so with any other list it would delete merges that the user never saw.
import xxh
import ./selection { Selection }
import ./spelling

pub const opening = "# This text is for the list"

pub fn of(contents: [u8]) -> Text { "{opening} with checksum {xxh.xxh64(contents).hex(16)}." }

const selection_opening = "# Only merges with "
const selection_closing = " are shown."

// Returns none if every merge is shown.
pub fn of_selection(only: Selection) -> Text? {
  if only.texts.is_empty() { return none }
  named = only.texts.map(text => spelling.readable(text)).join(" or ")
  "{selection_opening}{named}{selection_closing}"
}

// The comments that a text begins with.
pub fn heading(list_stamp: Str, only: Selection) -> List<Text> {
  if of_selection(only) is some(line) { [list_stamp, line] } else { [list_stamp] }
}

// Puts the stamp back if the user deleted it. It goes last, so that the lines keep their numbers.
pub fn added(text: Str, stamp: Str) -> Text {
  if text.contains(stamp) { return text }
  if text.ends_with("\n") { "{text}{stamp}\n" } else { "{text}\n{stamp}\n" }
}

pub fn is_for_another_list(text: Str, stamp: Str) -> Bool {
  text.contains(opening) and not text.contains(stamp)
}
