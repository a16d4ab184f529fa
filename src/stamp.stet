// The comments that tie a text to the list that it came from, and to the merges that it shows. A
// text only says what's deleted by leaving it out, so with any other list, or any other --only, it
// would delete merges that the user never saw.
import xxh
import ./selection { Selection }
import ./spelling

pub const opening = "# This text is for the list"

pub fn of(contents: [u8]) -> Text { "{opening} with checksum {xxh.xxh64(contents).hex(16)}." }

const selection_opening = "# Only merges with "
const selection_closing = " are shown."

fn spelled(only: Selection) -> List<Text> { only.texts.map(text => spelling.readable(text)) }

// The comments that a text begins with.
pub fn heading(list_stamp: Str, only: Selection) -> List<Text> {
  if only.texts.is_empty() { return [list_stamp] }
  [list_stamp, "{selection_opening}{spelled(only).join(" or ")}{selection_closing}"]
}

// Puts back any stamp that the user deleted. It goes last, so that the lines keep their numbers.
pub fn added(text: Str, stamps: [Text]) -> Text {
  missing = stamps.filter(stamp => not text.contains(stamp)).join("\n")
  if missing.is_empty() { return text }
  if text.ends_with("\n") { "{text}{missing}\n" } else { "{text}\n{missing}\n" }
}

pub fn is_for_another_list(text: Str, stamp: Str) -> Bool {
  text.contains(opening) and not text.contains(stamp)
}

fn is_one_word(text: Str) -> Bool {
  not text.is_empty() and not text.bytes.any(byte => byte.is_space())
}

// What each of the text's lines about --only names, as in "> or ␣th".
pub fn selections_in(text: Str) -> List<Str> {
  text.split_text(selection_opening)[1..].filter_map(rest => {
    (named, after) = rest.cut_text(selection_closing)
    is_ours = after is not none and named.split_text(" or ").all(word => is_one_word(word))
    if is_ours { named } else { none }
  })
}

// Whether it names the same texts, in any order.
pub fn names(named: Str, only: Selection) -> Bool {
  Set.of(named.split_text(" or ").map(word => "{word}")) == Set.of(spelled(only))
}
