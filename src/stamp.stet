// The comments that tie a text to the list that it came from, and to the merges that it shows. A
// text only says what's deleted by leaving it out, so with any other list, or any other --only, it
// would delete merges that the user never saw.
//
// A text is what the user edits, and a term is what follows an --only.
import xxh
import ./listing
import ./merges { Merge }
import ./saved_text
import ./selection { Selection }
import ./spelling

const opening = "# This text is for the list"

const count_closing = " of its merges."
const selection_opening = "# Only merges with "
const selection_closing = " are shown."

// What a run's texts are for.
pub type Stamps { checksum: Text, only: Selection, shown_count: Int }

// `contents` is the file that the merges were read from.
pub fn of(contents: [u8], merges: [Merge], only: Selection) -> Stamps {
  Stamps {
    checksum: xxh.xxh64(contents).hex(16),
    only,
    shown_count: merges.count(merge => only.shows(merge)),
  }
}

fn Stamps.plain_line(self) -> Text { "{opening} with checksum {@checksum}." }

fn Stamps.count_opening(self) -> Text { "{opening} with checksum {@checksum}, and covers " }

fn spelled(only: Selection) -> List<Text> { only.terms.map(term => spelling.readable(term)) }

// The comments that a text begins with.
pub fn Stamps.heading(self) -> List<Text> {
  if @only.terms.is_empty() { return [@plain_line()] }
  [
    "{@count_opening()}{@shown_count}{count_closing}",
    "{selection_opening}{spelled(@only).join(" or ")}{selection_closing}",
  ]
}

// Makes the text say that it's for this run, whatever the user did to its comments. A stamp that's
// missing goes last, so that the lines keep their numbers.
pub fn Stamps.applied_to(self, saved: Str) -> Text {
  var text = with_ignored(saved, @count_opening(), rest => {
    count_after(rest) is some(count) and not @is_own_count(count)
  })

  text = with_ignored(text, selection_opening, rest => {
    selection_after(rest) is some(named) and not @are_own_terms(named)
  })

  missing = @heading().filter(stamp => not text.contains(stamp)).join("\n")
  if missing.is_empty() { return text }
  if text.ends_with("\n") { "{text}{missing}\n" } else { "{text}\n{missing}\n" }
}

// Rewords each comment that begins with `start` and goes on wrongly, so that it's no longer a
// stamp.
fn with_ignored(text: Str, start: Str, is_wrong: fn(Str) -> Bool) -> Text {
  ignored = start.replace("# ", "# Ignored: ")
  pieces = text.split_text(start)
  pieces[0]
    + pieces[1..].map(rest => "{if is_wrong(rest) { ignored } else { start }}{rest}").join("")
}

// Why a text isn't for this run.
pub type Mismatch = other_list | other_terms(Text) | other_count(Text) | whole_list | hidden_merge

// This follows the name of the text's file.
pub fn Mismatch.explained(self) -> Text {
  advice = "so it needs the same --only as it was made with"
  match self {
    :other_list => "is for another list, or the list has changed since. To use it anyway, and "
      + "delete every merge that it doesn't have, take out its line \"{opening}…\""
    :other_terms(named) => "says that it only shows the merges with {named}, {advice}"
    :other_count(count) => "says that it covers {count} of the list's merges, {advice}"
    :whole_list => "says that it's for the whole list, so it can only be resumed without --only"
    :hidden_merge => "has merges that don't match --only. If it's a draft of the whole list, "
      + "resume it without --only"
  }
}

pub fn Stamps.mismatch(self, text: Str, merges: [Merge]) -> Mismatch? {
  has_plain_line = text.contains(@plain_line())
  counts = @counts_in(text)
  selections = selections_in(text)
  if text.contains(opening) and not has_plain_line and counts.is_empty() { return :other_list }
  if selections.first_where(named => not @are_own_terms(named)) is some(other) {
    return :other_terms(other)
  }

  if counts.first_where(count => not @is_own_count(count)) is some(other) {
    return :other_count(other)
  }

  // What's left is a run with --only, and a text with no line about that. If it has one, the plain
  // line doesn't mean the whole list, since an older draft has both.
  if @only.terms.is_empty() or not selections.is_empty() { return none }
  if has_plain_line and counts.is_empty() { return :whole_list }

  // A draft of the whole list may have edits to the merges that --only would leave where they were.
  if has_hidden_line(text, merges, @only) { :hidden_merge } else { none }
}

// Whether the text has the line of a merge that isn't shown.
fn has_hidden_line(text: Str, merges: [Merge], only: Selection) -> Bool {
  saved_text.lines_in(text).any(line => {
    found = listing.rank_on(line, merges, Selection {}) catch _ { none }
    found is some(rank) and not only.shows(merges[rank])
  })
}

fn is_one_word(text: Str) -> Bool {
  not text.is_empty() and not text.bytes.any(byte => byte.is_space())
}

// The number of merges that a line gives after `count_opening`.
fn count_after(rest: Str) -> Str? {
  (count, after) = rest.cut_text(count_closing)
  if after is not none and is_one_word(count) { count } else { none }
}

// What a line names after `selection_opening`, as in "> or ␣th".
fn selection_after(rest: Str) -> Str? {
  (named, after) = rest.cut_text(selection_closing)
  is_ours = after is not none and named.split_text(" or ").all(word => is_one_word(word))
  if is_ours { named } else { none }
}

fn Stamps.counts_in(self, text: Str) -> List<Str> {
  text.split_text(@count_opening())[1..].filter_map(count_after)
}

fn selections_in(text: Str) -> List<Str> {
  text.split_text(selection_opening)[1..].filter_map(selection_after)
}

fn Stamps.is_own_count(self, count: Str) -> Bool {
  not @only.terms.is_empty() and count == "{@shown_count}"
}

// Whether it names the same terms, in any order.
fn Stamps.are_own_terms(self, named: Str) -> Bool {
  Set.of(named.split_text(" or ").map(word => "{word}")) == Set.of(spelled(@only))
}
