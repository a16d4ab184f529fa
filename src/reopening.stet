// The text that the editor gets when the user goes back after a report.
part proofs/reopening

import ./listing { is_remark }
import ./merges { Merge, MergeList }
import ./plain_text { byte_order_mark, is_one_line, line_breaks }
import ./saved_text { own_lines, own_part, saved_lines }
import ./selection { Selection }
import ./trial { Trial }
import ./verdict { only_adds_remarks }

data Line { text: Str, ending: Str }

// Going back loses no work: saving the reopened text as it is has the same outcome.
pub proof fn going_back_changes_nothing(
  saved: Str,
  list: MergeList,
  only: Selection,
  tried: Trial?,
) {
  claim if with_deleted_merges(saved, list.merges, only, tried) returns again {
    if verdict.judge(saved, list, only) is :accepted(outcome) {
      verdict.judge(again, list, only) == :accepted(outcome)
    }
  }

  if with_deleted_merges(saved, list.merges, only, tried) returns again {
    verdict.remarks_change_nothing(saved, again, list, only)
  }
}

// Returns an accepted text with each shown merge that it has no line for brought back as a comment.
pub fn with_deleted_merges(
  saved: Str,
  merges: [Merge],
  only: Selection,
  tried: Trial? = none,
) -> Text {
  claim only_adds_remarks(own_lines(saved_lines(result)), own_lines(saved_lines(saved)))

  lines = untrimmed_own_lines(lines_with_endings(saved.trim_prefix(byte_order_mark)))
  missing = missing_ranks(lines, merges, only)

  var text = ""
  for gap, ranks in missing {
    invariant is_between_lines(text)
    invariant only_adds_remarks(content(text), content_of(lines[..min(gap, lines.size)]))

    ending = lines.get(max(gap - 1, 0))?.ending else "\n"
    for rank in ranks {
      invariant is_between_lines(text)
      invariant only_adds_remarks(content(text), content_of(lines[..gap]))

      comment = "#{listing.line_for(rank, merges[rank], tried)}"
      proof comment_is_remark(content(text), content_of(lines[..gap]), comment)
      add_with_ending(edit text, Line { text: comment, ending })
    }

    if lines.get(gap) is some(line) {
      prove content_of(lines[..gap + 1]) == content_of(lines[..gap]) + line_content(line.text)
      proof both_grow(content(text), content_of(lines[..gap]), line_content(line.text))
      add_with_ending(edit text, line)
    }
  }

  // A reader drops one mark, so a first line that begins with another needs one in front of it.
  has_mark = saved.starts_with(byte_order_mark) or text.starts_with(byte_order_mark)
  mark = if has_mark { byte_order_mark } else { "" }
  reopened = "{mark}{text}"
  proof content_is_read(saved)
  proof content_is_read(reopened)
  prove reopened.trim_prefix(byte_order_mark) == text
  proof empty_lines_dont_count(own_lines(saved_lines(reopened)), own_lines(saved_lines(saved)))
  reopened
}

// The user's lines keep their own endings, where `plain_text.add_line` always writes an LF.
fn add_with_ending(edit text: Text, line: Line) {
  proved require is_between_lines(text) and is_line(line)
  claim is_between_lines(text) and content(text) == content(old text) + line_content(line.text)

  proof content_joins(text, line.text + line.ending)
  proof content_of_line(line.text, line.ending)
  text.add(line.text)
  text.add(line.ending)
}

// These lines are written back, so they need the endings that `saved_text.lines_in` drops. A last
// line with no ending gets that of the line above, since a comment may have to follow it.
fn lines_with_endings(text: Str) -> List<Line> {
  claim content_of(result) == content(text) and every line in result { is_line(line) }

  var lines = List<Line>(), rest = text
  while rest.bytes.find_in(line_breaks) is some(end) {
    invariant content_of(lines) + content(rest) == content(text)
    invariant every line in lines { is_line(line) }

    next = if rest[end..].starts_with("\r\n") { end + 2 } else { end + 1 }
    proof content_of_line(rest[..end], rest[end..next])
    proof content_joins(rest[..next], rest[next..])
    prove rest[..end] + rest[end..next] == rest[..next] and rest[..next] + rest[next..] == rest
    lines.push(Line { text: rest[..end], ending: rest[end..next] })
    rest = rest[next..]
  }

  proof content_of_one_line(rest)
  if not rest.is_empty() {
    lines.push(Line { text: rest, ending: lines.last()?.ending else "\n" })
  }

  lines
}

// The text has been accepted, so a refusal that's still in it is no longer true. Unlike
// `saved_text.trimmed_own_lines`, this keeps the trailing spaces that the user typed.
fn untrimmed_own_lines(lines: [Line]) -> List<Line> {
  proved require every line in lines { is_line(line) }
  claim content_of(result) == content_of(lines) and every line in result { is_line(line) }

  var cleaned = List<Line>()
  for at, line in lines {
    // Taking out a refusal changes no line's content.
    invariant content_of(cleaned) == content_of(lines[..at])
    invariant every done in cleaned { is_line(done) }

    prove lines[..at + 1] == lines[..at] + [line]
    own = saved_text.without_refusal(line.text) else continue
    prove own == line.text or own == own_part(line.text)
    proof own_part_is_own(line.text)
    prove line_content(own) == line_content(line.text)
    cleaned.push(Line { ..line, text: own })
  }

  cleaned
}

fn live_rank(line: Str, merges: [Merge], only: Selection) -> Size? {
  listing.rank_on(line, merges, only) catch _ { none }
}

// The merge that taking out the line's # would restore.
fn commented_rank(line: Str, merges: [Merge], only: Selection) -> Size? {
  live_rank(try line.trim_start().strip_prefix("#"), merges, only)
}

// Returns the ranks to bring back above each line, and then those for the end of the text.
fn missing_ranks(lines: [Line], merges: [Merge], only: Selection) -> List<List<Size>> {
  claim result.size == lines.size + 1

  var places = Map<Size, Size>(), first: Size? = none
  for index, line in lines {
    live = live_rank(line.text, merges, only)
    rank = live else commented_rank(line.text, merges, only) else continue
    if live is not none or not places.has(rank) { places[rank] = index }
    if first is none { first = index }
  }

  var missing = List.filled(lines.size + 1, List<Size>()), gap: Int = first else lines.size
  for rank, merge in merges {
    if not only.shows(merge) { continue }
    if places.get(rank) is some(index) { gap = index + 1 } else { missing[gap].push(rank) }
  }

  missing
}
