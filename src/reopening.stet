// The text that the editor gets when the user goes back after a report.
import ./listing
import ./merges { Merge }

const byte_order_mark = "\u{feff}"
const line_breaks = ascii_set("\r\n")

data Line { text: Str, ending: Str }

// Returns an accepted text with each merge that it has no line for brought back as a comment.
pub fn with_deleted_merges(saved: Str, merges: [Merge]) -> Text {
  body = saved.trim_prefix(byte_order_mark)
  lines = without_refusals(lines_of(body))
  missing = missing_ranks(lines, merges)

  var text: Text = if body.size < saved.size { byte_order_mark } else { "" }
  for gap, ranks in missing {
    ending = lines.get(max(gap - 1, 0))?.ending else "\n"
    for rank in ranks {
      text.add("#{listing.row(listing.fields(rank, merges[rank]))}{ending}")
    }

    if lines.get(gap) is some(line) { text.add("{line.text}{line.ending}") }
  }

  text
}

// A last line with no ending gets that of the line above, since a comment may have to follow it.
fn lines_of(text: Str) -> List<Line> {
  var lines = List<Line>(), rest = text
  while rest.bytes.find_in(line_breaks) is some(end) {
    next = if rest[end..].starts_with("\r\n") { end + 2 } else { end + 1 }
    lines.push(Line { text: rest[..end], ending: rest[end..next] })
    rest = rest[next..]
  }

  if not rest.is_empty() {
    lines.push(Line { text: rest, ending: lines.last()?.ending else "\n" })
  }

  lines
}

// The text has been accepted, so a refusal that's still in it is no longer true.
fn without_refusals(lines: [Line]) -> List<Line> {
  var cleaned = List<Line>()
  for line in lines {
    (before, refusal) = line.text.cut_text(listing.marker)
    own = if refusal is none { before } else { before.trim_end() }
    if refusal is none or not own.is_empty() { cleaned.push(Line { ..line, text: own }) }
  }

  cleaned
}

fn live_rank(line: Str, merges: [Merge]) -> Size? {
  listing.rank_on(line, merges) catch _ { none }
}

// The merge that taking out the line's # would restore.
fn commented_rank(line: Str, merges: [Merge]) -> Size? {
  live_rank(try line.trim_start().strip_prefix("#"), merges)
}

// Returns the ranks to bring back above each line, and then those for the end of the text.
fn missing_ranks(lines: [Line], merges: [Merge]) -> List<List<Size>> {
  var places = Map<Size, Size>(), first: Size? = none
  for index, line in lines {
    live = live_rank(line.text, merges)
    rank = live else commented_rank(line.text, merges) else continue
    if live is not none or not places.has(rank) { places[rank] = index }
    if first is none { first = index }
  }

  var missing = List.filled(lines.size + 1, List<Size>()), gap: Int = first else lines.size
  for rank in 0..merges.size {
    if places.get(rank) is some(index) { gap = index + 1 } else { missing[gap].push(rank) }
  }

  missing
}
