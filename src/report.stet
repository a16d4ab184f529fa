// Tells the user which merges go and why, and what that does to the sample.
import ./cascade { Fate, Outcome }
import ./effect { Change, Effect, IdleMerge }
import ./listing
import ./merges { Merge, Token }
import ./plain_text { add_line, is_at_line_start, is_one_line }
import ./review { has_causes }
import ./spelling
import ./trial { Split }

const deleted_title = "Deleted by you:"
const removed_title = "Removed by the cascade:"
const idle_title = "Kept, but no longer used:"
const changes_title = "Words that split differently"

// ## What a true report says

// A deleted merge needs no reason, but its line says so if a surviving merge makes the same token.
spec fn is_true_note(note: [u8], merges: [Merge], fates: [Fate], token: Token) -> Bool {
  if note.size == 0 {
    return every other, merge in merges { merge.token != token or fates.get(other) != :kept }
  }

  any other, merge in merges {
    merge.token == token
      and fates.get(other) == :kept
      and note == "  merge ".bytes + signed_decimal(other) + " still makes " + spelling.shown(token)
  }
}

// Whether the text names the part, an earlier merge that made it, and how that merge went.
spec fn is_true_cause(text: [u8], merges: [Merge], fates: [Fate], rank: Int, part: Token) -> Bool {
  any maker, merge in merges {
    maker < rank and merge.token == part and match fates.get(maker) {
      some(:deleted) =>
        text == spelling.shown(part) + " from deleted merge " + signed_decimal(maker)
      some(:removed(_)) =>
        text == spelling.shown(part) + " from removed merge " + signed_decimal(maker)
      else => false
    }
  }
}

spec fn is_true_reason(reason: [u8], merges: [Merge], fates: [Fate], rank: Int) -> Bool {
  require 0 <= rank < merges.size

  match fates.get(rank) {
    some(:deleted) => is_true_note(reason, merges, fates, merges[rank].token)
    some(:removed(missing)) => any causes: List<Text> {
      causes.size == missing.size > 0
        and reason == "  built on ".bytes + causes.join(" and ")
        and every at, part in missing { is_true_cause(causes[at], merges, fates, rank, part) }
    }
    else => false
  }
}

// Whether the line has the rank, the parts and the count of a merge that goes, and then why it
// does.
spec fn explains(line: [u8], merges: [Merge], fates: [Fate], rank: Int) -> Bool {
  0 <= rank < merges.size and any end in 0..=line.size {
    listing.shows(line[..end], rank, merges[rank])
      and is_true_reason(line[end..], merges, fates, rank)
  }
}

spec fn is_caption(line: [u8]) -> Bool {
  line == "" or line == deleted_title or line == removed_title or line == listing.headings
}

spec fn has_true_counts(summary: [u8], fates: [Fate]) -> Bool {
  summary.contains(
    ": ".bytes
      + decimal_with_commas(fates.count(fate => fate == :deleted))
      + " deleted, "
      + decimal_with_commas(fates.count(fate => fate is :removed(_)))
      + " removed by the cascade, "
      + decimal_with_commas(fates.count(fate => fate == :kept))
      + " kept"
  )
}

spec fn has_true_totals(line: [u8], found: Effect) -> Bool {
  line.starts_with(
    "Tokens in the sample: ".bytes
      + decimal_with_commas(found.tokens_before)
      + " before, "
      + decimal_with_commas(found.tokens_after)
      + " after ("
  )
}

spec fn shows_idle(line: [u8], merges: [Merge], idle: IdleMerge) -> Bool {
  idle.rank < merges.size and any end in 0..=line.size {
    listing.shows(line[..end], idle.rank, merges[idle.rank])
      and line[end..] == "  was used ".bytes + decimal_with_commas(idle.uses_before)
  }
}

spec fn shown_tokens(split: Split) -> [u8] {
  split.tokens.map(token => spelling.shown(token)).join(" ")
}

spec fn shows_change(line: [u8], change: Change) -> Bool {
  line.ends_with("×  ".bytes + shown_tokens(change.before) + "  ->  " + shown_tokens(change.after))
}

spec fn is_about_sample(line: [u8], merges: [Merge], found: Effect) -> Bool {
  has_true_totals(line, found)
    or line == idle_title
    or line.starts_with(changes_title)
    or (any idle in found.idle_merges { shows_idle(line, merges, idle) })
    or any change in found.largest_changes { shows_change(line, change) }
}

// Whether it explains every merge that goes, and has nothing else below its summary but captions
// and what was found on the sample.
pub spec fn is_report_of(report: [u8], merges: [Merge], fates: [Fate], on_sample: Effect?) -> Bool {
  lines = report.line_list()
  lines.size > 0
    and has_true_counts(lines[0], fates)
    and (if on_sample is some(found) { lines.size > 1 and has_true_totals(lines[1], found) })
    and (every rank, fate in fates {
      fate == :kept or any line in lines { explains(line, merges, fates, rank) }
    })
    and every at in 1..lines.size {
      is_caption(lines[at])
        or (on_sample is some(found) and is_about_sample(lines[at], merges, found))
        or any rank in 0..merges.size { explains(lines[at], merges, fates, rank) }
    }
}

// ## Writing it

spec fn are_first_makers(
  makers: Map<Token, Int>,
  merges: [Merge],
  fates: [Fate],
  is_kept: Bool,
) -> Bool {
  (every token, rank in makers {
    merges.get(rank) is some(merge)
      and merge.token == token
      and (fates.get(rank) == :kept) == is_kept
  })
    and every rank, merge in merges {
      if (fates.get(rank) == :kept) == is_kept {
        makers.get(merge.token) is some(first) and first <= rank
      }
    }
}

// Maps each token to the lowest rank that makes it, among the merges that stay or those that go.
fn first_makers(merges: [Merge], fates: [Fate], is_kept: Bool) -> Map<Token, Int> {
  claim are_first_makers(result, merges, fates, is_kept)

  var makers = Map<Token, Int>()
  for rank, merge in merges {
    if (fates[rank] == :kept) == is_kept { _ = makers.get_or_insert(merge.token, rank) }
  }

  makers
}

fn note_for(token: Token, kept_makers: Map<Token, Int>) -> Text {
  other = kept_makers.get(token) else return ""
  "  merge {other} still makes {spelling.readable(token)}"
}

fn cause_for(part: Token, fates: [Fate], lost_makers: Map<Token, Int>) -> Text {
  proved require lost_makers.has(part)

  maker = lost_makers[part]
  fate = if fates[maker] == :deleted { "deleted" } else { "removed" }
  "{spelling.readable(part)} from {fate} merge {maker}"
}

fn add_section(edit report: Text, title: Str, rows: [Text]) {
  proved require is_at_line_start(report) and is_one_line(title)
  proved require every row in rows { is_one_line(row) }
  spec captions = ["".bytes, title.bytes, listing.headings.bytes]
  claim is_at_line_start(report)
  claim report.line_list()
    == (old report).line_list() + if rows.is_empty() { [] } else { captions + rows }

  if rows.is_empty() { return }
  add_line(edit report, "")
  add_line(edit report, title)
  add_line(edit report, listing.headings)
  add_lines(edit report, rows)
}

fn add_lines(edit report: Text, lines: [Text]) {
  proved require is_at_line_start(report) and every line in lines { is_one_line(line) }
  claim is_at_line_start(report) and report.line_list() == (old report).line_list() + lines

  for line in lines { add_line(edit report, line) }
}

fn percent_change(before: Int, after: Int) -> Text {
  if before == 0 { return "+0.0%" }  // The sample is empty.

  tenths = (after - before).abs().mul_div(1000, before, :half_up) else panic("it fits in memory")
  sign = if after < before { "-" } else { "+" }
  "{sign}{(tenths / 10).with_commas()}.{tenths % 10}%"
}

fn totals_line(found: Effect) -> Text {
  claim is_one_line(result) and has_true_totals(result, found)

  (before, after) = (found.tokens_before, found.tokens_after)
  "Tokens in the sample: {before.with_commas()} before, {after.with_commas()} after "
    + "({percent_change(before, after)})."
}

fn idle_line(merges: [Merge], idle: IdleMerge) -> Text {
  claim is_one_line(result) and shows_idle(result, merges, idle)

  row = listing.row(listing.fields(idle.rank, merges[idle.rank]))
  "{row}  was used {idle.uses_before.with_commas()}"
}

fn spaced_tokens(split: Split) -> Text {
  claim is_one_line(result) and result == shown_tokens(split)

  split.tokens.map(token => spelling.readable(token)).join(" ")
}

fn change_line(change: Change) -> Text {
  claim is_one_line(result) and shows_change(result, change)

  count = change.before.count.with_commas().pad_start(9)
  "{count}×  {spaced_tokens(change.before)}  ->  {spaced_tokens(change.after)}"
}

fn changes_section(found: Effect) -> List<Text> {
  claim every line in result {
    is_one_line(line)
      and (line == ""
        or line.starts_with(changes_title)
        or any change in found.largest_changes { shows_change(line, change) })
  }

  shown = found.largest_changes
  if shown.is_empty() { return [] }
  title = "{changes_title} ({shown.size} of {found.change_count.with_commas()}):"
  ["", title] + shown.map(change => change_line(change))
}

pub fn render(merges: [Merge], outcome: Outcome, on_sample: Effect? = none) -> Text {
  proved require has_causes(merges, outcome.fates)
  claim is_report_of(result, merges, outcome.fates, on_sample)

  fates = outcome.fates
  kept_makers = first_makers(merges, fates, is_kept: true)
  lost_makers = first_makers(merges, fates, is_kept: false)
  var kept = List<Size>(), deleted = List<Text>(), removed = List<Text>()
  for rank, merge in merges {
    invariant every done in 0..rank {
      fates[done] == :kept
        or (any line in deleted { explains(line, merges, fates, done) })
        or any line in removed { explains(line, merges, fates, done) }
    }

    invariant every line in deleted {
      is_one_line(line) and any done in 0..rank { explains(line, merges, fates, done) }
    }

    invariant every line in removed {
      is_one_line(line) and any done in 0..rank { explains(line, merges, fates, done) }
    }

    invariant kept.size == fates[..rank].count(fate => fate == :kept)
    invariant deleted.size == fates[..rank].count(fate => fate == :deleted)
    invariant removed.size == fates[..rank].count(fate => fate is :removed(_))

    row = listing.row(listing.fields(rank, merge))
    match fates[rank] {
      :kept => kept.push(rank)
      :deleted => {
        note = note_for(merge.token, kept_makers)
        prove is_true_note(note, merges, fates, merge.token)
        proof row_and_reason_explain(row, note, merges, fates, rank)
        deleted.push(row + note)
      }
      :removed(missing) => {
        causes = missing.map(part => cause_for(part, fates, lost_makers))
        prove every at, part in missing { is_true_cause(causes[at], merges, fates, rank, part) }
        prove every cause in causes { is_one_line(cause) }
        reason = "  built on {causes.join(" and ")}"
        proof row_and_reason_explain(row, reason, merges, fates, rank)
        removed.push(row + reason)
      }
    }
  }

  is_reordered = outcome.survivors.merges != kept.map(rank => merges[rank])
  order = if is_reordered { "a new order" } else { "the same order" }
  total = merges.size.with_noun("merge", "merges")
  counts = ": {deleted.size.with_commas()} deleted, "
    + "{removed.size.with_commas()} removed by the cascade, "
    + "{kept.size.with_commas()} kept"
  summary = "{total}{counts} in {order}."
  prove appears_at(summary, counts, total.size)

  var report = ""
  add_line(edit report, summary)
  if on_sample is some(found) { add_line(edit report, totals_line(found)) }
  add_section(edit report, deleted_title, deleted)
  add_section(edit report, removed_title, removed)
  prove is_report_of(report, merges, fates, on_sample)
  if on_sample is some(found) {
    spec about_merges = report
    add_section(edit report, idle_title, found.idle_merges.map(idle => idle_line(merges, idle)))
    add_lines(edit report, changes_section(found))
    proof sample_lines_are_added(about_merges, report, merges, fates, found)
  }

  report
}

proof fn sample_lines_are_added(
  report: [u8],
  longer: [u8],
  merges: [Merge],
  fates: [Fate],
  found: Effect,
) {
  require is_report_of(report, merges, fates, found)

  spec size = report.line_list().size
  spec lines = longer.line_list()

  require size <= lines.size, lines[..size] == report.line_list()
  require every line in lines[size..] { is_caption(line) or is_about_sample(line, merges, found) }

  claim is_report_of(longer, merges, fates, found)
}

proof fn row_and_reason_explain(
  row: [u8],
  reason: [u8],
  merges: [Merge],
  fates: [Fate],
  rank: Int,
) {
  require 0 <= rank < merges.size, listing.shows(row, rank, merges[rank])
  require is_true_reason(reason, merges, fates, rank)
  claim explains(row + reason, merges, fates, rank)

  prove (row + reason)[..row.size] == row and (row + reason)[row.size..] == reason
}
