// Tells the user which merges go and why, and what that does to the sample.
import ./cascade { Fate, Outcome }
import ./effect { Change, Effect, IdleMerge }
import ./listing
import ./merges { Merge, Token }
import ./plain_text { add_line, is_at_line_start, is_one_line }
import ./review { has_causes }
import ./spelling
import ./trial { Split }

const deleted_title = "Deleted by you:"
const removed_title = "Removed by the cascade:"
const idle_title = "Kept, but no longer used:"

// ## What a true report says

// A deleted merge needs no reason, but its line says so if a surviving merge makes the same token.
spec fn is_true_note(note: [u8], merges: [Merge], fates: [Fate], token: Token) -> Bool {
  if note.size == 0 {
    return every other, merge in merges { merge.token != token or fates.get(other) != :kept }
  }

  any other, merge in merges {
    merge.token == token
      and fates.get(other) == :kept
      and note == "  merge ".bytes + signed_decimal(other) + " still makes " + spelling.shown(token)
  }
}

// Whether the text names the part, an earlier merge that made it, and how that merge went.
spec fn is_true_cause(text: [u8], merges: [Merge], fates: [Fate], rank: Int, part: Token) -> Bool {
  any maker, merge in merges {
    maker < rank and merge.token == part and match fates.get(maker) {
      some(:deleted) =>
        text == spelling.shown(part) + " from deleted merge " + signed_decimal(maker)
      some(:removed(_)) =>
        text == spelling.shown(part) + " from removed merge " + signed_decimal(maker)
      else => false
    }
  }
}

spec fn is_true_reason(reason: [u8], merges: [Merge], fates: [Fate], rank: Int) -> Bool {
  require 0 <= rank < merges.size

  match fates.get(rank) {
    some(:deleted) => is_true_note(reason, merges, fates, merges[rank].token)
    some(:removed(missing)) => any causes: List<Text> {
      causes.size == missing.size > 0
        and reason == "  built on ".bytes + causes.join(" and ")
        and every at, part in missing { is_true_cause(causes[at], merges, fates, rank, part) }
    }
    else => false
  }
}

// Whether the line has the rank, the parts and the count of a merge that goes, and then why it
// does.
spec fn explains(line: [u8], merges: [Merge], fates: [Fate], rank: Int) -> Bool {
  0 <= rank < merges.size and any end in 0..=line.size {
    listing.shows(line[..end], rank, merges[rank])
      and is_true_reason(line[end..], merges, fates, rank)
  }
}

spec fn is_caption(line: [u8]) -> Bool {
  line == "" or line == deleted_title or line == removed_title or line == listing.headings
}

spec fn has_true_counts(summary: [u8], fates: [Fate]) -> Bool {
  summary.contains(
    ": ".bytes
      + decimal_with_commas(fates.count(fate => fate == :deleted))
      + " deleted, "
      + decimal_with_commas(fates.count(fate => fate is :removed(_)))
      + " removed by the cascade, "
      + decimal_with_commas(fates.count(fate => fate == :kept))
      + " kept"
  )
}

// Whether it explains every merge that goes, and has nothing else below its summary but captions.
pub spec fn is_report_of(report: [u8], merges: [Merge], fates: [Fate]) -> Bool {
  lines = report.line_list()
  lines.size > 0
    and has_true_counts(lines[0], fates)
    and (every rank, fate in fates {
      fate == :kept or any line in lines { explains(line, merges, fates, rank) }
    })
    and every at in 1..lines.size {
      is_caption(lines[at])
        or any rank in 0..merges.size { explains(lines[at], merges, fates, rank) }
    }
}

// ## Writing it

spec fn are_first_makers(
  makers: Map<Token, Int>,
  merges: [Merge],
  fates: [Fate],
  is_kept: Bool,
) -> Bool {
  (every token, rank in makers {
    merges.get(rank) is some(merge)
      and merge.token == token
      and (fates.get(rank) == :kept) == is_kept
  })
    and every rank, merge in merges {
      if (fates.get(rank) == :kept) == is_kept {
        makers.get(merge.token) is some(first) and first <= rank
      }
    }
}

// Maps each token to the lowest rank that makes it, among the merges that stay or those that go.
fn first_makers(merges: [Merge], fates: [Fate], is_kept: Bool) -> Map<Token, Int> {
  claim are_first_makers(result, merges, fates, is_kept)

  var makers = Map<Token, Int>()
  for rank, merge in merges {
    if (fates[rank] == :kept) == is_kept { _ = makers.get_or_insert(merge.token, rank) }
  }

  makers
}

fn note_for(token: Token, kept_makers: Map<Token, Int>) -> Text {
  other = kept_makers.get(token) else return ""
  "  merge {other} still makes {spelling.readable(token)}"
}

fn cause_for(part: Token, fates: [Fate], lost_makers: Map<Token, Int>) -> Text {
  proved require lost_makers.has(part)

  maker = lost_makers[part]
  fate = if fates[maker] == :deleted { "deleted" } else { "removed" }
  "{spelling.readable(part)} from {fate} merge {maker}"
}

fn add_section(edit report: Text, title: Str, rows: [Text]) {
  proved require is_at_line_start(report) and is_one_line(title)
  proved require every row in rows { is_one_line(row) }
  spec captions = ["".bytes, title.bytes, listing.headings.bytes]
  claim is_at_line_start(report)
  claim report.line_list()
    == (old report).line_list() + if rows.is_empty() { [] } else { captions + rows }

  if rows.is_empty() { return }
  add_line(edit report, "")
  add_line(edit report, title)
  add_line(edit report, listing.headings)
  for at, row in rows {
    invariant is_at_line_start(report)
      and report.line_list() == (old report).line_list() + captions + rows[..at]

    add_line(edit report, row)
  }
}

fn percent_change(before: Int, after: Int) -> Text {
  if before == 0 { return "+0.0%" }  // The sample is empty.

  tenths = (after - before).abs().mul_div(1000, before, :half_up) else panic("it fits in memory")
  sign = if after < before { "-" } else { "+" }
  "{sign}{(tenths / 10).with_commas()}.{tenths % 10}%"
}

fn totals_line(found: Effect) -> Text {
  (before, after) = (found.tokens_before, found.tokens_after)
  "Tokens in the sample: {before.with_commas()} before, {after.with_commas()} after "
    + "({percent_change(before, after)})."
}

fn idle_line(merges: [Merge], idle: IdleMerge) -> Text {
  row = listing.row(listing.fields(idle.rank, merges[idle.rank]))
  "{row}  was used {idle.uses_before.with_commas()}"
}

fn spaced_tokens(split: Split) -> Text {
  split.tokens.map(token => spelling.readable(token)).join(" ")
}

fn change_line(change: Change) -> Text {
  count = change.before.count.with_commas().pad_start(9)
  "{count}×  {spaced_tokens(change.before)}  ->  {spaced_tokens(change.after)}"
}

fn add_changes(edit report: Text, found: Effect) {
  shown = found.largest_changes
  if shown.is_empty() { return }
  add_line(edit report, "")
  add_line(
    edit report,
    "Words that split differently ({shown.size} of {found.change_count.with_commas()}):",
  )
  for change in shown { add_line(edit report, change_line(change)) }
}

pub fn render(merges: [Merge], outcome: Outcome, on_sample: Effect? = none) -> Text {
  proved require has_causes(merges, outcome.fates)
  claim is_report_of(result, merges, outcome.fates)

  fates = outcome.fates
  kept_makers = first_makers(merges, fates, is_kept: true)
  lost_makers = first_makers(merges, fates, is_kept: false)
  var kept = List<Size>(), deleted = List<Text>(), removed = List<Text>()
  for rank, merge in merges {
    invariant every done in 0..rank {
      fates[done] == :kept
        or (any line in deleted { explains(line, merges, fates, done) })
        or any line in removed { explains(line, merges, fates, done) }
    }

    invariant every line in deleted {
      is_one_line(line) and any done in 0..rank { explains(line, merges, fates, done) }
    }

    invariant every line in removed {
      is_one_line(line) and any done in 0..rank { explains(line, merges, fates, done) }
    }

    invariant kept.size == fates[..rank].count(fate => fate == :kept)
    invariant deleted.size == fates[..rank].count(fate => fate == :deleted)
    invariant removed.size == fates[..rank].count(fate => fate is :removed(_))

    row = listing.row(listing.fields(rank, merge))
    match fates[rank] {
      :kept => kept.push(rank)
      :deleted => {
        note = note_for(merge.token, kept_makers)
        prove is_true_note(note, merges, fates, merge.token)
        proof row_and_reason_explain(row, note, merges, fates, rank)
        deleted.push(row + note)
      }
      :removed(missing) => {
        causes = missing.map(part => cause_for(part, fates, lost_makers))
        prove every at, part in missing { is_true_cause(causes[at], merges, fates, rank, part) }
        prove every cause in causes { is_one_line(cause) }
        reason = "  built on {causes.join(" and ")}"
        proof row_and_reason_explain(row, reason, merges, fates, rank)
        removed.push(row + reason)
      }
    }
  }

  is_reordered = outcome.survivors.merges != kept.map(rank => merges[rank])
  order = if is_reordered { "a new order" } else { "the same order" }
  total = merges.size.with_noun("merge", "merges")
  counts = ": {deleted.size.with_commas()} deleted, "
    + "{removed.size.with_commas()} removed by the cascade, "
    + "{kept.size.with_commas()} kept"
  summary = "{total}{counts} in {order}."
  prove appears_at(summary, counts, total.size)

  var report = ""
  add_line(edit report, summary)
  if on_sample is some(found) { add_line(edit report, totals_line(found)) }
  add_section(edit report, deleted_title, deleted)
  add_section(edit report, removed_title, removed)
  if on_sample is some(found) {
    add_section(edit report, idle_title, found.idle_merges.map(idle => idle_line(merges, idle)))
    add_changes(edit report, found)
  }

  report
}

proof fn row_and_reason_explain(
  row: [u8],
  reason: [u8],
  merges: [Merge],
  fates: [Fate],
  rank: Int,
) {
  require 0 <= rank < merges.size, listing.shows(row, rank, merges[rank])
  require is_true_reason(reason, merges, fates, rank)
  claim explains(row + reason, merges, fates, rank)

  prove (row + reason)[..row.size] == row and (row + reason)[row.size..] == reason
}
