// Tells the user which merges go, and why.
import ./cascade { Fate, Outcome }
import ./listing
import ./merges { Merge, Token }
import ./spelling

// Maps each token to the lowest of these ranks that makes it.
fn first_makers(merges: [Merge], ranks: [Int]) -> Map<Token, Int> {
  var makers = Map<Token, Int>()
  for rank in reverse ranks { makers[merges[rank].token] = rank }
  makers
}

fn section(title: Str, rows: [Text]) -> Text {
  if rows.is_empty() { return "" }
  "\n{title}\n{listing.headings}\n{rows.join("\n")}\n"
}

pub fn render(merges: [Merge], outcome: Outcome) -> Text {
  fates = outcome.fates
  ranks = List.filled_by(merges.size, rank => rank)
  kept = ranks.filter(rank => fates[rank] == :kept)
  kept_makers = first_makers(merges, kept)
  lost_makers = first_makers(merges, ranks.filter(rank => fates[rank] != :kept))

  var deleted = List<Text>(), removed = List<Text>()
  for rank, merge in merges {
    row = listing.row(listing.fields(rank, merge))
    match fates[rank] {
      :kept => {}
      :deleted => if kept_makers.get(merge.token) is some(other) {
        deleted.push("{row}  merge {other} still makes {spelling.readable(merge.token)}")
      } else {
        deleted.push(row)
      }
      :removed(missing) => {
        reasons = missing.map(part => {
          maker = lost_makers.get(part) else panic("a part is only missing if its maker has gone")
          fate = if fates[maker] == :deleted { "deleted" } else { "removed" }
          "{spelling.readable(part)} from {fate} merge {maker}"
        })

        removed.push("{row}  built on {reasons.join(" and ")}")
      }
    }
  }

  is_reordered = outcome.survivors.merges != kept.map(rank => merges[rank])
  order = if is_reordered { "a new order" } else { "the same order" }
  "{merges.size.with_noun("merge", "merges")}: {deleted.size.with_commas()} deleted, "
    + "{removed.size.with_commas()} removed by the cascade, "
    + "{kept.size.with_commas()} kept in {order}.\n"
    + section("Deleted by you:", deleted)
    + section("Removed by the cascade:", removed)
}
