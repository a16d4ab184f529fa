// What an edit does to the sample, found by trying the list that would be written.
import ./cascade { Outcome }
import ./trial { Split, Trial }

const max_changes_shown = 20

// A surviving merge that the sample no longer uses. `rank` is its rank in the original list.
pub data IdleMerge { rank: Size, uses_before: Int }

// A word whose tokens differ.
pub data Change { before: read Split, after: read Split }

pub data Effect {
  tokens_before: Int,
  tokens_after: Int,
  idle_merges: List<IdleMerge>,
  change_count: Int,
  largest_changes: List<Change>,
}

// `before` is the trial of the list that was edited, and `after` that of its survivors.
pub fn of(before: Trial, after: Trial, outcome: Outcome) -> Effect {
  claim result.tokens_before == before.token_count and result.tokens_after == after.token_count

  var change_count = 0, largest = List<Change>()
  for index, split in before.splits {
    change = Change { before: split, after: after.splits[index] }
    if change.before.tokens == change.after.tokens { continue }
    change_count += 1
    largest.insert(largest.partition_point(other => other.goes_above(change)), change)
    largest.truncate(max_changes_shown)
  }

  Effect {
    tokens_before: before.token_count,
    tokens_after: after.token_count,
    idle_merges: idle_merges(before, after, outcome.old_ranks),
    change_count,
    largest_changes: largest,
  }
}

fn Change.tokens_gained_or_lost(self) -> Int {
  (@after.tokens.size - @before.tokens.size).abs() * @before.count
}

fn Change.goes_above(self, other: Change) -> Bool {
  (-@tokens_gained_or_lost(), @before.word) < (-other.tokens_gained_or_lost(), other.before.word)
}

fn idle_merges(before: Trial, after: Trial, old_ranks: [Size]) -> List<IdleMerge> {
  var idle = List<IdleMerge>()
  for new_rank, rank in old_ranks {
    if before.uses[rank] is some(used) and after.uses[new_rank] is none {
      idle.push(IdleMerge { rank, uses_before: used.count })
    }
  }

  idle.sorted_by(merge => merge.rank)
}
