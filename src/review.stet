// Accepts or refuses an edit. The claims here say what that means for the user, in terms of the
// list as it was trained, and not of how the cascade works.
import ./cascade { Fate, Outcome, is_cascade, is_decided, is_order, is_supplied }
import ./merges { Merge, MergeList, Token, is_made_before, is_well_built }
import ./reordering { Misplaced, is_made_below, is_misplaced }

pub data Refused { lines: List<Misplaced> }

spec fn is_built_on(merge: Merge, maker: Merge) -> Bool {
  maker.token == merge.left or maker.token == merge.right
}

// Whether the merge was deleted, or is built on one that was, directly or through other merges.
spec fn depends_on_deleted(merges: [Merge], order: [Size], rank: Int) -> Bool {
  decreases max(rank, 0)

  if not 0 <= rank < merges.size { return false }
  (every line in order { line != rank }) or any maker in 0..rank {
    is_built_on(merges[rank], merges[maker]) and depends_on_deleted(merges, order, maker)
  }
}

spec fn has_distinct_tokens(merges: [Merge]) -> Bool {
  every rank, merge in merges {
    every other in 0..rank { merges[other].token != merge.token }
  }
}

spec fn is_unedited(order: [Size], size: Int) -> Bool {
  order.size == size and every at, rank in order { rank == at }
}

spec fn is_in_place(merges: [Merge], order: [Size], fates: [Fate]) -> Bool {
  every at in 0..order.size {
    every part: Token { not is_misplaced(merges, order, fates, at, part) }
  }
}

pub fn decide(list: MergeList, order: [Size]) -> Outcome {
  proved require is_order(order, list.merges.size)
  claim if succeeds { is_cascade(list.merges, order, result.fates) }
  claim if succeeds {
    result.survivors.merges
      == order.filter(rank => result.fates[rank] == :kept).map(rank => list.merges[rank])
  }

  // No merge goes unless it depends on a deleted one.
  claim if succeeds {
    every rank, fate in result.fates {
      fate == :kept or depends_on_deleted(list.merges, order, rank)
    }
  }

  // Every merge that does depend on one goes, unless some token can be made in a second way.
  claim if succeeds and has_distinct_tokens(list.merges) {
    every rank, fate in result.fates {
      fate != :kept or not depends_on_deleted(list.merges, order, rank)
    }
  }

  // An edit that puts a merge above the one that makes its part is refused.
  claim if succeeds and has_distinct_tokens(list.merges) {
    every at, rank in order {
      every below in at + 1..order.size {
        not is_built_on(list.merges[rank], list.merges[order[below]])
      }
    }
  }

  // No other edit is refused.
  claim if fails {
    any at, rank in order {
      any below in at + 1..order.size {
        order[below] < rank and is_built_on(list.merges[rank], list.merges[order[below]])
      }
    }
  }

  // Leaving every line where it was gives the same list.
  claim if is_unedited(order, list.merges.size) {
    succeeds and result.survivors.merges == list.merges
  }

  outcome = cascade.run(list, order)
  lines = reordering.misplaced_lines(list.merges, order, outcome.fates)
  if not lines.is_empty() {
    prove is_made_below(list.merges, order, lines[0].at, lines[0].part)
    fail Refused { lines }
  }

  prove every rank in 0..list.merges.size {
    outcome.fates[rank] == :kept or depends_on_deleted(list.merges, order, rank)
  } by {
    only_dependents_go(list.merges, order, outcome.fates, rank)
  }

  prove every rank in 0..list.merges.size {
    if has_distinct_tokens(list.merges) {
      outcome.fates[rank] != :kept or not depends_on_deleted(list.merges, order, rank)
    }
  } by {
    if has_distinct_tokens(list.merges) {
      all_dependents_go(list.merges, order, outcome.fates, rank)
    }
  }

  prove if is_unedited(order, list.merges.size) {
    order.filter(rank => outcome.fates[rank] == :kept) == order
  } by {
    prove every rank in 0..list.merges.size {
      not depends_on_deleted(list.merges, order, rank)
    } by {
      nothing_depends(list.merges, order, rank)
    }
  }

  outcome
}

proof fn only_dependents_go(merges: [Merge], order: [Size], fates: [Fate], rank: Int) {
  require is_well_built(merges), is_cascade(merges, order, fates), is_in_place(merges, order, fates)
  require 0 <= rank < merges.size
  decreases rank
  claim fates[rank] == :kept or depends_on_deleted(merges, order, rank)

  if fates[rank] != :kept and order.find_where(line => line == rank) is some(at) {
    merge = merges[rank]
    part = if is_supplied(merges, order, fates, at, merge.left) { merge.right } else { merge.left }
    maker = merges.find_where(other => other.token == part) else return

    // The part's first maker isn't below this line, or the edit would have been refused. It doesn't
    // survive above it either, so it has gone, and its rank is lower.
    prove not is_made_below(merges, order, at, part)
    prove maker < rank and fates[maker] != :kept
    only_dependents_go(merges, order, fates, maker)
  }
}

proof fn all_dependents_go(merges: [Merge], order: [Size], fates: [Fate], rank: Int) {
  require has_distinct_tokens(merges), is_cascade(merges, order, fates)
  require 0 <= rank < merges.size
  decreases rank
  claim fates[rank] != :kept or not depends_on_deleted(merges, order, rank)

  if fates[rank] == :kept and order.find_where(line => line == rank) is some(at) {
    prove every maker in 0..rank {
      fates[maker] != :kept or not depends_on_deleted(merges, order, maker)
    } by {
      all_dependents_go(merges, order, fates, maker)
    }
  }
}

proof fn nothing_depends(merges: [Merge], order: [Size], rank: Int) {
  require is_unedited(order, merges.size), 0 <= rank < merges.size
  decreases rank
  claim not depends_on_deleted(merges, order, rank)

  prove every maker in 0..rank { not depends_on_deleted(merges, order, maker) } by {
    nothing_depends(merges, order, maker)
  }
}
