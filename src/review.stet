// Accepts or refuses an edit. The claims here say what that means for the user, in terms of the
// list as it was trained, and not of how the cascade works.
import ./cascade { Fate, Outcome, is_cascade, is_order, is_supplied }
import ./merges { Merge, MergeList, Token, is_well_built }
import ./reordering { Misplaced, is_made_below, is_misplaced }

pub data Refused { lines: List<Misplaced> }

pub spec fn is_built_on(merge: Merge, maker: Merge) -> Bool {
  maker.token == merge.left or maker.token == merge.right
}

// Whether the merge was deleted, or is built on one that was, directly or through other merges.
pub spec fn depends_on_deleted(merges: [Merge], order: [Size], rank: Int) -> Bool {
  decreases max(rank, 0)

  if not 0 <= rank < merges.size { return false }
  (every line in order { line != rank }) or any maker in 0..rank {
    is_built_on(merges[rank], merges[maker]) and depends_on_deleted(merges, order, maker)
  }
}

// Whether the merge was deleted, or every way to make one of its parts leads back to a deleted one.
// That differs from `depends_on_deleted` only for a merge that rests on a token with two makers.
spec fn is_cut_off(merges: [Merge], order: [Size], rank: Int) -> Bool {
  decreases if 0 <= rank < merges.size { merges[rank].token.size } else { 0 }

  if not 0 <= rank < merges.size { return false }
  (every line in order { line != rank }) or any maker in 0..merges.size {
    is_built_on(merges[rank], merges[maker]) and every other in 0..merges.size {
      if merges[other].token == merges[maker].token { is_cut_off(merges, order, other) }
    }
  }
}

// Whether the lines above position `at` are enough to build the part from single bytes.
spec fn can_build(merges: [Merge], order: [Size], at: Int, part: [u8]) -> Bool {
  decreases max(at, 0)

  part.size == 1 or any above in 0..at {
    order.get(above) is some(rank)
      and merges.get(rank) is some(maker)
      and maker.token == part
      and can_build(merges, order, above, maker.left)
      and can_build(merges, order, above, maker.right)
  }
}

// Whether the line at position `at` was moved above the merge of rank `maker`, and so lost a part.
pub spec fn is_above_part(merges: [Merge], order: [Size], at: Int, maker: Int) -> Bool {
  0 <= at < order.size
    and 0 <= maker < order[at] < merges.size
    and is_built_on(merges[order[at]], merges[maker])
    and (any below in at + 1..order.size { order[below] == maker })
    and not can_build(merges, order, at, merges[maker].token)
}

pub spec fn is_at_fault(merges: [Merge], order: [Size], at: Int) -> Bool {
  any maker in 0..merges.size { is_above_part(merges, order, at, maker) }
}

pub spec fn is_unedited(order: [Size], size: Int) -> Bool {
  order.size == size and every at, rank in order { rank == at }
}

spec fn is_in_place(merges: [Merge], order: [Size], fates: [Fate]) -> Bool {
  every at in 0..order.size {
    every part: Token { not is_misplaced(merges, order, fates, at, part) }
  }
}

// Whether the cascade only removed merges for parts of their own, each of which was made by an
// earlier merge that has gone.
pub spec fn has_causes(merges: [Merge], fates: [Fate]) -> Bool {
  fates.size == merges.size and every rank, merge in merges {
    if fates[rank] is :removed(missing) {
      missing.size > 0 and every part in missing {
        (part == merge.left or part == merge.right)
          and any maker in 0..rank { merges[maker].token == part and fates[maker] != :kept }
      }
    }
  }
}

pub fn decide(list: MergeList, order: [Size]) -> Outcome {
  proved require is_order(order, list.merges.size)
  claim if succeeds { is_cascade(list.merges, order, result.fates) }
  claim if succeeds {
    result.survivors.merges
      == order.filter(rank => result.fates[rank] == :kept).map(rank => list.merges[rank])
  }

  claim if succeeds {
    result.old_ranks == order.filter(rank => result.fates[rank] == :kept)
  }

  // No merge goes unless it depends on a deleted one.
  claim if succeeds {
    every rank, fate in result.fates {
      fate == :kept or depends_on_deleted(list.merges, order, rank)
    }
  }

  claim if succeeds { has_causes(list.merges, result.fates) }

  // Every merge that does depend on one goes, unless there's still a second way to build it.
  claim if succeeds {
    every rank, fate in result.fates { fate != :kept or not is_cut_off(list.merges, order, rank) }
  }

  // An edit is refused exactly when it puts a merge above one that it needs for a part. So a
  // plain deletion never is.
  claim fails == any at in 0..order.size { is_at_fault(list.merges, order, at) }

  // A refusal names all such lines and no others, each with the part and the merge that makes it.
  claim if fails Refused { lines: named } {
    (every line in named {
      is_above_part(list.merges, order, line.at, line.maker)
        and list.merges[line.maker].token == line.part
    })
      and every at in 0..order.size {
        if is_at_fault(list.merges, order, at) {
          any line in named { line.at == at }
        }
      }
  }

  // In an edit that's accepted, a merge is above a maker of its part only if the part has another.
  claim if succeeds {
    every at, rank in order {
      every below in at + 1..order.size {
        if is_built_on(list.merges[rank], list.merges[order[below]]) {
          any other, merge in list.merges {
            other != order[below] and merge.token == list.merges[order[below]].token
          }
        }
      }
    }
  }

  // Leaving every line where it was gives the same list.
  claim if is_unedited(order, list.merges.size) {
    succeeds and result.survivors.merges == list.merges
  }

  outcome = cascade.run(list, order)
  lines = reordering.misplaced_lines(list.merges, order, outcome.fates)
  prove every at in 0..order.size {
    every part: Token {
      can_build(list.merges, order, at, part)
        == is_supplied(list.merges, order, outcome.fates, at, part)
    }
  } by {
    supplied_is_buildable(list.merges, order, outcome.fates, at)
  }

  prove every line in lines { is_above_part(list.merges, order, line.at, line.maker) }
  prove every at in 0..order.size {
    every maker in 0..list.merges.size {
      if is_above_part(list.merges, order, at, maker) {
        is_misplaced(list.merges, order, outcome.fates, at, list.merges[maker].token)
      }
    }
  }

  if not lines.is_empty() {
    prove is_made_below(list.merges, order, lines[0].at, lines[0].part)
    prove is_at_fault(list.merges, order, lines[0].at)
    fail Refused { lines }
  }

  prove every rank in 0..list.merges.size {
    outcome.fates[rank] == :kept or depends_on_deleted(list.merges, order, rank)
  } by {
    only_dependents_go(list.merges, order, outcome.fates, rank)
  }

  prove every rank in 0..list.merges.size {
    outcome.fates[rank] != :kept or not is_cut_off(list.merges, order, rank)
  } by {
    all_dependents_go(list.merges, order, outcome.fates, rank)
  }

  proof removals_have_causes(list.merges, order, outcome.fates)
  prove if is_unedited(order, list.merges.size) {
    order.filter(rank => outcome.fates[rank] == :kept) == order
  } by {
    prove every rank in 0..list.merges.size {
      not depends_on_deleted(list.merges, order, rank)
    } by {
      nothing_depends(list.merges, order, rank)
    }
  }

  outcome
}

proof fn only_dependents_go(merges: [Merge], order: [Size], fates: [Fate], rank: Int) {
  require is_well_built(merges), is_cascade(merges, order, fates), is_in_place(merges, order, fates)
  require 0 <= rank < merges.size
  decreases rank
  claim fates[rank] == :kept or depends_on_deleted(merges, order, rank)

  if fates[rank] != :kept and order.find_where(line => line == rank) is some(at) {
    merge = merges[rank]
    part = if is_supplied(merges, order, fates, at, merge.left) { merge.right } else { merge.left }
    maker = merges.find_where(other => other.token == part) else return

    // The part's first maker isn't below this line, or the edit would have been refused. It doesn't
    // survive above it either, so it has gone, and its rank is lower.
    prove not is_made_below(merges, order, at, part)
    only_dependents_go(merges, order, fates, maker)
  }
}

// A missing part had an earlier maker in the trained list. That isn't below this line, or the edit
// would have been refused, and it doesn't survive above it, so it has gone.
proof fn removals_have_causes(merges: [Merge], order: [Size], fates: [Fate]) {
  require is_well_built(merges), is_cascade(merges, order, fates), is_in_place(merges, order, fates)
  claim has_causes(merges, fates)
}

proof fn all_dependents_go(merges: [Merge], order: [Size], fates: [Fate], rank: Int) {
  require is_cascade(merges, order, fates)
  require 0 <= rank < merges.size
  decreases merges[rank].token.size
  claim fates[rank] != :kept or not is_cut_off(merges, order, rank)

  if fates[rank] == :kept and order.find_where(line => line == rank) is some(at) {
    prove every maker in 0..merges.size {
      if is_built_on(merges[rank], merges[maker]) {
        fates[maker] != :kept or not is_cut_off(merges, order, maker)
      }
    } by {
      all_dependents_go(merges, order, fates, maker)
    }
  }
}

proof fn supplied_is_buildable(merges: [Merge], order: [Size], fates: [Fate], at: Int) {
  require is_cascade(merges, order, fates), 0 <= at < order.size
  decreases at
  claim every part: Token {
    can_build(merges, order, at, part) == is_supplied(merges, order, fates, at, part)
  }

  prove every above in 0..at {
    (fates[order[above]] == :kept)
      == (can_build(merges, order, above, merges[order[above]].left)
        and can_build(merges, order, above, merges[order[above]].right))
  } by {
    supplied_is_buildable(merges, order, fates, above)
  }
}

proof fn nothing_depends(merges: [Merge], order: [Size], rank: Int) {
  require is_unedited(order, merges.size), 0 <= rank < merges.size
  decreases rank
  claim not depends_on_deleted(merges, order, rank)

  prove every maker in 0..rank { not depends_on_deleted(merges, order, maker) } by {
    nothing_depends(merges, order, maker)
  }
}
