// Decides which merges survive an edit. An edit is an `order`: the ranks of the merges that the
// user left in the text, from top to bottom.
import ./merges { Merge, MergeList, Token, is_available, is_made_before, is_well_built }

pub type Fate =
  | kept
  | deleted                        // The user took its line out.
  | removed(missing: List<Token>)  // These parts of it are no longer made above it.

pub data Outcome {
  fates: List<Fate>,  // One for each rank in the old list.
  survivors: MergeList,
  old_ranks: List<Size>,  // The rank that each survivor had in the old list.
}

// Each line names a merge, and no two lines name the same one.
pub spec fn is_order(order: [Size], size: Int) -> Bool {
  (every rank in order { rank < size }) and every at, rank in order {
    every above in 0..at { order[above] != rank }
  }
}

// Whether the part is a single byte, or a surviving merge makes it above position `at`.
pub spec fn is_supplied(
  merges: [Merge],
  order: [Size],
  fates: [Fate],
  at: Int,
  part: [u8],
) -> Bool {
  part.size == 1 or any above, rank in order {
    above < at and fates.get(rank) == :kept and merges.get(rank) is some(m) and m.token == part
  }
}

// Whether the line at position `at` has this part, and nothing above supplies it.
pub spec fn lacks(merges: [Merge], order: [Size], fates: [Fate], at: Int, part: [u8]) -> Bool {
  (part == merges[order[at]].left or part == merges[order[at]].right)
    and not is_supplied(merges, order, fates, at, part)
}

pub spec fn is_missing(fate: Fate, part: Token) -> Bool {
  fate is :removed(missing) and missing.has(part)
}

// The cascade's rule for the line at position `at`: it survives exactly when both of its parts are
// supplied, and otherwise its fate names those that aren't.
pub spec fn is_decided(merges: [Merge], order: [Size], fates: [Fate], at: Int) -> Bool {
  merge = merges[order[at]]
  fate = fates[order[at]]
  is_whole = is_supplied(merges, order, fates, at, merge.left)
    and is_supplied(merges, order, fates, at, merge.right)
  (fate == :kept) == is_whole and every part: Token {
    is_missing(fate, part) == lacks(merges, order, fates, at, part)
  }
}

pub spec fn is_cascade(merges: [Merge], order: [Size], fates: [Fate]) -> Bool {
  fates.size == merges.size
    and is_order(order, merges.size)
    and (every rank, fate in fates { (fate == :deleted) == not order.has(rank) })
    and every at in 0..order.size { is_decided(merges, order, fates, at) }
}

pub fn run(list: MergeList, order: [Size]) -> Outcome {
  proved require is_order(order, list.merges.size)
  claim is_cascade(list.merges, order, result.fates)

  // The survivors are unchanged, and in the user's order.
  claim result.survivors.merges
    == order.filter(rank => result.fates[rank] == :kept).map(rank => list.merges[rank])
  claim result.old_ranks == order.filter(rank => result.fates[rank] == :kept)

  var fates = List.filled(list.merges.size, Fate.deleted)
  var survivors = List<Merge>(), made = Set<Token>()
  for at, rank in order {
    invariant fates.size == list.merges.size
    invariant every other, fate in fates { (fate == :deleted) == not order[..at].has(other) }
    invariant every part: Token {
      is_available(made, part) == is_supplied(list.merges, order, fates, at, part)
    }

    invariant every part: Token {
      is_available(made, part) == is_made_before(survivors, survivors.size, part)
    }

    invariant every done in 0..at { is_decided(list.merges, order, fates, done) }
    invariant is_well_built(survivors)
    invariant survivors
      == order[..at].filter(other => fates[other] == :kept).map(other => list.merges[other])

    spec before = fates
    merge = list.merges[rank]
    missing = missing_parts(merge, made)
    if missing.is_empty() {
      fates[rank] = :kept
      survivors.push(merge)
      made.add(merge.token)
    } else {
      fates[rank] = :removed(missing)
    }

    proof filter_same(order[..at], other => fates[other] == :kept, other => before[other] == :kept)
    prove order[..at + 1] == order[..at] + [rank]
  }

  old_ranks = order.filter(rank => fates[rank] == :kept)
  Outcome { fates, survivors: MergeList.proved(survivors), old_ranks }
}

fn missing_parts(merge: Merge, made: Set<Token>) -> List<Token> {
  var missing = List<Token>()
  if not is_available(made, merge.left) { missing.push(merge.left) }
  if not is_available(made, merge.right) and merge.right != merge.left { missing.push(merge.right) }
  missing
}
