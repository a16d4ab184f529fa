// Finds the lines that the user moved above one of their own parts.
import ./cascade { Fate, is_cascade, lacks }
import ./merges { Merge, Token }

// The line at position `at` needs `part`, which the merge of rank `maker` now makes below it.
pub data Misplaced { at: Size, part: Token, maker: Size }

// Whether a merge that made the part, and came before this line's, is now below it. A merge that
// always came later doesn't count, or a plain deletion could be refused as a reordering.
pub spec fn is_made_below(merges: [Merge], order: [Size], at: Int, part: [u8]) -> Bool {
  any below, rank in order {
    below > at and rank < order[at] and merges[rank].token == part
  }
}

pub spec fn is_misplaced(
  merges: [Merge],
  order: [Size],
  fates: [Fate],
  at: Int,
  part: [u8],
) -> Bool {
  lacks(merges, order, fates, at, part) and is_made_below(merges, order, at, part)
}

// Whether the entry's maker makes its part, came before its line, and is now below it.
pub spec fn names_maker(merges: [Merge], order: [Size], line: Misplaced) -> Bool {
  line.at < order.size
    and line.maker < order[line.at] < merges.size
    and merges[line.maker].token == line.part
    and any below in line.at + 1..order.size { order[below] == line.maker }
}

// Returns one entry for each misplaced line, from the bottom up.
pub fn misplaced_lines(merges: [Merge], order: [Size], fates: [Fate]) -> List<Misplaced> {
  proved require is_cascade(merges, order, fates)
  claim every line in result {
    line.at < order.size and is_misplaced(merges, order, fates, line.at, line.part)
  }

  claim every line in result { names_maker(merges, order, line) }
  claim every at in 0..order.size {
    every part: Token {
      if is_misplaced(merges, order, fates, at, part) {
        any line in result { line.at == at }
      }
    }
  }

  var found = List<Misplaced>()
  var makers_below = Map<Token, Size>()  // The lowest rank that makes each token.
  for at, rank in reverse order {
    invariant every part, maker in makers_below {
      any below, other in order {
        below >= at and other == maker and merges[other].token == part
      }
    }

    invariant every below, other in order {
      if below >= at {
        makers_below.get(merges[other].token) is some(maker) and maker <= other
      }
    }

    invariant every done in at..order.size {
      every part: Token {
        if is_misplaced(merges, order, fates, done, part) {
          any line in found { line.at == done }
        }
      }
    }

    if fates[rank] is :removed(missing) {
      for part in missing {
        if makers_below.get(part) is some(maker) and maker < rank {
          found.push(Misplaced { at, part, maker })
          break
        }
      }
    }

    token = merges[rank].token
    makers_below[token] = min(makers_below.get(token) else rank, rank)
  }

  found
}
