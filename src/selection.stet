// Which merges the text shows, and where an edit of just those puts them in the whole list.
part proofs/selection

import ./cascade { is_order }
import ./merges { Merge, Token }

// What --only looks for: a term for each time that it's given. With none, every merge is shown.
pub data Selection { terms: List<Token> = [] }

pub spec fn is_shown(merge: Merge, only: Selection) -> Bool {
  only.terms.is_empty() or any term in only.terms { (merge.left + merge.right).contains(term) }
}

pub fn Selection.shows(self, merge: Merge) -> Bool {
  claim result == is_shown(merge, self)

  @terms.is_empty() or @terms.any(term => merge.token.contains(term))
}

pub spec fn is_hidden(merges: [Merge], only: Selection, rank: Int) -> Bool {
  0 <= rank < merges.size and not is_shown(merges[rank], only)
}

// The ranks of the merges that are shown, from lowest to highest.
pub spec fn shown_ranks(merges: [Merge], only: Selection) -> [Int] {
  range_list(0, merges.size).filter(rank => not is_hidden(merges, only, rank))
}

// Whether each rank is that of a merge that's shown, and none is repeated.
pub spec fn is_shown_order(left: [Size], merges: [Merge], only: Selection) -> Bool {
  is_order(left, merges.size) and every rank in left { not is_hidden(merges, only, rank) }
}

// The ranks that end up in the places before `end`.
spec fn placed(left: [Size], merges: [Merge], only: Selection, end: Int) -> [Size] {
  decreases max(end, 0)

  if end <= 0 { return [] }
  above = placed(left, merges, only, end - 1)
  place = Size.of(end - 1) else return above
  if is_hidden(merges, only, place) { return above + [place] }
  if not left.has(place) { return above }
  next = left.get(count_below(left, place)) else return above
  above + [next]
}

// The order of the whole list, if `left` has the ranks that are left in the text, from top to
// bottom. Those share out the places that they had, and the hidden merges keep theirs.
pub spec fn whole_order(left: [Size], merges: [Merge], only: Selection) -> [Size] {
  placed(left, merges, only, merges.size)
}

pub spec fn is_rising(ranks: [Int]) -> Bool {
  every at, rank in ranks {
    every above in 0..at { ranks[above] < rank }
  }
}

pub spec fn keeps_hidden_order(order: [Size], merges: [Merge], only: Selection) -> Bool {
  every at, rank in order {
    every above in 0..at {
      if is_hidden(merges, only, rank) and is_hidden(merges, only, order[above]) {
        order[above] < rank
      }
    }
  }
}

// The ranks below `end` whose lines weren't deleted, from lowest to highest.
pub spec fn undeleted_ranks(left: [Size], merges: [Merge], only: Selection, end: Int) -> [Int] {
  range_list(0, end)
    .filter(rank => is_hidden(merges, only, rank) or any line in left { line == rank })
}

// What `whole_order` means for the user.
pub proof fn places_are_shared_out(left: [Size], merges: [Merge], only: Selection) {
  require is_shown_order(left, merges, only), Size.of(merges.size) is not none

  spec order = whole_order(left, merges, only)
  spec places = undeleted_ranks(left, merges, only, merges.size)

  // Each merge that wasn't deleted is there once, and no other is.
  claim is_order(order, merges.size)
  claim every rank: Size {
    order.has(rank) == (is_hidden(merges, only, rank) or left.has(rank))
  }

  // The hidden merges stay where they are, and the lines that are left are in the user's order.
  claim order.size == places.size and every at, place in places {
    if is_hidden(merges, only, place) { order[at] == place }
  }

  claim keeps_hidden_order(order, merges, only)
  claim order.filter(rank => not is_hidden(merges, only, rank)) == left

  // Deleting lines moves nothing, and without --only the text's order is the list's.
  claim if is_rising(left) { order == places }
  claim if only.terms.is_empty() { order == left }

  placed_has_each_rank(left, merges, only, merges.size)
  placed_fills_places(left, merges, only, merges.size)
}

// So deleting or moving a line can't take a part from a merge that's hidden.
pub proof fn built_on_shown_is_shown(merge: Merge, maker: Merge, only: Selection) {
  claim if (maker.token == merge.left or maker.token == merge.right) and is_shown(maker, only) {
    is_shown(merge, only)
  }
}

pub fn Selection.arrange(self, left: [Size], merges: [Merge]) -> List<Size> {
  proved require is_shown_order(left, merges, self)
  claim result == whole_order(left, merges, self)
  claim is_order(result, merges.size)
  claim never panics

  var is_left = List.filled(merges.size, false)
  for at, rank in left {
    invariant every place, is_found in is_left { is_found == left[..at].has(place) }

    is_left[rank] = true
  }

  var order = List<Size>(), next = 0
  for place, merge in merges {
    invariant order == placed(left, merges, self, place) and next == count_below(left, place)

    if not @shows(merge) {
      order.push(place)
    } else if is_left[place] {
      order.push(left[next])
      next += 1
    }
  }

  proof places_are_shared_out(left, merges, self)
  order
}
