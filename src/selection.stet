// Which merges the text shows, and where an edit of just those puts them in the whole list.
import ./cascade { is_order }
import ./merges { Merge, Token }

// What --only looks for. With no texts, every merge is shown.
pub data Selection { texts: List<Token> = [] }

pub spec fn is_shown(merge: Merge, only: Selection) -> Bool {
  only.texts.is_empty() or any text in only.texts { (merge.left + merge.right).contains(text) }
}

pub fn Selection.shows(self, merge: Merge) -> Bool {
  claim result == is_shown(merge, self)

  @texts.is_empty() or @texts.any(text => merge.token.contains(text))
}

pub spec fn is_hidden(merges: [Merge], only: Selection, rank: Int) -> Bool {
  0 <= rank < merges.size and not is_shown(merges[rank], only)
}

// The ranks of the merges that are shown, from lowest to highest.
pub spec fn shown_ranks(merges: [Merge], only: Selection) -> [Int] {
  range_list(0, merges.size).filter(rank => not is_hidden(merges, only, rank))
}

// Whether each rank is that of a merge that's shown, and none is repeated.
pub spec fn is_shown_order(left: [Size], merges: [Merge], only: Selection) -> Bool {
  is_order(left, merges.size) and every rank in left { not is_hidden(merges, only, rank) }
}

// The ranks that end up in the places before `end`.
spec fn placed(left: [Size], merges: [Merge], only: Selection, end: Int) -> [Size] {
  decreases max(end, 0)

  if end <= 0 { return [] }
  above = placed(left, merges, only, end - 1)
  place = Size.of(end - 1) else return above
  if is_hidden(merges, only, place) { return above + [place] }
  if not left.has(place) { return above }
  next = left.get(left.count(rank => rank < place)) else return above
  above + [next]
}

// The order of the whole list, if `left` has the ranks that are left in the text, from top to
// bottom. Those share out the places that they had, and the hidden merges keep theirs.
pub spec fn whole_order(left: [Size], merges: [Merge], only: Selection) -> [Size] {
  placed(left, merges, only, merges.size)
}

pub fn Selection.arrange(self, left: [Size], merges: [Merge]) -> List<Size> {
  proved require is_shown_order(left, merges, self)
  claim result == whole_order(left, merges, self)

  var is_left = List.filled(merges.size, false)
  for rank in left { is_left[rank] = true }

  var order = List<Size>(), next = 0
  for place, merge in merges {
    if not @shows(merge) {
      order.push(place)
    } else if is_left[place] {
      order.push(left[next])
      next += 1
    }
  }

  order
}
