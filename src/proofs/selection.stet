// Why sharing out the places loses no merge, repeats none, and moves none that's hidden.
part of selection

spec fn count_below(left: [Size], place: Int) -> Int { left.count(rank => rank < place) }

proof fn count_steps(left: [Size], size: Int, place: Int) {
  require is_order(left, size)
  decreases left.size
  claim count_below(left, place + 1)
    == count_below(left, place) + Int(any rank in left { rank == place })

  if left.size > 0 { count_steps(left[..left.size - 1], size, place) }
}

proof fn sorted_ranks_count_up(left: [Size], at: Int) {
  require is_rising(left), 0 <= at < left.size
  claim count_below(left, left[at]) == at
}

proof fn placed_has_each_rank(left: [Size], merges: [Merge], only: Selection, end: Size) {
  require is_shown_order(left, merges, only), end <= merges.size
  decreases end

  spec order = placed(left, merges, only, end)
  spec done = left[..count_below(left, end)]
  claim order.filter(rank => not is_hidden(merges, only, rank)) == done
  claim every rank: Size {
    order.has(rank) == if is_hidden(merges, only, rank) { rank < end } else { done.has(rank) }
  }

  claim is_order(order, merges.size)
  claim keeps_hidden_order(order, merges, only)

  if end == 0 { return }
  placed_has_each_rank(left, merges, only, end - 1)
  count_steps(left, merges.size, end - 1)
}

proof fn placed_fills_places(left: [Size], merges: [Merge], only: Selection, end: Size) {
  require is_shown_order(left, merges, only), end <= merges.size
  decreases end

  spec order = placed(left, merges, only, end)
  spec places = undeleted_ranks(left, merges, only, end)
  claim order.size == places.size
  claim every at, place in places {
    if is_hidden(merges, only, place) or is_rising(left) { order[at] == place }
  }

  if end == 0 { return }
  placed_fills_places(left, merges, only, end - 1)
  if is_rising(left) and left.find_where(rank => rank == end - 1) is some(at) {
    sorted_ranks_count_up(left, at)
  }
}

pub proof fn shown_ranks_rise(merges: [Merge], only: Selection, end: Int) {
  decreases max(end, 0)
  claim is_rising(range_list(0, end).filter(rank => not is_hidden(merges, only, rank)))

  if end > 0 { shown_ranks_rise(merges, only, end - 1) }
}

// Leaving every shown line where it was leaves every merge where it was.
pub proof fn unedited_is_whole_list(left: [Size], merges: [Merge], only: Selection) {
  require is_shown_order(left, merges, only), Size.of(merges.size) is not none
  claim if left == shown_ranks(merges, only) {
    whole_order(left, merges, only) == range_list(0, merges.size)
  }

  if left != shown_ranks(merges, only) { return }
  shown_ranks_rise(merges, only, merges.size)
  places_are_shared_out(left, merges, only)
}
