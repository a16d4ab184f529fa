// Why --only makes no difference to an edit that only deletes.
part of verdict

// `some_text` is the text of a run with --only, and `all_text` that of a run without.
pub proof fn same_deletions_leave_same_list(
  some_text: Str,
  all_text: Str,
  list: MergeList,
  only: Selection,
) {
  spec some_left = ranks_in(saved_lines(some_text))
  spec all_left = ranks_in(saved_lines(all_text))

  require is_rising(some_left), is_rising(all_left)
  require every rank: Size {
    all_left.has(rank) == (some_left.has(rank) or is_hidden(list.merges, only, rank))
  }

  claim if judge(some_text, list, only) is :accepted(with_only)
      and judge(all_text, list, Selection {}) is :accepted(without) {
    with_only.survivors.merges == without.survivors.merges
  }

  :accepted(with_only) = judge(some_text, list, only) else return
  :accepted(without) = judge(all_text, list, Selection {}) else return
  selection.places_are_shared_out(some_left, list.merges, only)
  selection.places_are_shared_out(all_left, list.merges, Selection {})
  filter_same(
    range_list(0, list.merges.size),
    rank => is_hidden(list.merges, only, rank) or any line in some_left { line == rank },
    rank => is_hidden(list.merges, Selection {}, rank) or any line in all_left { line == rank },
  )
  cascades_agree(list.merges, all_left, with_only.fates, without.fates, all_left.size)
  filter_same(
    all_left,
    rank => with_only.fates[rank] == :kept,
    rank => without.fates[rank] == :kept,
  )
}

proof fn cascades_agree(merges: [Merge], order: [Size], fates: [Fate], others: [Fate], end: Int) {
  require is_cascade(merges, order, fates),
    is_cascade(merges, order, others),
    0 <= end <= order.size
  decreases end
  claim every at in 0..end { (fates[order[at]] == :kept) == (others[order[at]] == :kept) }

  if end > 0 { cascades_agree(merges, order, fates, others, end - 1) }
}
