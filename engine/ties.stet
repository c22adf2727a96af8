// Turns any heaviest set into the one that wins the tie. It decides on the smallest node first, and
// searches at most once for each node, however many sets tie.

part of search

fn Puzzle.break_ties(self, pool: [Int], heaviest: Selection, edit memo: Memo) -> Selection {
  proved require @is_valid(),
    @is_pool(pool),
    memo.is_right_about(self),
    @is_heaviest(pool, heaviest)
  decreases (pool.size, 1)
  claim terminates
  claim @is_best(pool, result) and memo.is_right_about(self)

  if pool.size <= 1 {
    proof all_is_best(self, pool)
    return Selection.of(pool, @weights)
  }

  (smaller, larger) = @split(pool)
  proof order_is_ignored(self, smaller + larger, pool)

  // allow(deep-input): the pool keeps shrinking, and starts no larger than the caller's limit.
  if smaller.size > 0 {
    return @break_ties_apart(smaller, larger, heaviest, edit memo)
  }

  first = pool.min() else panic("the pool has a node")
  (partners, others) = @divide_at(pool, first)
  with_first: Selection? = if heaviest.nodes.has(first) {
    copy heaviest
  } else {
    @search_apart([first], partners, heaviest.total, edit memo)
  }

  as_heavy = with_first else return @break_ties(others, heaviest, edit memo)
  winner = @break_ties_apart([first], partners, as_heavy, edit memo)
  proof smallest_is_taken(self, pool, first, partners, others, as_heavy, winner.nodes)
  winner
}

fn Puzzle.break_ties_apart(
  self,
  these: [Int],
  those: [Int],
  heaviest: Selection,
  edit memo: Memo,
) -> Selection {
  proved require @is_valid(), memo.is_right_about(self), @are_apart(these, those)
  proved require @is_heaviest(these + those, heaviest)
  proved require these.size == 1 or (these.size > 0 and those.size > 0)
  decreases (max(these.size + those.size, 2), 0)
  claim @is_best(these + those, result) and memo.is_right_about(self)

  is_near = marks(@weights.size, these)
  near = Selection.of(heaviest.nodes.filter(node => is_near[node]), @weights)
  far = Selection.of(heaviest.nodes.filter(node => not is_near[node]), @weights)
  proof sides_are_heaviest(self, these, those, heaviest, near.nodes, far.nodes)
  first = @break_ties(these, near, edit memo)
  second = @break_ties(those, far, edit memo)
  proof winners_are_joined(self, these, those, first.nodes, second.nodes)
  first.joined(second)
}
