// Finds the best set of a small graph's nodes in which no two clash. It takes exponential time at
// worst, and recurses up to once for each node.
//
// A pool is the nodes that are still to be decided, in ascending order. A floor is the weight that
// a pool's set has to reach to be of any use, given the sets that were found before. The first of
// these that applies settles a pool:
// 1. It has been searched before (memo.stet).
// 2. A bound shows that it falls short of the floor (bounds.stet).
// 3. It splits into sides with no clash between them, which are searched apart (pools.stet).
// 4. Its first fit, which takes each node in turn if it can, is as heavy as the bound allows.
// 5. It's a chain or a ring, which is branched on with no floor, so that the memo can answer later.
// 6. It's a timetable, which is solved without branching (timetable.stet).
// 7. Otherwise the search branches: it tries the pool with and without its most clashing node. That
//    soon leaves a dense pool with few nodes, and a sparse one in pieces.
//
// The search looks only for a heavier set, and never for one that ties, since there can be millions
// of those. ties.stet then finds the one that wins.

part puzzle, pools, memo, bounds, ties, search_proof, ties_proof

import ./node_lists { marks }
import ./selection { Selection, is_no_worse, is_set, total_of, weight_of, wins_tie }
import ./timetable { Price, Timetable }

// Even the empty set reaches this floor, so a search that's given it always finds a heaviest set.
const no_floor = 0

pub fn Puzzle.solve(self) -> Selection {
  proved require @is_valid()
  claim terminates
  claim @is_best(range_list(0, @weights.size), result)

  var memo = Memo {}
  nodes = List.filled_by(@weights.size, node => node)
  heaviest = @search(nodes, no_floor, edit memo) else panic("the empty set weighs 0")
  @break_ties(nodes, heaviest, edit memo)
}

// Returns one of the pool's heaviest sets, or none if that weighs less than the floor.
fn Puzzle.search(self, pool: [Int], floor: Int, edit memo: Memo) -> Selection? {
  proved require @is_valid(), @is_pool(pool), memo.is_right_about(self)
  decreases (pool.size, 3)
  claim terminates
  claim @settles(pool, floor, result) and memo.is_right_about(self)

  if pool.size <= 1 {
    proof all_is_best(self, pool)
    return Finding.heaviest(Selection.of(pool, @weights)).reaching(floor)
  }

  if memo.recall(pool, floor) is some(known) { return (copy known).reaching(floor) }
  if @falls_short(pool, floor) { return none }

  (smaller, larger) = @split(pool)
  was_split = not smaller.is_empty()
  finding = if was_split {
    // allow(deep-input): the pool keeps shrinking, and starts no larger than the caller's limit.
    Finding.of(@search_apart(smaller, larger, floor, edit memo), floor)
  } else {
    @search_piece(pool, floor, edit memo)
  }

  proof order_is_ignored(self, smaller + larger, pool)
  memo.remember(pool, finding, was_split)
  finding.reaching(floor)
}

// Searches two pools that have no clash between them, and joins their sets.
fn Puzzle.search_apart(
  self,
  smaller: [Int],
  larger: [Int],
  floor: Int,
  edit memo: Memo,
) -> Selection? {
  proved require @is_valid(), memo.is_right_about(self), @are_apart(smaller, larger)
  proved require smaller.size == 1 or (smaller.size > 0 and larger.size > 0)
  decreases (max(smaller.size + larger.size, 2), 0)
  claim @settles(smaller + larger, floor, result) and memo.is_right_about(self)

  first = @search(smaller, no_floor, edit memo) else panic("the empty set weighs 0")
  second = @search(larger, floor - first.total, edit memo)
  proof sides_are_joined(self, smaller, larger, floor, first, second)
  first.joined(try second)
}

// Searches a pool that doesn't split. It may find a heaviest set even if that's under the floor.
fn Puzzle.search_piece(self, pool: [Int], floor: Int, edit memo: Memo) -> Finding {
  proved require @is_valid(), @is_pool(pool), memo.is_right_about(self), pool.size > 1
  decreases (pool.size, 2)
  claim result.is_right_about(pool, self)
    and (if result is :short_of(tried) { tried <= floor })
    and memo.is_right_about(self)

  // When many sets tie, the first that comes to hand is often one of them.
  guess = @first_fit(pool, pool)
  if guess.total >= floor and @falls_short(pool, guess.total + 1) { return :heaviest(guess) }

  // A chain or a ring leads to few pools, but reaches each by many routes. So they're searched in
  // full, or each would be searched again whenever its floor fell.
  (pivot, clash_count) = @most_clashing(pool)
  is_chain_or_ring = clash_count <= 2
  if is_chain_or_ring {
    return :heaviest(@branch(pool, pivot, no_floor, edit memo) else panic("the empty set weighs 0"))
  }

  if @solve_timetable(pool) is some(best) { return :heaviest(best) }
  Finding.of(@branch(pool, pivot, floor, edit memo), floor)
}

// Tries the pool with the pivot, and then looks for a heavier set without it.
fn Puzzle.branch(self, pool: [Int], pivot: Int, floor: Int, edit memo: Memo) -> Selection? {
  proved require @is_valid(),
    @is_pool(pool),
    memo.is_right_about(self),
    pool.size > 1,
    pool.has(pivot)
  decreases (pool.size, 1)
  claim @settles(pool, floor, result) and memo.is_right_about(self)

  (partners, others) = @divide_at(pool, pivot)
  taken = @search_apart([pivot], partners, floor, edit memo)
  skipped = @search(others, if taken is some(own) { own.total + 1 } else { floor }, edit memo)
  skipped else taken
}
