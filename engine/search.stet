// Finds the best set of a small graph's nodes in which no two clash. It takes exponential time at
// worst, and recurses up to once for each node.
//
// A pool is the nodes that are still to be decided, in ascending order. The search tries it with
// and without its most troublesome node, which soon leaves a dense graph with few nodes, and a
// sparse one in pieces that are searched separately. A floor is the weight that a pool's set has
// to reach to be of any use, given the sets that were found before.
//
// The search looks only for a heavier set, and never for one that ties, since there can be millions
// of those. ties.stet then finds the one that wins.

part puzzle, pools, bounds, ties, search_proof, ties_proof

import ./node_lists { marks }
import ./selection { Selection, is_no_worse, is_set, total_of, weight_of, wins_tie }
import ./timetable { Price, Timetable }

// One of a pool's heaviest sets, or none if that weighs less than the floor.
data Finding { floor: Int, best: Selection? }

// The pools that have been searched. Along a chain of nodes, the same few keep coming back.
type Memo = Map<List<Int>, Finding>

// A memo is emptied at this size, so that a long search doesn't fill the memory.
const memo_capacity = 250_000

// If a pool of up to this size splits, it's quicker to remember only its pieces.
const small_pool = 64

pub fn Puzzle.solve(self) -> Selection {
  proved require @is_valid()
  claim terminates
  claim @is_best(range_list(0, @weights.size), result)

  var memo = Memo()
  nodes = List.filled_by(@weights.size, node => node)
  heaviest = @search(nodes, 0, edit memo) else panic("the empty set weighs 0")
  @break_ties(nodes, heaviest, edit memo)
}

// Returns one of the pool's heaviest sets, or none if that weighs less than the floor.
fn Puzzle.search(self, pool: [Int], floor: Int, edit memo: Memo) -> Selection? {
  proved require @is_valid(), @is_pool(pool), @is_true(memo)
  decreases (pool.size, 3)
  claim terminates
  claim @settles(pool, floor, result) and @is_true(memo)

  if pool.size <= 1 {
    proof all_is_best(self, pool)
    return reaching(Selection.of(pool, @weights), floor)
  }

  if memo.get(pool) is some(known) {
    if known.best is some(best) { return reaching(best, floor) }
    if known.floor <= floor { return none }
  }

  if @falls_short(pool, floor) { return none }

  (smaller, larger) = @split(pool)
  finding = if smaller.is_empty() {
    // allow(deep-input): the pool keeps shrinking, and starts no larger than the caller's limit.
    @search_piece(pool, floor, edit memo)
  } else {
    Finding { floor, best: @search_apart(smaller, larger, floor, edit memo) }
  }

  proof order_is_ignored(self, smaller + larger, pool)
  if smaller.size > 0 and pool.size <= small_pool { return finding.best }
  if memo.size >= memo_capacity { memo.clear() }
  memo[pool] = finding
  reaching(try finding.best, floor)
}

fn reaching(take best: Selection, floor: Int) -> Selection? {
  if best.total >= floor { best } else { none }
}

fn Puzzle.search_apart(
  self,
  smaller: [Int],
  larger: [Int],
  floor: Int,
  edit memo: Memo,
) -> Selection? {
  proved require @is_valid(), @is_true(memo), @are_apart(smaller, larger)
  proved require smaller.size == 1 or (smaller.size > 0 and larger.size > 0)
  decreases (max(smaller.size + larger.size, 2), 0)
  claim @settles(smaller + larger, floor, result) and @is_true(memo)

  first = @search(smaller, 0, edit memo) else panic("the empty set weighs 0")
  second = @search(larger, floor - first.total, edit memo)
  proof sides_are_joined(self, smaller, larger, floor, first, second)
  first.joined(try second)
}

// Searches a pool that doesn't split.
fn Puzzle.search_piece(self, pool: [Int], floor: Int, edit memo: Memo) -> Finding {
  proved require @is_valid(), @is_pool(pool), @is_true(memo), pool.size > 1
  decreases (pool.size, 2)
  claim @settles(pool, result.floor, result.best)
    and result.floor <= max(floor, 0)
    and @is_true(memo)

  // When many sets tie, the first that comes to hand is often one of them.
  guess = @first_fit(pool, pool)
  if guess.total >= floor and @falls_short(pool, guess.total + 1) {
    return Finding { floor: 0, best: guess }
  }

  pivot = @most_clashing(pool)
  is_chain = pool.count(node => @clashes[pivot][node]) <= 2

  // A chain or a ring leads to few pools, but reaches each by many routes. So they're searched in
  // full, or each would be searched again whenever its floor fell.
  if is_chain {
    return Finding { floor: 0, best: @branch(pool, pivot, 0, edit memo) }
  }

  if @solve_timetable(pool) is some(best) { return Finding { floor: 0, best } }
  Finding { floor, best: @branch(pool, pivot, floor, edit memo) }
}

fn Puzzle.branch(self, pool: [Int], pivot: Int, floor: Int, edit memo: Memo) -> Selection? {
  proved require @is_valid(), @is_pool(pool), @is_true(memo), pool.size > 1, pool.has(pivot)
  decreases (pool.size, 1)
  claim @settles(pool, floor, result) and @is_true(memo)

  others = pool.filter(node => node != pivot)
  partners = others.filter(node => not @clashes[pivot][node])
  taken = @search_apart([pivot], partners, floor, edit memo)
  skipped = @search(others, if taken is some(own) { own.total + 1 } else { floor }, edit memo)
  prove @is_covered(pool, [pivot] + partners, others)
  skipped else taken
}
