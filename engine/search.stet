// Finds the best set of a small graph's nodes in which no two clash. It takes exponential time at
// worst, and recurses up to once for each node.
//
// A pool is the nodes that are still to be decided, in ascending order. The search tries it with
// and without its most troublesome node, which soon leaves a dense graph with few nodes, and a
// sparse one in pieces that are searched separately.

import ./selection { Selection }

// Each weight is above zero. The table is symmetric, and no node clashes with itself.
pub data Puzzle { weights: List<Int>, clashes: List<List<Bool>> }

// The pools that have been searched. Along a chain of nodes, the same few keep coming back.
type Memo = Map<List<Int>, Selection>

// A memo is emptied at this size, so that a long search doesn't fill the memory.
const memo_capacity = 250_000

pub fn Puzzle.solve(self) -> Selection {
  var memo = Memo()
  @search(List.filled_by(@weights.size, node => node), edit memo)
}

fn Puzzle.search(self, pool: [Int], edit memo: Memo) -> Selection {
  if pool.size <= 1 { return Selection.of(pool, @weights) }
  if memo.get(pool) is some(known) { return known }

  (piece, rest) = @split(pool)
  best = if rest.is_empty() {
    @branch(pool, edit memo)
  } else {
    first = @search(piece, edit memo)
    first.joined(@search(rest, edit memo))
  }

  if memo.size >= memo_capacity { memo.clear() }
  memo[pool] = best
  best
}

fn Puzzle.branch(self, pool: [Int], edit memo: Memo) -> Selection {
  pivot = @most_clashing(pool)
  others = pool.filter(node => node != pivot)
  partners = others.filter(node => not @clashes[pivot][node])
  taken = @search(partners, edit memo).joined(Selection.of([pivot], @weights))
  skipped = @search(others, edit memo)
  if taken.beats(skipped) { taken } else { skipped }
}

fn Puzzle.most_clashing(self, pool: [Int]) -> Int {
  pool.max_by(a => pool.count(b => @clashes[a][b])) else panic("the pool has a node")
}

// The nodes that a chain of clashes leads to from the pool's first, and the rest.
fn Puzzle.split(self, pool: [Int]) -> (List<Int>, List<Int>) {
  var rest = copy pool[1..], pending: List<Int> = [pool[0]]
  while pending.pop() is some(reached) {
    pending.append(rest.filter(node => @clashes[reached][node]))
    rest.retain(node => not @clashes[reached][node])
  }

  (pool.filter(node => not rest.has(node)), rest)
}
