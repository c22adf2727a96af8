// Finds the best set of a small graph's nodes in which no two clash. It takes exponential time at
// worst, and recurses up to once for each node.
//
// A pool is the nodes that are still to be decided, in ascending order. The search tries it with
// and without its most troublesome node, which soon leaves a dense graph with few nodes, and a
// sparse one in pieces that are searched separately. A floor is the weight that a pool's set has
// to reach to be of any use, given the sets that were found before.

import ./selection { Selection }

// Each weight is above zero. The table is symmetric, and no node clashes with itself.
pub data Puzzle { weights: List<Int>, clashes: List<List<Bool>> }

// A pool's best set, or none if that weighs less than the floor.
data Finding { floor: Int, best: Selection? }

// The pools that have been searched. Along a chain of nodes, the same few keep coming back.
type Memo = Map<List<Int>, Finding>

// A memo is emptied at this size, so that a long search doesn't fill the memory.
const memo_capacity = 250_000

pub fn Puzzle.solve(self) -> Selection {
  var memo = Memo()
  nodes = List.filled_by(@weights.size, node => node)
  @search(nodes, 0, edit memo) else panic("the empty set weighs 0")
}

// Returns the pool's best set, or none if that weighs less than the floor.
fn Puzzle.search(self, pool: [Int], floor: Int, edit memo: Memo) -> Selection? {
  if pool.size <= 1 { return reaching(Selection.of(pool, @weights), floor) }
  if memo.get(pool) is some(known) {
    if known.best is some(best) { return reaching(best, floor) }
    if known.floor <= floor { return none }
  }

  // A pool that can only match the floor is still searched, since it may win the tie.
  if floor > 0 and @ceiling(pool) < floor { return none }

  (smaller, larger) = @split(pool)
  best = if smaller.is_empty() {
    @branch(pool, floor, edit memo)
  } else {
    @search_apart(smaller, larger, floor, edit memo)
  }

  if memo.size >= memo_capacity { memo.clear() }
  memo[pool] = Finding { floor, best }
  best
}

fn reaching(take best: Selection, floor: Int) -> Selection? {
  if best.total >= floor { best } else { none }
}

fn Puzzle.search_apart(
  self,
  smaller: [Int],
  larger: [Int],
  floor: Int,
  edit memo: Memo,
) -> Selection? {
  first = @search(smaller, 0, edit memo) else panic("the empty set weighs 0")
  second = try @search(larger, floor - first.total, edit memo)
  first.joined(second)
}

fn Puzzle.branch(self, pool: [Int], floor: Int, edit memo: Memo) -> Selection? {
  pivot = @most_clashing(pool)
  others = pool.filter(node => node != pivot)
  partners = others.filter(node => not @clashes[pivot][node])
  taken =
    @search_apart([pivot], partners, floor, edit memo) else return @search(others, floor, edit memo)
  skipped = @search(others, taken.total, edit memo) else return taken
  if taken.beats(skipped) { taken } else { skipped }
}

fn Puzzle.most_clashing(self, pool: [Int]) -> Int {
  pool.max_by(a => pool.count(b => @clashes[a][b])) else panic("the pool has a node")
}

// Divides a pool in two with no clash between them, the smaller first. One side is the nodes that a
// chain of clashes leads to from the pool's first, so the other may be empty.
fn Puzzle.split(self, pool: [Int]) -> (List<Int>, List<Int>) {
  var rest = copy pool[1..], pending: List<Int> = [pool[0]]
  while pending.pop() is some(reached) {
    pending.append(rest.filter(node => @clashes[reached][node]))
    rest.retain(node => not @clashes[reached][node])
  }

  piece = pool.filter(node => not rest.has(node))
  if piece.size <= rest.size { (piece, rest) } else { (rest, piece) }
}

// A weight that no set from the pool can pass. It pays off the nodes' weights in groups that all
// clash with each other, and counts each payment once, since a set has at most one of a group.
fn Puzzle.ceiling(self, pool: [Int]) -> Int {
  var unpaid = copy @weights, paid = 0
  for at, first in pool {
    payment = unpaid[first]
    if payment == 0 { continue }
    @pay_group(pool[at..], payment, edit unpaid)
    paid += payment
  }

  paid
}

fn Puzzle.pay_group(self, pool: [Int], payment: Int, edit unpaid: [Int]) {
  var group = List<Int>()
  for node in pool {
    if unpaid[node] > 0 and group.all(member => @clashes[member][node]) {
      group.push(node)
      unpaid[node] = max(unpaid[node] - payment, 0)
    }
  }
}
