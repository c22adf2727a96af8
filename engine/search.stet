// Finds the best set of a small graph's nodes in which no two clash. It takes exponential time at
// worst, and recurses up to once for each node.
//
// A pool is the nodes that are still to be decided, in ascending order. The search tries it with
// and without its most troublesome node, which soon leaves a dense graph with few nodes, and a
// sparse one in pieces that are searched separately. A floor is the weight that a pool's set has
// to reach to be of any use, given the sets that were found before.
//
// The search looks only for a heavier set, and never for one that ties, since there can be millions
// of those. ties.stet then finds the one that wins.

part bounds, ties, search_proof, ties_proof

import ./node_lists { marks }
import ./selection { Selection, is_no_worse, is_set, total_of, weight_of, wins_tie }
import ./timetable { Price, Timetable }

// Each weight is above zero. The table is symmetric, and no node clashes with itself. A node's
// rivals are those that it clashes with, in ascending order.
pub data Puzzle { weights: List<Int>, clashes: List<List<Bool>>, rivals: List<List<Int>> }

// One of a pool's heaviest sets, or none if that weighs less than the floor.
data Finding { floor: Int, best: Selection? }

// The pools that have been searched. Along a chain of nodes, the same few keep coming back.
type Memo = Map<List<Int>, Finding>

// A memo is emptied at this size, so that a long search doesn't fill the memory.
const memo_capacity = 250_000

// If a pool of up to this size splits, it's quicker to remember only its pieces.
const small_pool = 64

pub fn Puzzle.new(take weights: List<Int>, take clashes: List<List<Bool>>) -> Puzzle {
  claim result.weights == weights and result.clashes == clashes and result.lists_rivals()

  nodes = List.filled_by(weights.size, node => node)
  rivals = clashes.map(row => nodes.filter(node => row[node]))
  Puzzle { weights, clashes, rivals }
}

pub fn Puzzle.solve(self) -> Selection {
  proved require @is_valid()
  claim terminates
  claim @is_best(range_list(0, @weights.size), result)

  var memo = Memo()
  nodes = List.filled_by(@weights.size, node => node)
  heaviest = @search(nodes, 0, edit memo) else panic("the empty set weighs 0")
  @break_ties(nodes, heaviest, edit memo)
}

// Returns one of the pool's heaviest sets, or none if that weighs less than the floor.
fn Puzzle.search(self, pool: [Int], floor: Int, edit memo: Memo) -> Selection? {
  proved require @is_valid(), @is_pool(pool), @is_true(memo)
  decreases (pool.size, 3)
  claim terminates
  claim @settles(pool, floor, result) and @is_true(memo)

  if pool.size <= 1 {
    proof all_is_best(self, pool)
    return reaching(Selection.of(pool, @weights), floor)
  }

  if memo.get(pool) is some(known) {
    if known.best is some(best) { return reaching(best, floor) }
    if known.floor <= floor { return none }
  }

  if @falls_short(pool, floor) { return none }

  (smaller, larger) = @split(pool)
  finding = if smaller.is_empty() {
    // allow(deep-input): the pool keeps shrinking, and starts no larger than the caller's limit.
    @search_piece(pool, floor, edit memo)
  } else {
    Finding { floor, best: @search_apart(smaller, larger, floor, edit memo) }
  }

  proof order_is_ignored(self, smaller + larger, pool)
  if smaller.size > 0 and pool.size <= small_pool { return finding.best }
  if memo.size >= memo_capacity { memo.clear() }
  memo[pool] = finding
  reaching(try finding.best, floor)
}

fn reaching(take best: Selection, floor: Int) -> Selection? {
  if best.total >= floor { best } else { none }
}

fn Puzzle.search_apart(
  self,
  smaller: [Int],
  larger: [Int],
  floor: Int,
  edit memo: Memo,
) -> Selection? {
  proved require @is_valid(), @is_true(memo), @are_apart(smaller, larger)
  proved require smaller.size == 1 or (smaller.size > 0 and larger.size > 0)
  decreases (max(smaller.size + larger.size, 2), 0)
  claim @settles(smaller + larger, floor, result) and @is_true(memo)

  first = @search(smaller, 0, edit memo) else panic("the empty set weighs 0")
  second = @search(larger, floor - first.total, edit memo)
  proof sides_are_joined(self, smaller, larger, floor, first, second)
  first.joined(try second)
}

// Searches a pool that doesn't split.
fn Puzzle.search_piece(self, pool: [Int], floor: Int, edit memo: Memo) -> Finding {
  proved require @is_valid(), @is_pool(pool), @is_true(memo), pool.size > 1
  decreases (pool.size, 2)
  claim @settles(pool, result.floor, result.best)
    and result.floor <= max(floor, 0)
    and @is_true(memo)

  // When many sets tie, the first that comes to hand is often one of them.
  guess = @first_fit(pool, pool)
  if guess.total >= floor and @falls_short(pool, guess.total + 1) {
    return Finding { floor: 0, best: guess }
  }

  pivot = @most_clashing(pool)
  is_chain = pool.count(node => @clashes[pivot][node]) <= 2

  // A chain or a ring leads to few pools, but reaches each by many routes. So they're searched in
  // full, or each would be searched again whenever its floor fell.
  if is_chain {
    return Finding { floor: 0, best: @branch(pool, pivot, 0, edit memo) }
  }

  if @solve_timetable(pool) is some(best) { return Finding { floor: 0, best } }
  Finding { floor, best: @branch(pool, pivot, floor, edit memo) }
}

fn Puzzle.branch(self, pool: [Int], pivot: Int, floor: Int, edit memo: Memo) -> Selection? {
  proved require @is_valid(), @is_pool(pool), @is_true(memo), pool.size > 1, pool.has(pivot)
  decreases (pool.size, 1)
  claim @settles(pool, floor, result) and @is_true(memo)

  others = pool.filter(node => node != pivot)
  partners = others.filter(node => not @clashes[pivot][node])
  taken = @search_apart([pivot], partners, floor, edit memo)
  skipped = @search(others, if taken is some(own) { own.total + 1 } else { floor }, edit memo)
  prove @is_covered(pool, [pivot] + partners, others)
  skipped else taken
}

fn Puzzle.most_clashing(self, pool: [Int]) -> Int {
  claim pool.has(result)

  is_in_pool = marks(@weights.size, pool)
  pool.max_by(a => {
    (rivals, row) = (@rivals[a], @clashes[a])
    if rivals.size < pool.size { rivals.count(b => is_in_pool[b]) } else { pool.count(b => row[b]) }
  }) else panic("the pool has a node")
}

// Where to look for a node's rivals in a pool. Going through the whole pool for each node would
// make a long, sparse one take quadratic time.
fn Puzzle.nearby(self, node: Int, pool: [Int]) -> [Int] {
  proved require @is_valid()
  claim every other in pool {
    not @clash(node, other) or other >= @weights.size or result.has(other)
  }

  if @rivals[node].size < pool.size { @rivals[node] } else { pool }
}

// Divides a pool in two with no clash between them, the smaller first. One side is the nodes that a
// chain of clashes leads to from the pool's first, so the other may be empty.
fn Puzzle.split(self, pool: [Int]) -> (List<Int>, List<Int>) {
  proved require @is_valid(), @is_pool(pool), pool.size > 0
  claim @are_apart(result.0, result.1)
  claim every node: Int { pool.has(node) == (result.0.has(node) or result.1.has(node)) }
  claim result.0.size <= result.1.size and result.0.size + result.1.size <= pool.size

  var is_left = marks(@weights.size, pool[1..]), pending: List<Int> = [pool[0]], found = 1
  while pending.pop() is some(reached) {
    invariant not is_left[pool[0]] and every node, mark in is_left { not mark or pool.has(node) }
    invariant every a in pool {
      is_left[a] or pending.has(a) or every b in pool { not (is_left[b] and @clash(a, b)) }
    }

    decreases is_left.count(mark => mark) + pending.size

    if found == pool.size { return ([], pool) }
    row = @clashes[reached]
    nearby = @nearby(reached, pool)
    spec (was_left, was_pending) = (is_left, pending)
    for at, node in nearby {
      invariant every a, mark in is_left {
        if mark { was_left[a] } else { not was_left[a] or pending.has(a) }
      }

      invariant every a in was_pending { pending.has(a) }
      invariant every b in nearby[..at] { not (is_left[b] and @clash(reached, b)) }
      invariant is_left.count(mark => mark) + pending.size
        == was_left.count(mark => mark) + was_pending.size

      if is_left[node] & row[node] {
        is_left[node] = false
        pending.push(node)
        found += 1
      }
    }
  }

  (piece, rest) = (pool.filter(node => not is_left[node]), pool.filter(node => is_left[node]))
  proof pigeonhole(piece + rest, node => node, pool)
  if piece.size <= rest.size { (piece, rest) } else { (rest, piece) }
}

pub spec fn Puzzle.clash(self, a: Int, b: Int) -> Bool {
  0 <= a < @clashes.size and 0 <= b < @clashes[a].size and @clashes[a][b]
}

pub spec fn Puzzle.lists_rivals(self) -> Bool {
  @rivals.size == @clashes.size and every a, rivals in @rivals {
    every b in 0..@weights.size {
      if @clash(a, b) { rivals.has(b) }
    }
  }
}

pub spec fn Puzzle.is_valid(self) -> Bool {
  opaque

  @lists_rivals() and (every weight in @weights { weight > 0 }) and every a: Int {
    every b: Int {
      if @clash(a, b) { a != b and @clash(b, a) }
    }
  }
}

pub spec fn Puzzle.has_no_clash(self, set: [Int]) -> Bool {
  opaque

  is_set(set) and every a in set {
    every b in set { not @clash(a, b) }
  }
}

pub spec fn Puzzle.allows(self, pool: [Int], set: [Int]) -> Bool {
  opaque

  @has_no_clash(set) and every node in set { pool.has(node) }
}

pub spec fn Puzzle.is_best(self, pool: [Int], best: Selection) -> Bool {
  best.total == total_of(best.nodes, @weights) and @is_unbeaten(pool, best.nodes)
}

pub spec fn Puzzle.is_unbeaten(self, pool: [Int], set: [Int]) -> Bool {
  opaque

  @allows(pool, set) and every rival: List<Int> {
    if @allows(pool, rival) { is_no_worse(set, rival, @weights) }
  }
}
