// Finds the clashes within a pool, and divides it into smaller pools.

part of search

// Where to look for a node's clashes in a pool. Going through the whole pool for each node would
// make a long, sparse one take quadratic time.
fn Puzzle.nearby(self, node: Int, pool: [Int]) -> [Int] {
  proved require @is_valid()
  claim every other in pool {
    not @clash(node, other) or other >= @weights.size or result.has(other)
  }

  if @clash_lists[node].size < pool.size { @clash_lists[node] } else { pool }
}

// The first node that clashes with the most others in the pool, and how many those are.
fn Puzzle.most_clashing(self, pool: [Int]) -> (Int, Int) {
  claim pool.has(result.0)

  is_in_pool = marks(@weights.size, pool)
  var found = pool[0], most = 0
  for node in pool {
    (listed, row) = (@clash_lists[node], @clash_table[node])
    count = if listed.size < pool.size {
      listed.count(other => is_in_pool[other])
    } else {
      pool.count(other => row[other])
    }

    if count > most { (found, most) = (node, count) }
  }

  (found, most)
}

// Returns the pivot's partners, which are left if it's taken, and all the others, which are left if
// it's skipped.
fn Puzzle.divide_at(self, pool: [Int], pivot: Int) -> (List<Int>, List<Int>) {
  proved require @is_valid(), @is_pool(pool), pool.has(pivot)
  claim @is_covered(pool, [pivot] + result.0, result.1)
  claim @are_apart([pivot], result.0) and @is_pool(result.1)

  others = pool.filter(node => node != pivot)
  partners = others.filter(node => not @clash_table[pivot][node])
  (partners, others)
}

// Divides a pool in two with no clash between them, the smaller first. One side is the nodes that a
// chain of clashes leads to from the pool's first, so the other may be empty.
fn Puzzle.split(self, pool: [Int]) -> (List<Int>, List<Int>) {
  proved require @is_valid(), @is_pool(pool), pool.size > 0
  claim @are_apart(result.0, result.1)
  claim every node: Int { pool.has(node) == (result.0.has(node) or result.1.has(node)) }
  claim result.0.size <= result.1.size and result.0.size + result.1.size <= pool.size

  var is_left = marks(@weights.size, pool[1..]), pending: List<Int> = [pool[0]], found = 1
  while pending.pop() is some(reached) {
    invariant not is_left[pool[0]] and every node, mark in is_left { not mark or pool.has(node) }
    invariant every a in pool {
      is_left[a] or pending.has(a) or every b in pool { not (is_left[b] and @clash(a, b)) }
    }

    decreases is_left.count(mark => mark) + pending.size

    if found == pool.size { return ([], pool) }
    row = @clash_table[reached]
    nearby = @nearby(reached, pool)
    spec (was_left, was_pending) = (is_left, pending)
    for at, node in nearby {
      invariant every a, mark in is_left {
        if mark { was_left[a] } else { not was_left[a] or pending.has(a) }
      }

      invariant every a in was_pending { pending.has(a) }
      invariant every b in nearby[..at] { not (is_left[b] and @clash(reached, b)) }
      invariant is_left.count(mark => mark) + pending.size
        == was_left.count(mark => mark) + was_pending.size

      // This is `&` for speed, since `and` would add a branch that the processor can't predict.
      if is_left[node] & row[node] {
        is_left[node] = false
        pending.push(node)
        found += 1
      }
    }
  }

  (piece, rest) = (pool.filter(node => not is_left[node]), pool.filter(node => is_left[node]))
  proof pigeonhole(piece + rest, node => node, pool)
  if piece.size <= rest.size { (piece, rest) } else { (rest, piece) }
}
