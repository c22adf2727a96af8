// What the search is given, and the terms that say what its answer means.

part of search

// Each weight is above zero. The table is symmetric, and no node clashes with itself. A node's
// rivals are those that it clashes with, in ascending order.
pub data Puzzle { weights: List<Int>, clashes: List<List<Bool>>, rivals: List<List<Int>> }

pub fn Puzzle.new(take weights: List<Int>, take clashes: List<List<Bool>>) -> Puzzle {
  claim result.weights == weights and result.clashes == clashes and result.lists_rivals()

  nodes = List.filled_by(weights.size, node => node)
  rivals = clashes.map(row => nodes.filter(node => row[node]))
  Puzzle { weights, clashes, rivals }
}

pub spec fn Puzzle.clash(self, a: Int, b: Int) -> Bool {
  0 <= a < @clashes.size and 0 <= b < @clashes[a].size and @clashes[a][b]
}

pub spec fn Puzzle.lists_rivals(self) -> Bool {
  @rivals.size == @clashes.size and every a, rivals in @rivals {
    every b in 0..@weights.size {
      if @clash(a, b) { rivals.has(b) }
    }
  }
}

pub spec fn Puzzle.is_valid(self) -> Bool {
  opaque

  @lists_rivals() and (every weight in @weights { weight > 0 }) and every a: Int {
    every b: Int {
      if @clash(a, b) { a != b and @clash(b, a) }
    }
  }
}

pub spec fn Puzzle.has_no_clash(self, set: [Int]) -> Bool {
  opaque

  is_set(set) and every a in set {
    every b in set { not @clash(a, b) }
  }
}

pub spec fn Puzzle.allows(self, pool: [Int], set: [Int]) -> Bool {
  opaque

  @has_no_clash(set) and every node in set { pool.has(node) }
}

pub spec fn Puzzle.is_best(self, pool: [Int], best: Selection) -> Bool {
  best.total == total_of(best.nodes, @weights) and @is_unbeaten(pool, best.nodes)
}

pub spec fn Puzzle.is_unbeaten(self, pool: [Int], set: [Int]) -> Bool {
  opaque

  @allows(pool, set) and every rival: List<Int> {
    if @allows(pool, rival) { is_no_worse(set, rival, @weights) }
  }
}
