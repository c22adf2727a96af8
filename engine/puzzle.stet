// What the search is given, and the terms that say what its answer means.

part of search

// Each weight is above zero. A clash goes both ways, and no node clashes with itself.
//
// The clashes are kept twice, for speed. The table says at once whether two nodes clash. The lists
// give those that a node clashes with, in ascending order, so a sparse pool needn't read whole
// rows.
pub data Puzzle { weights: List<Int>, clash_table: List<List<Bool>>, clash_lists: List<List<Int>> }

pub fn Puzzle.new(take weights: List<Int>, take clash_table: List<List<Bool>>) -> Puzzle {
  claim result.weights == weights
    and result.clash_table == clash_table
    and result.lists_each_clash()

  nodes = List.filled_by(weights.size, node => node)
  clash_lists = clash_table.map(row => nodes.filter(node => row[node]))
  Puzzle { weights, clash_table, clash_lists }
}

pub spec fn Puzzle.clash(self, a: Int, b: Int) -> Bool {
  0 <= a < @clash_table.size and 0 <= b < @clash_table[a].size and @clash_table[a][b]
}

pub spec fn Puzzle.lists_each_clash(self) -> Bool {
  @clash_lists.size == @clash_table.size and every a, listed in @clash_lists {
    every b in 0..@weights.size {
      if @clash(a, b) { listed.has(b) }
    }
  }
}

pub spec fn Puzzle.is_valid(self) -> Bool {
  opaque

  @lists_each_clash() and (every weight in @weights { weight > 0 }) and every a: Int {
    every b: Int {
      if @clash(a, b) { a != b and @clash(b, a) }
    }
  }
}

pub spec fn Puzzle.has_no_clash(self, set: [Int]) -> Bool {
  opaque

  is_set(set) and every a in set {
    every b in set { not @clash(a, b) }
  }
}

pub spec fn Puzzle.allows(self, pool: [Int], set: [Int]) -> Bool {
  opaque

  @has_no_clash(set) and every node in set { pool.has(node) }
}

pub spec fn Puzzle.is_best(self, pool: [Int], best: Selection) -> Bool {
  best.total == total_of(best.nodes, @weights) and @is_unbeaten(pool, best.nodes)
}

pub spec fn Puzzle.is_unbeaten(self, pool: [Int], set: [Int]) -> Bool {
  opaque

  @allows(pool, set) and every rival: List<Int> {
    if @allows(pool, rival) { is_no_worse(set, rival, @weights) }
  }
}
