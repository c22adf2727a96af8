// Proves that each step of the search keeps the best set: branching, searching two sides apart, and
// giving up on a pool that falls short.

part of search

spec fn Puzzle.is_pool(self, pool: [Int]) -> Bool {
  is_set(pool) and every node in pool { 0 <= node < @weights.size }
}

spec fn Puzzle.are_apart(self, these: [Int], those: [Int]) -> Bool {
  @is_pool(these) and @is_pool(those) and every a in these {
    every b in those { a != b and not @clash(a, b) and not @clash(b, a) }
  }
}

spec fn Puzzle.is_lighter_than(self, pool: [Int], floor: Int) -> Bool {
  opaque

  every set: List<Int> {
    if @allows(pool, set) { total_of(set, @weights) < floor }
  }
}

spec fn Puzzle.is_heaviest(self, pool: [Int], set: Selection) -> Bool {
  set.total == total_of(set.nodes, @weights)
    and @allows(pool, set.nodes)
    and @is_lighter_than(pool, set.total + 1)
}

// What `search` has to return.
spec fn Puzzle.settles(self, pool: [Int], floor: Int, found: Selection?) -> Bool {
  match found {
    some(best) => @is_heaviest(pool, best) and best.total >= floor
    none => @is_lighter_than(pool, floor)
  }
}

// Each set that the pool allows is within one of the two smaller pools.
spec fn Puzzle.is_covered(self, pool: [Int], these: [Int], those: [Int]) -> Bool {
  opaque

  every set: List<Int> {
    @allows(pool, set) == (@allows(these, set) or @allows(those, set))
  }
}

spec fn Puzzle.is_paid(self, pool: [Int], paid: Int, unpaid: [Int]) -> Bool {
  every set: List<Int> {
    if @allows(pool, set) { total_of(set, @weights) <= paid + total_of(set, unpaid) }
  }
}

proof fn all_is_best(puzzle: Puzzle, pool: [Int]) {
  require puzzle.is_valid(), puzzle.is_pool(pool), pool.size <= 1
  claim puzzle.is_unbeaten(pool, pool)
}

proof fn order_is_ignored(puzzle: Puzzle, these: [Int], those: [Int]) {
  require every node: Int { these.has(node) == those.has(node) }
  claim every set: List<Int> { puzzle.allows(these, set) == puzzle.allows(those, set) }
}

// A set from two pools that are apart is any set from each.
proof fn set_is_divided(
  puzzle: Puzzle,
  these: [Int],
  those: [Int],
  set: [Int],
  near: [Int],
  far: [Int],
) {
  require puzzle.allows(these + those, set)
  require near == set.filter(node => these.has(node)),
    far == set.filter(node => not these.has(node))
  claim puzzle.allows(these, near) and puzzle.allows(those, far)
  claim total_of(set, puzzle.weights)
    == total_of(near, puzzle.weights) + total_of(far, puzzle.weights)
}

proof fn sets_are_joined(puzzle: Puzzle, these: [Int], those: [Int], near: [Int], far: [Int]) {
  require puzzle.are_apart(these, those), puzzle.allows(these, near), puzzle.allows(those, far)
  claim puzzle.allows(these + those, near + far)
  claim total_of(near + far, puzzle.weights)
    == total_of(near, puzzle.weights) + total_of(far, puzzle.weights)
  claim near.size + far.size <= puzzle.weights.size

  pigeonhole_in_range(near + far, node => node, 0, puzzle.weights.size)
}

proof fn sides_are_joined(
  puzzle: Puzzle,
  these: [Int],
  those: [Int],
  floor: Int,
  first: Selection,
  found: Selection?,
) {
  require puzzle.are_apart(these, those), puzzle.is_heaviest(these, first)
  require puzzle.settles(those, floor - first.total, found)
  claim if found is some(second) { puzzle.allows(these + those, first.nodes + second.nodes) }
  claim puzzle.is_lighter_than(
    these + those,
    if found is some(second) { first.total + second.total + 1 } else { floor },
  )

  if found is some(second) {
    sets_are_joined(puzzle, these, those, first.nodes, second.nodes)
  }

  prove every rival: List<Int> {
    if puzzle.allows(these + those, rival) {
      total_of(rival, puzzle.weights)
        < if found is some(second) { first.total + second.total + 1 } else { floor }
    }
  } by {
    near = rival.filter(node => these.has(node))
    far = rival.filter(node => not these.has(node))
    set_is_divided(puzzle, these, those, rival, near, far)
  }
}

proof fn group_is_met_once(
  puzzle: Puzzle,
  set: [Int],
  group: [Int],
  payment: Int,
  before: [Int],
  after: [Int],
) {
  require puzzle.has_no_clash(set), payment >= 0
  require every a in group {
    every b in group { a == b or puzzle.clash(a, b) }
  }

  require every node in set {
    weight_of(node, before) <= weight_of(node, after) + if group.has(node) { payment } else { 0 }
  }

  decreases set.size
  claim total_of(set, before)
    <= total_of(set, after) + if set.any(node => group.has(node)) { payment } else { 0 }

  if set.size > 0 {
    group_is_met_once(puzzle, set[..set.size - 1], group, payment, before, after)
  }
}

proof fn all_is_paid(puzzle: Puzzle, pool: [Int], paid: Int, unpaid: [Int]) {
  require puzzle.is_paid(pool, paid, unpaid), every node in pool { weight_of(node, unpaid) == 0 }
  claim puzzle.is_lighter_than(pool, paid + 1)
}
