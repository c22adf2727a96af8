import random

fn puzzle_of(weights: [Int], clash: fn(Int, Int) -> Bool) -> Puzzle {
  var clashes = List.filled(weights.size, List.filled(weights.size, false))
  for b in 0..weights.size {
    for a in 0..b {
      clashes[a][b] = clash(a, b)
      clashes[b][a] = clashes[a][b]
    }
  }

  Puzzle(weights, clashes)
}

// Tries every set with no clash. Those with a smaller node come first, and so they win ties.
fn plain_best(puzzle: Puzzle, pool: [Int]) -> Selection {
  first = pool.first() else return Selection {}
  others = plain_best(puzzle, pool[1..].filter(node => not puzzle.clash_table[first][node]))
  total = puzzle.weights[first] + others.total
  skipped = plain_best(puzzle, pool[1..])
  if total >= skipped.total { Selection { nodes: [first] + others.nodes, total } } else { skipped }
}

fn random_puzzle(edit rng: random.Rng) -> Puzzle {
  (heaviest, percent) = ([1, 3, 1000][rng.below(3)], [8, 15, 30, 70][rng.below(4)])
  weights = List.filled_by(rng.below(24), _ => 1 + rng.below(heaviest))
  puzzle_of(weights, (_, _) => rng.below(100) < percent)
}

fn in_order(best: Selection) -> Selection { Selection { ..best, nodes: best.nodes.sorted() } }

test "the search agrees with trying every set" (seed: u32) {
  var rng = random.new(seed)
  puzzle = random_puzzle(edit rng)
  nodes = List.filled_by(puzzle.weights.size, node => node)
  expect in_order(puzzle.solve()) == plain_best(puzzle, nodes)
}

test "a pool's heaviest set is found exactly if it reaches the floor, whatever was asked before" (
  seed: u32,
) {
  var rng = random.new(seed), memo = Memo {}
  puzzle = random_puzzle(edit rng)
  pool = List.filled_by(puzzle.weights.size, node => node).filter(_ => rng.below(5) > 0)
  best = plain_best(puzzle, pool)
  expect not puzzle.falls_short(pool, best.total)
  for excess in [2, 1, 2, 0, 1, -1] {
    found = puzzle.search(pool, best.total + excess, edit memo)
    winner = found.map(heaviest => in_order(puzzle.break_ties(pool, heaviest, edit memo)))
    expect found?.total == winner?.total and winner == if excess > 0 { none } else { best }
  }
}

test "a long chain doesn't take exponential time" {
  best = puzzle_of(List.filled(200, 1), (a, b) => b == a + 1).solve()
  expect best.nodes.sorted() == List.filled_by(100, half => 2 * half)
}
