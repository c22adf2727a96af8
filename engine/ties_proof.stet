// Proves that each step of breaking a tie keeps the set that wins it.

part of search

proof fn sides_are_heaviest(
  puzzle: Puzzle,
  these: [Int],
  those: [Int],
  whole: Selection,
  near: [Int],
  far: [Int],
) {
  require puzzle.are_apart(these, those), puzzle.is_heaviest(these + those, whole)
  require near == whole.nodes.filter(node => these.has(node))
  require far == whole.nodes.filter(node => not these.has(node))
  claim puzzle.allows(these, near)
    and puzzle.is_lighter_than(these, total_of(near, puzzle.weights) + 1)
  claim puzzle.allows(those, far)
    and puzzle.is_lighter_than(those, total_of(far, puzzle.weights) + 1)

  weights = puzzle.weights
  set_is_divided(puzzle, these, those, whole.nodes, near, far)
  prove every rival: List<Int> {
    if puzzle.allows(these, rival) { total_of(rival, weights) <= total_of(near, weights) }
  } by {
    sets_are_joined(puzzle, these, those, rival, far)

    // Joined with the far side, a heavier rival would outweigh the whole.
    unfold puzzle.is_lighter_than(these + those, whole.total + 1)
  }

  prove every rival: List<Int> {
    if puzzle.allows(those, rival) { total_of(rival, weights) <= total_of(far, weights) }
  } by {
    sets_are_joined(puzzle, these, those, near, rival)
  }
}

proof fn winners_are_joined(
  puzzle: Puzzle,
  these: [Int],
  those: [Int],
  first: [Int],
  second: [Int],
) {
  require puzzle.are_apart(these, those)
  require puzzle.is_unbeaten(these, first), puzzle.is_unbeaten(those, second)
  claim puzzle.is_unbeaten(these + those, first + second)

  sets_are_joined(puzzle, these, those, first, second)
  prove every rival: List<Int> {
    if puzzle.allows(these + those, rival) { is_no_worse(first + second, rival, puzzle.weights) }
  } by {
    near = rival.filter(node => these.has(node))
    far = rival.filter(node => not these.has(node))
    set_is_divided(puzzle, these, those, rival, near, far)
    selection.ties_are_joined(first, second, near, far, rival)
  }
}

// If a heaviest set has the pool's smallest node, so does the winner.
proof fn smallest_is_taken(
  puzzle: Puzzle,
  pool: [Int],
  first: Int,
  partners: [Int],
  others: [Int],
  heaviest: Selection,
  winner: [Int],
) {
  require puzzle.is_valid(), puzzle.are_apart([first], partners)
  require puzzle.is_covered(pool, [first] + partners, others), every node in others { first < node }
  require puzzle.is_heaviest([first] + partners, heaviest),
    puzzle.is_lighter_than(pool, heaviest.total + 1)
  require puzzle.is_unbeaten([first] + partners, winner)
  claim puzzle.is_unbeaten(pool, winner)

  // The winner is a set from the smaller pool, and so from the whole one.
  prove puzzle.allows([first] + partners, winner)
  prove puzzle.allows(pool, winner) by {
    unfold puzzle.is_covered(pool, [first] + partners, others)
  }

  prove winner.has(first) by {
    if not winner.has(first) { sets_are_joined(puzzle, [first], partners, [first], winner) }
  }

  prove every rival: List<Int> {
    if puzzle.allows(others, rival) { wins_tie(winner, rival) }
  }
}
