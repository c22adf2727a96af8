// Proves that `Level.pick` is right in each of its cases: searching the children, taking them all,
// and taking only the heaviest.

part of modular

proof fn puzzle_is_faithful(level: Level, ranking: [Int], together: Together, puzzle: Puzzle) {
  require every at in ranking { 0 <= at < level.children.size }
  require puzzle.weights.size == ranking.size, every weight in puzzle.weights { weight > 0 }
  require puzzle.lists_each_clash()
  require puzzle.clash_table.size == ranking.size,
    every a, row in puzzle.clash_table {
      row.size == ranking.size and every b in 0..row.size {
        row[b] == level.quotient.clash(ranking[a], ranking[b], together)
      }
    }

  claim puzzle.is_valid()
  claim every places: List<Int> {
    level.admits(places, ranking, together) == puzzle.allows(range_list(0, ranking.size), places)
  }

  prove every place in 0..ranking.size { range_list(0, ranking.size).has(place) } by {
    prove range_list(0, ranking.size)[place] == place
  }
}

proof fn all_is_best_pick(
  level: Level,
  ranking: [Int],
  totals: [Int],
  together: Together,
  all: Selection,
) {
  require totals.size == ranking.size, every total in totals { total > 0 }
  require level.quotient.goes_together(ranking, together)
  require all.nodes == range_list(0, totals.size), all.total == total_of(all.nodes, totals)
  claim level.is_best_pick(all, ranking, totals, together)

  prove every rival: List<Int> {
    if level.admits(rival, ranking, together) { is_no_worse(all.nodes, rival, totals) }
  } by {
    prove every place in rival { all.nodes.get(place) == place }
    selection.total_is_at_most(rival, all.nodes, totals)
  }
}

proof fn heaviest_is_best_pick(
  level: Level,
  ranking: [Int],
  totals: [Int],
  together: Together,
  heaviest: Int,
  one: Selection,
) {
  require totals.size == ranking.size, 0 <= heaviest < totals.size, totals[heaviest] > 0
  require every place, total in totals {
    total < totals[heaviest] or (total == totals[heaviest] and heaviest <= place)
  }

  require is_set(ranking),
    every i in ranking {
      every j in ranking { i == j or level.quotient.clash(i, j, together) }
    }

  require one.nodes == [heaviest], one.total == total_of(one.nodes, totals)
  claim level.is_best_pick(one, ranking, totals, together)

  prove every rival: List<Int> {
    if level.admits(rival, ranking, together) { is_no_worse(one.nodes, rival, totals) }
  } by {
    // The children all clash, so a rival has at most one.
    prove rival.is_empty() or rival == [rival[0]]
  }
}
