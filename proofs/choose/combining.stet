// Proves that a level's best set is made of the offers that it picks.

part of modular

// The contest is that of this level's ranked offers.
spec fn Question.has_contest(
  self,
  contest: Contest,
  offers: [Selection],
  ranking: [Int],
  index: Int,
  tree: Tree,
) -> Bool {
  @has_offers(offers, index, tree)
    and is_ranking(ranking, offers)
    and is_set(ranking)
    and contest.is_valid()
    and contest.weights == @weights
    and contest.sets.size == ranking.size
    and (every place, at in ranking { contest.sets[place] == offers[at].nodes })
    and contest.homes.size == @weights.size
    and every node, home in contest.homes {
      every place, at in ranking { (home == place) == (tree.child_with(index, node) == at) }
    }
}

spec fn ranked_sets(offers: [Selection], ranking: [Int]) -> List<List<Int>> {
  ranking.map(at => offers.get(at)?.nodes else [])
}

spec fn Tree.homes(self, index: Int, ranking: [Int], size: Int) -> List<Int> {
  require 0 <= index < @levels.size, is_set(ranking), size >= 0
  claim result.size == size and every node, home in result {
    every place, at in ranking { (home == place) == (@child_with(index, node) == at) }
  }

  range_list(0, size).map(node => ranking.find(@child_with(index, node)) else -1)
}

proof fn offers_are_inside(question: Question, tree: Tree, index: Int, offers: [Selection]) {
  require question.has_offers(offers, index, tree)
  claim are_disjoint(offers)
  claim every at, offer in offers {
    is_set(offer.nodes)
      and offer.total == total_of(offer.nodes, question.weights)
      and question.graph.goes_together(offer.nodes, question.together)
      and every node in offer.nodes {
        question.is_open(node)
          and tree.holds(:level(index), node)
          and tree.child_with(index, node) == at
      }
  }

  prove tree.is_nested() and tree.is_divided(index)
}

proof fn children_decide_clashes(
  tree: Tree,
  graph: Graph,
  together: Together,
  index: Int,
  a: Int,
  b: Int,
) {
  require tree.is_tree_of(graph), 0 <= index < tree.levels.size
  require tree.holds(:level(index), a), tree.holds(:level(index), b)

  (i, j) = (tree.child_with(index, a), tree.child_with(index, b))
  claim i == j or graph.clash(a, b, together) == tree.levels[index].quotient.clash(i, j, together)

  if i != j { small_graph_decides(tree, graph, index, i, j, a, b) }
}

// A rival's part in one child is no better than that child's offer, so the offer isn't empty.
proof fn offer_matches_share(
  question: Question,
  tree: Tree,
  index: Int,
  offers: [Selection],
  at: Int,
  rival: List<Int>,
  share: List<Int>,
) {
  require question.has_offers(offers, index, tree), 0 <= at < offers.size
  require question.fits(rival, :level(index), tree), is_set(share)
  require every node in share { rival.has(node) and tree.child_with(index, node) == at }
  claim is_no_worse(offers[at].nodes, share, question.weights)
  claim share.is_empty() or not offers[at].nodes.is_empty()

  child = tree.levels[index].children[at]
  holds_only_nodes(tree, index)
  prove every node in share { tree.holds(:level(index), node) and question.is_open(node) }
  pigeonhole_in_range(share, node => node, 0, tree.node_count())
  prove question.fits(share, child, tree)
}

proof fn gathered_set_fits(
  question: Question,
  tree: Tree,
  index: Int,
  offers: [Selection],
  ranking: [Int],
  contest: Contest,
  picked: [Int],
) {
  require question.has_contest(contest, offers, ranking, index, tree)
  require tree.levels[index].admits(picked, ranking, question.together)

  nodes = gathered(picked, contest.sets)
  claim question.fits(nodes, :level(index), tree)
  claim total_of(nodes, question.weights) == total_of(picked, contest.totals)

  offers_are_inside(question, tree, index, offers)
  offers_add_up(contest, picked)
  prove every node in nodes { question.is_open(node) and tree.holds(:level(index), node) }
  prove every node in nodes {
    picked.has(contest.homes[node]) and contest.sets[contest.homes[node]].has(node)
  }

  prove every a in nodes {
    every b in nodes { not question.graph.clash(a, b, question.together) }
  } by {
    children_decide_clashes(tree, question.graph, question.together, index, a, b)
    (i, j) = (ranking[contest.homes[a]], ranking[contest.homes[b]])
    prove offers[i].nodes.has(a) and offers[j].nodes.has(b)
    prove not tree.levels[index].quotient.clash(i, j, question.together)
  }
}

proof fn gathered_set_is_no_worse(
  question: Question,
  tree: Tree,
  index: Int,
  offers: [Selection],
  ranking: [Int],
  contest: Contest,
  picked: Selection,
  rival: List<Int>,
) {
  require question.has_contest(contest, offers, ranking, index, tree)
  require tree.levels[index].is_best_pick(picked, ranking, contest.totals, question.together)
  require question.fits(rival, :level(index), tree)
  claim is_no_worse(gathered(picked.nodes, contest.sets), rival, question.weights)

  (level, homes) = (tree.levels[index], contest.homes)
  prove every node in rival { 0 <= node < homes.size and tree.holds(:level(index), node) }
  prove every node in rival { ranking.get(homes[node]) == tree.child_with(index, node) } by {
    finds_child(tree, index, node)
    offer_matches_share(question, tree, index, offers, tree.child_with(index, node), rival, [node])
    prove ranking.has(tree.child_with(index, node))
  }

  met = homes_met(rival, homes, ranking.size)
  prove every node in rival { met.has(homes[node]) }
  prove every a in rival {
    every b in rival {
      not level.quotient.clash(ranking[homes[a]], ranking[homes[b]], question.together)
    }
  } by {
    children_decide_clashes(tree, question.graph, question.together, index, a, b)
  }

  prove level.admits(met, ranking, question.together)
  pigeonhole_in_range(ranking, at => at, 0, level.children.size)
  prove every place in met {
    is_no_worse(contest.sets[place], share_of(rival, place, homes), question.weights)
  } by {
    offer_matches_share(
      question,
      tree,
      index,
      offers,
      ranking[place],
      rival,
      share_of(rival, place, homes),
    )
  }

  pick_is_no_worse(contest, picked.nodes, met, rival)
}

proof fn level_is_solved(
  question: Question,
  tree: Tree,
  index: Int,
  offers: [Selection],
  ranking: [Int],
  totals: [Int],
  picked: Selection,
  best: Selection,
) {
  require question.has_offers(offers, index, tree), is_ranking(ranking, offers), is_set(ranking)
  require totals.size == ranking.size,
    every place, at in ranking { totals[place] == offers[at].total }
  require tree.levels[index].is_best_pick(picked, ranking, totals, question.together)

  sets = ranked_sets(offers, ranking)

  require best.nodes == gathered(picked.nodes, sets), best.total == picked.total

  claim question.is_best_in(best, :level(index), tree)

  homes = tree.homes(index, ranking, question.weights.size)
  contest = Contest { sets, totals, homes, weights: question.weights }
  prove question.has_contest(contest, offers, ranking, index, tree) by {
    offers_are_inside(question, tree, index, offers)
  }

  gathered_set_fits(question, tree, index, offers, ranking, contest, picked.nodes)
  prove every rival: List<Int> {
    if question.fits(rival, :level(index), tree) {
      is_no_worse(best.nodes, rival, question.weights)
    }
  } by {
    gathered_set_is_no_worse(question, tree, index, offers, ranking, contest, picked, rival)
  }
}

proof fn offers_are_combined(
  level: Level,
  offers: [Selection],
  together: Together,
  ranking: [Int],
  totals: [Int],
  picked: Selection,
  best: Selection,
) {
  require is_set(ranking), if are_disjoint(offers) { is_ranking(ranking, offers) }
  require totals.size == ranking.size,
    every place, at in ranking { totals[place] == offers.get(at)?.total }
  require level.is_best_pick(picked, ranking, totals, together)
  require best.nodes == gathered(picked.nodes, ranked_sets(offers, ranking)),
    best.total == picked.total
  claim level.combines(offers, together, best)

  prove every tree: Tree {
    every index in 0..tree.levels.size {
      every question: Question {
        if identical(tree.levels[index], level)
            and question.together == together
            and question.has_offers(offers, index, tree) {
          question.is_best_in(best, :level(index), tree)
        }
      }
    }
  } by {
    offers_are_inside(question, tree, index, offers)
    level_is_solved(question, tree, index, offers, ranking, totals, picked, best)
  }
}
