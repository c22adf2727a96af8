// Proves that a level's best set comes from those of its children.

part of modular

// The set is of the part's open nodes, and they go together.
spec fn Question.fits(self, set: [Int], part: Part, tree: Tree) -> Bool {
  opaque

  is_set(set)
    and @graph.goes_together(set, @together)
    and every node in set { @is_open(node) and tree.holds(part, node) }
}

spec fn Question.is_best_in(self, best: Selection, part: Part, tree: Tree) -> Bool {
  opaque

  @fits(best.nodes, part, tree)
    and best.total == total_of(best.nodes, @weights)
    and every rival: List<Int> {
      if @fits(rival, part, tree) { is_no_worse(best.nodes, rival, @weights) }
    }
}

// The code doesn't have the graph, so its claims are about every question that its arguments suit.
spec fn Question.suits(
  self,
  tree: Tree,
  is_open: [Bool],
  weights: [Int],
  together: Together,
) -> Bool {
  tree.is_tree_of(@graph)
    and @has_open_nodes(is_open)
    and @weights == weights
    and @together == together
}

spec fn is_offer(
  offer: Selection,
  part: Part,
  is_open: [Bool],
  weights: [Int],
  bests: [Selection],
) -> Bool {
  match part {
    :node(node) => offer.total == total_of(offer.nodes, weights)
      and if is_open.get(node) == true { offer.nodes == [node] } else { offer.nodes.is_empty() }
    :level(index) => 0 <= index < bests.size and identical(offer, bests[index])
  }
}

spec fn is_ranking(ranking: [Int], offers: [Selection]) -> Bool {
  (every at in ranking { 0 <= at < offers.size })
    and (every at, offer in offers { offer.nodes.is_empty() or ranking.has(at) })
    and every j in 0..ranking.size {
      every i in 0..j {
        starts_before(offers[ranking[i]].nodes, offers[ranking[j]].nodes)
      }
    }
}

spec fn are_disjoint(offers: [Selection]) -> Bool {
  opaque

  every i, this in offers {
    every j, that in offers {
      i == j or every node in this.nodes { not that.nodes.has(node) }
    }
  }
}

// The children at these places of the ranking go together.
spec fn Level.admits(self, places: [Int], ranking: [Int], together: Together) -> Bool {
  opaque

  is_set(places) and (every place in places { 0 <= place < ranking.size }) and every a in places {
    every b in places { not @quotient.clash(ranking[a], ranking[b], together) }
  }
}

spec fn Level.is_best_pick(
  self,
  picked: Selection,
  ranking: [Int],
  totals: [Int],
  together: Together,
) -> Bool {
  opaque

  @admits(picked.nodes, ranking, together)
    and picked.total == total_of(picked.nodes, totals)
    and every rival: List<Int> {
      if @admits(rival, ranking, together) { is_no_worse(picked.nodes, rival, totals) }
    }
}

// Each offer is the best set of one of this level's children.
spec fn Question.has_offers(self, offers: [Selection], index: Int, tree: Tree) -> Bool {
  tree.is_tree_of(@graph)
    and 0 <= index < tree.levels.size
    and offers.size == tree.levels[index].children.size
    and every at, child in tree.levels[index].children { @is_best_in(offers[at], child, tree) }
}

// The levels from this one on are done, and the list has the best set of each whose parent isn't.
spec fn Question.has_bests(self, bests: [Selection], from: Int, tree: Tree) -> Bool {
  opaque

  every index in max(from, 0)..bests.size {
    if tree.is_awaited(index, from) { @is_best_in(bests[index], :level(index), tree) }
  }
}

spec fn Tree.is_awaited(self, index: Int, from: Int) -> Bool {
  index == 0
    or any parent in 0..min(from, @levels.size) { @levels[parent].children.has(:level(index)) }
}

// Nodes that weigh nothing or less can be dropped from a set, and the others added, at no loss.
proof fn total_is_at_most(these: [Int], those: [Int], weights: [Int]) {
  require is_set(these), every node in these { those.has(node) or weight_of(node, weights) <= 0 }
  require is_set(those), every node in those { these.has(node) or weight_of(node, weights) >= 0 }
  decreases these.size
  claim total_of(these, weights) <= total_of(those, weights)

  if these.last() is some(last) {
    rest = these[..these.size - 1]
    if those.find(last) is some(at) {
      total_is_at_most(rest, those.without(at), weights)
    } else {
      total_is_at_most(rest, those, weights)
    }
  }
}

proof fn node_offer_is_best(question: Question, tree: Tree, node: Int, offer: Selection) {
  require 0 <= node < tree.node_count(), offer.total == total_of(offer.nodes, question.weights)
  require if question.is_open(node) { offer.nodes == [node] } else { offer.nodes.is_empty() }
  claim question.is_best_in(offer, :node(node), tree)
}

proof fn offers_are_inside(question: Question, tree: Tree, index: Int, offers: [Selection]) {
  require question.has_offers(offers, index, tree)
  claim are_disjoint(offers)
  claim every at, offer in offers {
    is_set(offer.nodes)
      and offer.total == total_of(offer.nodes, question.weights)
      and question.graph.goes_together(offer.nodes, question.together)
      and every node in offer.nodes {
        question.is_open(node)
          and tree.holds(:level(index), node)
          and tree.child_with(index, node) == at
      }
  }

  prove tree.is_nested() and tree.is_divided(index)
}

proof fn children_decide_clashes(
  tree: Tree,
  graph: Graph,
  together: Together,
  index: Int,
  a: Int,
  b: Int,
) {
  require tree.is_tree_of(graph), 0 <= index < tree.levels.size
  require tree.holds(:level(index), a), tree.holds(:level(index), b)

  (i, j) = (tree.child_with(index, a), tree.child_with(index, b))
  claim i == j or graph.clash(a, b, together) == tree.levels[index].quotient.clash(i, j, together)

  if i != j { small_graph_decides(tree, graph, index, i, j, a, b) }
}

// A rival's part in one child is no better than that child's offer, so the offer isn't empty.
proof fn offer_matches_share(
  question: Question,
  tree: Tree,
  index: Int,
  offers: [Selection],
  at: Int,
  rival: List<Int>,
  share: List<Int>,
) {
  require question.has_offers(offers, index, tree), 0 <= at < offers.size
  require question.fits(rival, :level(index), tree), is_set(share)
  require every node in share { rival.has(node) and tree.child_with(index, node) == at }
  claim is_no_worse(offers[at].nodes, share, question.weights)
  claim share.is_empty() or not offers[at].nodes.is_empty()

  child = tree.levels[index].children[at]
  holds_only_nodes(tree, index)
  prove every node in share { tree.holds(:level(index), node) and question.is_open(node) }
  pigeonhole_in_range(share, node => node, 0, tree.node_count())
  prove question.fits(share, child, tree)
}

spec fn Question.has_contest(
  self,
  contest: Contest,
  offers: [Selection],
  ranking: [Int],
  index: Int,
  tree: Tree,
) -> Bool {
  @has_offers(offers, index, tree)
    and is_ranking(ranking, offers)
    and is_set(ranking)
    and contest.is_valid()
    and contest.weights == @weights
    and contest.sets.size == ranking.size
    and (every place, at in ranking { contest.sets[place] == offers[at].nodes })
    and contest.homes.size == @weights.size
    and every node, home in contest.homes {
      every place, at in ranking { (home == place) == (tree.child_with(index, node) == at) }
    }
}

proof fn gathered_set_fits(
  question: Question,
  tree: Tree,
  index: Int,
  offers: [Selection],
  ranking: [Int],
  contest: Contest,
  picked: [Int],
) {
  require question.has_contest(contest, offers, ranking, index, tree)
  require tree.levels[index].admits(picked, ranking, question.together)

  nodes = gathered(picked, contest.sets)
  claim question.fits(nodes, :level(index), tree)
  claim total_of(nodes, question.weights) == total_of(picked, contest.totals)

  offers_are_inside(question, tree, index, offers)
  offers_add_up(contest, picked)
  prove every node in nodes { question.is_open(node) and tree.holds(:level(index), node) }
  prove every node in nodes {
    picked.has(contest.homes[node]) and contest.sets[contest.homes[node]].has(node)
  }

  prove every a in nodes {
    every b in nodes { not question.graph.clash(a, b, question.together) }
  } by {
    children_decide_clashes(tree, question.graph, question.together, index, a, b)
    (i, j) = (ranking[contest.homes[a]], ranking[contest.homes[b]])
    prove offers[i].nodes.has(a) and offers[j].nodes.has(b)
    prove not tree.levels[index].quotient.clash(i, j, question.together)
  }
}

proof fn gathered_set_is_no_worse(
  question: Question,
  tree: Tree,
  index: Int,
  offers: [Selection],
  ranking: [Int],
  contest: Contest,
  picked: Selection,
  rival: List<Int>,
) {
  require question.has_contest(contest, offers, ranking, index, tree)
  require tree.levels[index].is_best_pick(picked, ranking, contest.totals, question.together)
  require question.fits(rival, :level(index), tree)
  claim is_no_worse(gathered(picked.nodes, contest.sets), rival, question.weights)

  (level, homes) = (tree.levels[index], contest.homes)
  prove every node in rival { 0 <= node < homes.size and tree.holds(:level(index), node) }
  prove every node in rival { ranking.get(homes[node]) == tree.child_with(index, node) } by {
    finds_child(tree, index, node)
    offer_matches_share(question, tree, index, offers, tree.child_with(index, node), rival, [node])
    prove ranking.has(tree.child_with(index, node))
  }

  met = homes_met(rival, homes, ranking.size)
  prove every node in rival { met.has(homes[node]) }
  prove every a in rival {
    every b in rival {
      not level.quotient.clash(ranking[homes[a]], ranking[homes[b]], question.together)
    }
  } by {
    children_decide_clashes(tree, question.graph, question.together, index, a, b)
  }

  prove level.admits(met, ranking, question.together)
  pigeonhole_in_range(ranking, at => at, 0, level.children.size)
  prove every place in met {
    is_no_worse(contest.sets[place], share_of(rival, place, homes), question.weights)
  } by {
    offer_matches_share(
      question,
      tree,
      index,
      offers,
      ranking[place],
      rival,
      share_of(rival, place, homes),
    )
  }

  pick_is_no_worse(contest, picked.nodes, met, rival)
}

proof fn level_is_solved(
  question: Question,
  tree: Tree,
  index: Int,
  offers: [Selection],
  ranking: [Int],
  totals: [Int],
  picked: Selection,
  best: Selection,
) {
  require question.has_offers(offers, index, tree), is_ranking(ranking, offers), is_set(ranking)
  require totals.size == ranking.size,
    every place, at in ranking { totals[place] == offers[at].total }
  require tree.levels[index].is_best_pick(picked, ranking, totals, question.together)

  sets = ranked_sets(offers, ranking)

  require best.nodes == gathered(picked.nodes, sets), best.total == picked.total

  claim question.is_best_in(best, :level(index), tree)

  homes = tree.homes(index, ranking, question.weights.size)
  contest = Contest { sets, totals, homes, weights: question.weights }
  prove question.has_contest(contest, offers, ranking, index, tree) by {
    offers_are_inside(question, tree, index, offers)
  }

  gathered_set_fits(question, tree, index, offers, ranking, contest, picked.nodes)
  prove every rival: List<Int> {
    if question.fits(rival, :level(index), tree) {
      is_no_worse(best.nodes, rival, question.weights)
    }
  } by {
    gathered_set_is_no_worse(question, tree, index, offers, ranking, contest, picked, rival)
  }
}

spec fn ranked_sets(offers: [Selection], ranking: [Int]) -> List<List<Int>> {
  ranking.map(at => offers.get(at)?.nodes else [])
}

spec fn Tree.homes(self, index: Int, ranking: [Int], size: Int) -> List<Int> {
  require 0 <= index < @levels.size, is_set(ranking), size >= 0
  claim result.size == size and every node, home in result {
    every place, at in ranking { (home == place) == (@child_with(index, node) == at) }
  }

  range_list(0, size).map(node => ranking.find(@child_with(index, node)) else -1)
}

// What `take_offers` does.
spec fn Level.takes(
  self,
  offers: [Selection],
  is_open: [Bool],
  weights: [Int],
  before: [Selection],
  after: [Selection],
) -> Bool {
  opaque

  offers.size == @children.size
    and after.size == before.size
    and (every index in 0..before.size {
      @children.has(:level(index)) or identical(after[index], before[index])
    })
    and every at, child in @children {
      @children[..at].has(child) or is_offer(offers[at], child, is_open, weights, before)
    }
}

proof fn offers_are_best(
  question: Question,
  tree: Tree,
  index: Int,
  offers: [Selection],
  is_open: [Bool],
  before: [Selection],
  after: [Selection],
) {
  require tree.is_tree_of(question.graph),
    question.has_open_nodes(is_open),
    0 <= index < tree.levels.size
  require before.size == tree.levels.size, question.has_bests(before, index + 1, tree)

  level = tree.levels[index]

  require level.takes(offers, is_open, question.weights, before, after)

  claim question.has_offers(offers, index, tree)
  claim every later in index + 1..after.size {
    if tree.is_awaited(later, index) { question.is_best_in(after[later], :level(later), tree) }
  } by {
    prove tree.is_breadth_first()
    prove not level.children.has(:level(later))
  }

  prove tree.is_divided(index) and tree.node_count() == is_open.size
  prove every at, child in level.children { question.is_best_in(offers[at], child, tree) } by {
    match child {
      :node(node) => node_offer_is_best(question, tree, node, offers[at])
      :level(later) => prove tree.is_awaited(later, index + 1)
    }
  }
}

spec fn is_smallest(smallest: Int, nodes: [Int]) -> Bool {
  nodes.has(smallest) and every node in nodes { smallest <= node }
}

// Wherever this level stands, if the offers are its children's best sets, then this is its own.
spec fn Level.combines(self, offers: [Selection], together: Together, best: Selection) -> Bool {
  every tree: Tree {
    every index in 0..tree.levels.size {
      every question: Question {
        if identical(tree.levels[index], self)
            and question.together == together
            and question.has_offers(offers, index, tree) {
          question.is_best_in(best, :level(index), tree)
        }
      }
    }
  }
}

proof fn offers_are_combined(
  level: Level,
  offers: [Selection],
  together: Together,
  ranking: [Int],
  totals: [Int],
  picked: Selection,
  best: Selection,
) {
  require is_set(ranking), if are_disjoint(offers) { is_ranking(ranking, offers) }
  require totals.size == ranking.size,
    every place, at in ranking { totals[place] == offers.get(at)?.total }
  require level.is_best_pick(picked, ranking, totals, together)
  require best.nodes == gathered(picked.nodes, ranked_sets(offers, ranking)),
    best.total == picked.total
  claim level.combines(offers, together, best)

  prove every tree: Tree {
    every index in 0..tree.levels.size {
      every question: Question {
        if identical(tree.levels[index], level)
            and question.together == together
            and question.has_offers(offers, index, tree) {
          question.is_best_in(best, :level(index), tree)
        }
      }
    }
  } by {
    offers_are_inside(question, tree, index, offers)
    level_is_solved(question, tree, index, offers, ranking, totals, picked, best)
  }
}

proof fn puzzle_is_faithful(level: Level, ranking: [Int], together: Together, puzzle: Puzzle) {
  require every at in ranking { 0 <= at < level.children.size }
  require puzzle.weights.size == ranking.size, every weight in puzzle.weights { weight > 0 }
  require puzzle.lists_each_clash()
  require puzzle.clash_table.size == ranking.size,
    every a, row in puzzle.clash_table {
      row.size == ranking.size and every b in 0..row.size {
        row[b] == level.quotient.clash(ranking[a], ranking[b], together)
      }
    }

  claim puzzle.is_valid()
  claim every places: List<Int> {
    level.admits(places, ranking, together) == puzzle.allows(range_list(0, ranking.size), places)
  }

  prove every place in 0..ranking.size { range_list(0, ranking.size).has(place) } by {
    prove range_list(0, ranking.size)[place] == place
  }
}

proof fn all_is_best_pick(
  level: Level,
  ranking: [Int],
  totals: [Int],
  together: Together,
  all: Selection,
) {
  require totals.size == ranking.size, every total in totals { total > 0 }
  require level.quotient.goes_together(ranking, together)
  require all.nodes == range_list(0, totals.size), all.total == total_of(all.nodes, totals)
  claim level.is_best_pick(all, ranking, totals, together)

  prove every rival: List<Int> {
    if level.admits(rival, ranking, together) { is_no_worse(all.nodes, rival, totals) }
  } by {
    prove every place in rival { all.nodes.get(place) == place }
    total_is_at_most(rival, all.nodes, totals)
  }
}

proof fn heaviest_is_best_pick(
  level: Level,
  ranking: [Int],
  totals: [Int],
  together: Together,
  heaviest: Int,
  one: Selection,
) {
  require totals.size == ranking.size, 0 <= heaviest < totals.size, totals[heaviest] > 0
  require every place, total in totals {
    total < totals[heaviest] or (total == totals[heaviest] and heaviest <= place)
  }

  require is_set(ranking),
    every i in ranking {
      every j in ranking { i == j or level.quotient.clash(i, j, together) }
    }

  require one.nodes == [heaviest], one.total == total_of(one.nodes, totals)
  claim level.is_best_pick(one, ranking, totals, together)

  prove every rival: List<Int> {
    if level.admits(rival, ranking, together) { is_no_worse(one.nodes, rival, totals) }
  } by {
    prove rival.is_empty() or rival == [rival[0]]
  }
}
