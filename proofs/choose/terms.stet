// The terms in which the steps of parts/choose.stet make their claims. Those of `choose` itself are
// in parts/rules.stet. The lemmas are in the files beside this one:
// 1. clashes.stet: the clashes and widths that are read from the tree are those of the graph.
// 2. picking.stet: a level picks the best set of its children, going by their offers' totals.
// 3. combining.stet: the picked offers make up the level's best set. offers.stet has its sums.
// 4. walk.stet: on the way up the tree, each child offers its best set.
// 5. choice.stet: the root's best set and the required nodes answer the question.

part of modular

// The question has these arguments, and any graph and limit.
spec fn Question.asks(
  self,
  weights: [Int],
  together: Together,
  required: [Int],
  barred: [Int],
) -> Bool {
  @weights == weights and @together == together and @required == required and @barred == barred
}

spec fn Question.has_open_nodes(self, is_open: [Bool]) -> Bool {
  is_open.size == @graph.node_count()
    and every node in 0..is_open.size { is_open[node] == @is_open(node) }
}

// The code doesn't have the graph, so its claims are about every question that its arguments suit.
spec fn Question.suits(
  self,
  tree: Tree,
  is_open: [Bool],
  weights: [Int],
  together: Together,
) -> Bool {
  tree.is_tree_of(@graph)
    and @has_open_nodes(is_open)
    and @weights == weights
    and @together == together
}

// The set is of the part's open nodes, and they go together.
spec fn Question.fits(self, set: [Int], part: Part, tree: Tree) -> Bool {
  opaque

  is_set(set)
    and @graph.goes_together(set, @together)
    and every node in set { @is_open(node) and tree.holds(part, node) }
}

spec fn Question.is_best_in(self, best: Selection, part: Part, tree: Tree) -> Bool {
  opaque

  @fits(best.nodes, part, tree)
    and best.total == total_of(best.nodes, @weights)
    and every rival: List<Int> {
      if @fits(rival, part, tree) { is_no_worse(best.nodes, rival, @weights) }
    }
}

// The levels from this one on are done, and the list has the best set of each whose parent isn't.
spec fn Question.has_bests(self, bests: [Selection], from: Int, tree: Tree) -> Bool {
  opaque

  every index in max(from, 0)..bests.size {
    if tree.is_awaited(index, from) { @is_best_in(bests[index], :level(index), tree) }
  }
}

// The level is the root, or its parent comes before `from` and so has yet to take its set.
spec fn Tree.is_awaited(self, index: Int, from: Int) -> Bool {
  index == 0
    or any parent in 0..min(from, @levels.size) { @levels[parent].children.has(:level(index)) }
}

// A node offers itself if it's open, and a level offers its entry in `bests`.
spec fn is_offer(
  offer: Selection,
  part: Part,
  is_open: [Bool],
  weights: [Int],
  bests: [Selection],
) -> Bool {
  match part {
    :node(node) => offer.total == total_of(offer.nodes, weights)
      and if is_open.get(node) == true { offer.nodes == [node] } else { offer.nodes.is_empty() }
    :level(index) => 0 <= index < bests.size and identical(offer, bests[index])
  }
}

// What `take_offers` does.
spec fn Level.takes(
  self,
  offers: [Selection],
  is_open: [Bool],
  weights: [Int],
  before: [Selection],
  after: [Selection],
) -> Bool {
  opaque

  offers.size == @children.size
    and after.size == before.size
    and (every index in 0..before.size {
      @children.has(:level(index)) or identical(after[index], before[index])
    })
    and every at, child in @children {
      @children[..at].has(child) or is_offer(offers[at], child, is_open, weights, before)
    }
}

// Each offer is the best set of one of this level's children.
spec fn Question.has_offers(self, offers: [Selection], index: Int, tree: Tree) -> Bool {
  tree.is_tree_of(@graph)
    and 0 <= index < tree.levels.size
    and offers.size == tree.levels[index].children.size
    and every at, child in tree.levels[index].children { @is_best_in(offers[at], child, tree) }
}

// Wherever this level stands, if the offers are its children's best sets, then this is its own.
spec fn Level.combines(self, offers: [Selection], together: Together, best: Selection) -> Bool {
  every tree: Tree {
    every index in 0..tree.levels.size {
      every question: Question {
        if identical(tree.levels[index], self)
            and question.together == together
            and question.has_offers(offers, index, tree) {
          question.is_best_in(best, :level(index), tree)
        }
      }
    }
  }
}

spec fn are_disjoint(offers: [Selection]) -> Bool {
  opaque

  every i, this in offers {
    every j, that in offers {
      i == j or every node in this.nodes { not that.nodes.has(node) }
    }
  }
}

// The ranking has the position of each offer that isn't empty, in order of their smallest nodes.
spec fn is_ranking(ranking: [Int], offers: [Selection]) -> Bool {
  (every at in ranking { 0 <= at < offers.size })
    and (every at, offer in offers { offer.nodes.is_empty() or ranking.has(at) })
    and every j in 0..ranking.size {
      every i in 0..j {
        starts_before(offers[ranking[i]].nodes, offers[ranking[j]].nodes)
      }
    }
}

spec fn starts_before(these: [Int], those: [Int]) -> Bool {
  any this in these {
    every that in those { this < that }
  }
}

spec fn is_smallest(smallest: Int, nodes: [Int]) -> Bool {
  nodes.has(smallest) and every node in nodes { smallest <= node }
}

// The children at these places of the ranking go together.
spec fn Level.admits(self, places: [Int], ranking: [Int], together: Together) -> Bool {
  opaque

  is_set(places) and (every place in places { 0 <= place < ranking.size }) and every a in places {
    every b in places { not @quotient.clash(ranking[a], ranking[b], together) }
  }
}

spec fn Level.is_best_pick(
  self,
  picked: Selection,
  ranking: [Int],
  totals: [Int],
  together: Together,
) -> Bool {
  opaque

  @admits(picked.nodes, ranking, together)
    and picked.total == total_of(picked.nodes, totals)
    and every rival: List<Int> {
      if @admits(rival, ranking, together) { is_no_worse(picked.nodes, rival, totals) }
    }
}
