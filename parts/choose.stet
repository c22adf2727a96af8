// Chooses the heaviest set of nodes that go together.
//
// Whatever is taken from a child, the rest of the graph sees it alike. So a level's best set is
// made of the best sets of some of its children, and only an irreducible level has to search for
// which.

part of modular

// The nodes are in ascending order, and the total is the sum of their weights.
pub data Choice { nodes: List<Int>, total: Int }

// The heaviest set in which every two nodes go together, given a weight for each node. It has all
// the required nodes and no barred one, and those lists may be in any order, and may repeat. A node
// that weighs zero or less is chosen only if it's required. Of two equally heavy sets, the one with
// the smallest node that the other lacks wins.
//
// An irreducible level can take time that's exponential in its width, so none may be wider than
// `limit`, which counts as 0 if it's negative. A level's width is the number of its children that
// hold an open node: one that weighs more than zero, is neither required nor barred, and goes
// together with every required node.
pub fn Tree.choose(
  self,
  weights: [Int],
  together: Together,
  required: [Int] = [],
  barred: [Int] = [],
  limit: Int = default_limit,
) -> Choice fails Refusal {
  claim if succeeds {
    is_ascending(result.nodes) and result.total == total_of(result.nodes, weights)
  }

  claim every graph: Graph {
    if succeeds and @is_tree_of(graph) {
      Question { graph, weights, together, required, barred, limit }.is_answered_by(result.nodes)
    }
  }

  claim every graph: Graph {
    if @is_tree_of(graph) {
      question = Question { graph, weights, together, required, barred, limit }
      if fails refusal { question.gets(refusal, self) } else { question.gets(none, self) }
    }
  }

  proof clashes_are_real(self, together)
  check_weights(@node_count(), weights)
  check_lists(@node_count(), required, barred)
  is_open = @open_nodes(weights, together, required, barred)
  proof widths_are_real(self, is_open)
  @check_widths(is_open, max(limit, 0))

  best = @best_among(is_open, weights, together)
  spec found = best
  var nodes = best.nodes + required
  sort_distinct(edit nodes)
  proof choice_is_best(self, nodes, found)
  Choice { total: nodes.sum(node => weights[node]), nodes }
}

// The best set of open nodes. It works from the last level up, so the tree can be of any depth.
fn Tree.best_among(self, is_open: [Bool], weights: [Int], together: Together) -> Selection {
  claim every question: Question {
    if question.suits(self, is_open, weights, together) {
      if @root is some(top) {
        question.is_best_in(result, top, self)
      } else {
        result.nodes.is_empty()
      }
    }
  }

  root = @root else return Selection {}
  var bests = List.filled(@levels.size, Selection {})
  for index, level in reverse @levels {
    invariant every question: Question {
      if question.suits(self, is_open, weights, together) { question.has_bests(bests, index, self) }
    }

    spec before = bests
    offers = level.take_offers(is_open, weights, edit bests)
    best = level.best_of(offers, together)
    spec after = bests
    bests[index] = best
    prove every question: Question {
      if question.suits(self, is_open, weights, together) { question.has_bests(bests, index, self) }
    } by {
      offers_are_best(question, self, index, offers, is_open, before, after)
    }
  }

  best = take_best(root, is_open, weights, edit bests)
  prove every question: Question {
    if question.suits(self, is_open, weights, together) { question.is_best_in(best, root, self) }
  } by {
    if root is :node(node) { node_offer_is_best(question, self, node, best) }
  }

  best
}

// Each child offers its best set.
fn Level.take_offers(
  self,
  is_open: [Bool],
  weights: [Int],
  edit bests: [Selection],
) -> List<Selection> {
  claim @takes(result, is_open, weights, old bests, bests)

  var offers = List<Selection>()
  for child in @children { offers.push(take_best(child, is_open, weights, edit bests)) }

  offers
}

// A level's set is moved out of the list, or a deep tree would keep a node once for each level.
fn take_best(part: Part, is_open: [Bool], weights: [Int], edit bests: [Selection]) -> Selection {
  claim is_offer(result, part, is_open, weights, old bests)

  match part {
    :node(node) => if is_open[node] { Selection.of([node], weights) } else { Selection {} }
    :level(index) => replace(edit bests[index], Selection {})
  }
}

// A level's best set, given the best of each of its children.
fn Level.best_of(self, offers: [Selection], together: Together) -> Selection {
  require offers.size == @children.size
  claim @combines(offers, together, result)

  ranking = rank(offers)
  totals = ranking.map(at => offers[at].total)
  picked = @pick(ranking, totals, together)
  best = Selection {
    nodes: picked.nodes.flat_map(place => offers[ranking[place]].nodes),
    total: picked.total,
  }

  proof offers_are_combined(self, offers, together, ranking, totals, picked, best)
  best
}

// The positions of the offers that aren't empty, in order of their smallest nodes, which decide
// ties. That isn't the children's own order, since an offer may lack its child's smallest node.
fn rank(offers: [Selection]) -> List<Int> {
  claim is_set(result) and every at in result { 0 <= at < offers.size }
  claim if are_disjoint(offers) { is_ranking(result, offers) }

  var entries = List<(Int, Int)>()
  for at, offer in offers {
    invariant entries.all_distinct(entry => entry.1)
    invariant every entry in entries {
      0 <= entry.1 < at and is_smallest(entry.0, offers[entry.1].nodes)
    }

    invariant every done in 0..at {
      offers[done].nodes.is_empty() or any entry in entries { entry.1 == done }
    }

    if offer.nodes.min() is some(smallest) { entries.push((smallest, at)) }
  }

  entries.sort_by_int(entry => entry.0)
  prove if are_disjoint(offers) {
    every j in 0..entries.size {
      every i in 0..j { entries[i].0 < entries[j].0 }
    }
  }

  entries.map(entry => entry.1)
}

// The best set of the ranked children, by their places in the ranking.
fn Level.pick(self, ranking: [Int], totals: [Int], together: Together) -> Selection {
  require totals.size == ranking.size, every total in totals { total > 0 }
  proved require is_set(ranking), every at in ranking { 0 <= at < @children.size }
  claim @is_best_pick(result, ranking, totals, together)

  if @kind is :irreducible(_) {
    clashes = ranking.map(i => ranking.map(j => @children_clash(i, j, together)))
    puzzle = Puzzle(totals, clashes)
    proof puzzle_is_faithful(self, ranking, together, puzzle)
    puzzle.solve()
  } else if @is_all_together(together) or totals.is_empty() {
    all = Selection.of(List.filled_by(totals.size, place => place), totals)
    proof all_is_best_pick(self, ranking, totals, together, all)
    all
  } else {
    heaviest = totals.find_max_by(total => total) else panic("there's an offer")
    one = Selection.of([heaviest], totals)
    proof heaviest_is_best_pick(self, ranking, totals, together, heaviest, one)
    one
  }
}

fn Level.is_all_together(self, together: Together) -> Bool {
  (@kind, together) is (:linked, :linked) | (:unlinked, :unlinked)
}

fn Level.children_clash(self, i: Int, j: Int, together: Together) -> Bool {
  claim result == @quotient.clash(i, j, together)

  i != j and @quotient.are_linked(i, j) != (together is :linked)
}
