// Proves that the required nodes and the best set of open nodes make the best choice. Any other
// node that a rival has weighs zero or less.

part of modular

// The set has the required nodes, those of the best set of open nodes, and no others.
spec fn Question.is_completed(self, set: [Int], best: Selection, tree: Tree) -> Bool {
  tree.is_tree_of(@graph)
    and @weights.size == @graph.node_count()
    and @graph.goes_together(@required, @together)
    and (every node in @required { 0 <= node < @weights.size and not @barred.has(node) })
    and (if tree.root is some(root) {
      @is_best_in(best, root, tree)
    } else {
      best.nodes.is_empty()
    })
    and is_ascending(set)
    and every node: Int {
      set.has(node) == (best.nodes.has(node) or @required.has(node))
    }
}

proof fn completed_set_is_allowed(question: Question, tree: Tree, set: [Int], best: Selection) {
  require question.is_completed(set, best, tree)
  claim is_set(best.nodes) and every node in best.nodes { question.is_open(node) }
  claim question.allows(set) and question.is_lean(set)

  if tree.root is some(root) { prove question.fits(best.nodes, root, tree) }
  prove question.graph.goes_together(best.nodes, question.together)
  prove every node in best.nodes { question.is_open(node) }
}

proof fn completed_set_is_no_worse(
  question: Question,
  tree: Tree,
  set: [Int],
  best: Selection,
  rival: List<Int>,
) {
  require question.is_completed(set, best, tree), question.allows(rival)

  weights = question.weights
  claim total_of(rival, weights) <= total_of(set, weights)
  claim if total_of(rival, weights) == total_of(set, weights) and question.is_lean(rival) {
    wins_tie(set, rival)
  }

  completed_set_is_allowed(question, tree, set, best)
  open = rival.filter(node => question.is_open(node))
  closed = rival.filter(node => not question.is_open(node))

  // The best set matches the rival's open nodes, and the required nodes match the rest.
  filter_sum(rival, node => question.is_open(node), node => weight_of(node, weights))
  prove total_of(rival, weights) == total_of(open, weights) + total_of(closed, weights)
  prove tree.has_true_root() and tree.node_count() == weights.size
  if tree.root is some(root) {
    prove question.fits(open, root, tree)
  } else {
    prove open.is_empty()
  }

  prove is_no_worse(best.nodes, open, weights)
  prove every node in question.required { closed.has(node) }
  prove every node in closed { question.required.has(node) or weight_of(node, weights) <= 0 }
  selection.total_is_at_most(best.nodes + closed, set, weights)
  if wins_tie(best.nodes, open) and question.is_lean(rival) {
    prove every node in rival { open.has(node) or set.has(node) }
    prove every node in best.nodes { open.has(node) or not rival.has(node) }
    prove wins_tie(set, rival)
  }
}

proof fn completed_set_is_best(question: Question, tree: Tree, set: [Int], best: Selection) {
  require question.is_completed(set, best, tree)
  claim question.is_answered_by(set)

  completed_set_is_allowed(question, tree, set, best)
  prove every rival: List<Int> {
    if question.allows(rival) { question.prefers(set, rival) }
  } by {
    completed_set_is_no_worse(question, tree, set, best, rival)
  }
}

// `choose` doesn't have the graph, so it needs that lemma for every question.
proof fn choice_is_best(tree: Tree, set: [Int], best: Selection) {
  claim every question: Question {
    if question.is_completed(set, best, tree) { question.is_answered_by(set) }
  } by {
    completed_set_is_best(question, tree, set, best)
  }
}
