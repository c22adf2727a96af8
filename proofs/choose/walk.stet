// Proves that on the way up the levels, each child offers its best set.

part of modular

proof fn node_offer_is_best(question: Question, tree: Tree, node: Int, offer: Selection) {
  require 0 <= node < tree.node_count(), offer.total == total_of(offer.nodes, question.weights)
  require if question.is_open(node) { offer.nodes == [node] } else { offer.nodes.is_empty() }
  claim question.is_best_in(offer, :node(node), tree)
}

proof fn offers_are_best(
  question: Question,
  tree: Tree,
  index: Int,
  offers: [Selection],
  is_open: [Bool],
  before: [Selection],
  after: [Selection],
) {
  require tree.is_tree_of(question.graph),
    question.has_open_nodes(is_open),
    0 <= index < tree.levels.size
  require before.size == tree.levels.size, question.has_bests(before, index + 1, tree)

  level = tree.levels[index]

  require level.takes(offers, is_open, question.weights, before, after)

  claim question.has_offers(offers, index, tree)
  claim every later in index + 1..after.size {
    if tree.is_awaited(later, index) { question.is_best_in(after[later], :level(later), tree) }
  } by {
    // That numbering gives each level just one parent, so this one took no other's child.
    prove tree.is_breadth_first()
    prove not level.children.has(:level(later))
  }

  prove tree.is_divided(index) and tree.node_count() == is_open.size
  prove every at, child in level.children { question.is_best_in(offers[at], child, tree) } by {
    match child {
      :node(node) => node_offer_is_best(question, tree, node, offers[at])
      :level(later) => prove tree.is_awaited(later, index + 1)
    }
  }
}
