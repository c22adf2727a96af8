// Proves that the clashes which `choose` reads from a tree are those of its graph.

part of modular

// The nodes are in two children of a level that don't go together.
spec fn Tree.clash(self, a: Int, b: Int, together: Together) -> Bool {
  opaque

  any level in @levels { @clash_at(level, a, b, together) }
}

spec fn Tree.clash_at(self, level: Level, a: Int, b: Int, together: Together) -> Bool {
  any i in 0..level.children.size {
    any j in 0..level.children.size {
      level.quotient.clash(i, j, together)
        and @holds(level.children[i], a)
        and @holds(level.children[j], b)
    }
  }
}

spec fn Tree.holds_marked(self, part: Part, is_marked: [Bool]) -> Bool {
  any node in 0..is_marked.size { is_marked[node] and @holds(part, node) }
}

spec fn Tree.marked_width(self, level: Level, is_marked: [Bool]) -> Int {
  level.children.count(child => @holds_marked(child, is_marked))
}

spec fn Tree.has_clashes_of(self, graph: Graph, together: Together) -> Bool {
  every a in 0..graph.node_count() {
    every b in 0..graph.node_count() {
      @clash(a, b, together) == graph.clash(a, b, together)
        and @clash(b, a, together) == graph.clash(a, b, together)
    }
  }
}

// Going down from a level that holds both nodes, one level has them in different children.
proof fn clash_is_found(tree: Tree, graph: Graph, together: Together, index: Int, a: Int, b: Int) {
  require tree.is_nested(), tree.describes(graph), 0 <= index < tree.levels.size
  require tree.holds(:level(index), a), tree.holds(:level(index), b), graph.clash(a, b, together)
  decreases tree.levels.size - index
  claim tree.clash(a, b, together)

  prove tree.is_divided(index)

  (i, j) = (tree.child_with(index, a), tree.child_with(index, b))
  if i != j {
    small_graph_decides(tree, graph, index, i, j, a, b)
  } else if tree.levels[index].children[i] is :level(later) {
    clash_is_found(tree, graph, together, later, a, b)
  }
}

proof fn clash_is_real(tree: Tree, graph: Graph, together: Together, a: Int, b: Int) {
  require tree.is_tree_of(graph), 0 <= a < graph.node_count(), 0 <= b < graph.node_count()
  claim tree.clash(a, b, together) == graph.clash(a, b, together)

  if graph.clash(a, b, together) { clash_is_found(tree, graph, together, 0, a, b) }
  prove every index, level in tree.levels {
    if tree.clash_at(level, a, b, together) { graph.clash(a, b, together) }
  } by {
    prove tree.is_divided(index)
    children_are_related(tree, graph, index)
  }
}

proof fn clashes_are_real(tree: Tree, together: Together) {
  claim every graph: Graph {
    if tree.is_tree_of(graph) {
      tree.is_nested()
        and graph.node_count() == tree.node_count()
        and tree.has_clashes_of(graph, together)
    }
  } by {
    prove every a in 0..graph.node_count() {
      every b in 0..graph.node_count() { tree.clash(a, b, together) == graph.clash(a, b, together) }
    } by {
      clash_is_real(tree, graph, together, a, b)
    }
  }
}

proof fn widths_are_real(tree: Tree, is_open: [Bool]) {
  claim every question: Question {
    if question.has_open_nodes(is_open) {
      every level in tree.levels {
        tree.marked_width(level, is_open) == question.width_of(level, tree)
      }
    }
  }
}

spec fn Tree.is_in_any(self, node: Int, parts: [Part]) -> Bool {
  any part in parts { @holds(part, node) }
}

spec fn Tree.clash_with_any(
  self,
  level: Level,
  node: Int,
  others: [Int],
  together: Together,
) -> Bool {
  opaque

  any other in others { @clash_at(level, node, other, together) }
}

// The entries are right from this level on.
spec fn Tree.has_holders(self, holders: Holders, from: Int) -> Bool {
  holders.levels.size == @levels.size and every index in max(from, 0)..@levels.size {
    holders.levels[index] == @holds_marked(:level(index), holders.nodes)
  }
}

spec fn Holders.lists(self, part: Part) -> Bool {
  match part {
    :node(node) => @nodes.get(node) == true
    :level(index) => @levels.get(index) == true
  }
}

proof fn children_are_held(tree: Tree, holders: Holders, index: Int) {
  require tree.is_nested(), 0 <= index < tree.levels.size, tree.has_holders(holders, index + 1)

  children = tree.levels[index].children
  claim every child in children {
    holders.lists(child) == tree.holds_marked(child, holders.nodes)
  }

  claim tree.holds_marked(:level(index), holders.nodes)
    == any child in children { holders.lists(child) }

  prove tree.is_divided(index)
}

proof fn width_is_counted(tree: Tree, holders: Holders, index: Int) {
  require tree.is_nested(), 0 <= index < tree.levels.size, tree.has_holders(holders, 0)

  level = tree.levels[index]
  claim level.children.count(child => holders.lists(child))
    == tree.marked_width(level, holders.nodes)

  children_are_held(tree, holders, index)
}

proof fn clashing_children_are_found(
  tree: Tree,
  holders: Holders,
  index: Int,
  nodes: [Int],
  together: Together,
  is_held: [Bool],
  positions: [Int],
) {
  require tree.is_nested(), 0 <= index < tree.levels.size, tree.has_holders(holders, 0)
  require every node: Int { nodes.has(node) == (holders.nodes.get(node) == true) }

  level = tree.levels[index]

  require every at, child in level.children { is_held.get(at) == holders.lists(child) }
  require every at in positions { 0 <= at < level.children.size }
  require every at in 0..level.children.size {
    positions.has(at) == any other in 0..level.children.size {
      is_held.get(other) == true and level.quotient.clash(at, other, together)
    }
  }

  claim every node: Int {
    tree.clash_with_any(level, node, nodes, together)
      == any at in positions { tree.holds(level.children[at], node) }
  }

  children_are_held(tree, holders, index)
  prove every at, child in level.children { is_held.get(at) == tree.meets(child, nodes) }
  prove every node: Int {
    every at in positions {
      if tree.holds(level.children[at], node) { tree.clash_with_any(level, node, nodes, together) }
    }
  } by {
    prove any other, child in level.children {
      tree.meets(child, nodes) and level.quotient.clash(at, other, together)
    }

    prove any other in nodes { tree.clash_at(level, node, other, together) }
  }
}
