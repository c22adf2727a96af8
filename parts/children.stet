// Proves that what's true of a level's representatives is true of its whole children.

part of modular

// Where the small graph has an edge, every node of one child is linked to every node of the other.
// Where it has none, no node is.
pub spec fn Tree.relates_children(self, level: Level, graph: Graph) -> Bool {
  every i in 0..level.children.size {
    every j in 0..level.children.size {
      every a: Int {
        every b: Int {
          if i != j and @holds(level.children[i], a) and @holds(level.children[j], b) {
            graph.has_edge(a, b) == level.quotient.has_edge(i, j)
          }
        }
      }
    }
  }
}

// Each representative is the smallest node of its child.
pub spec fn Tree.is_represented(self, level: Level) -> Bool {
  every i, child in level.children {
    @holds(child, level.representatives[i]) and every node: Int {
      if @holds(child, node) { level.representatives[i] <= node }
    }
  }
}

// Each node of an irreducible level's path is in one of its children, and no child has two.
pub spec fn Tree.spreads_path(self, level: Level) -> Bool {
  if level.kind is :irreducible(path) {
    (every node in path {
      any child in level.children { @holds(child, node) }
    })
      and every child in level.children {
        every j in 0..4 {
          every i in 0..j { not (@holds(child, path[i]) and @holds(child, path[j])) }
        }
      }
  }
}

// The nodes a and b are in different children of the level.
pub spec fn Tree.separates(self, index: Int, a: Int, b: Int) -> Bool {
  0 <= index < @levels.size
    and @holds(:level(index), a)
    and @holds(:level(index), b)
    and @child_with(index, a) != @child_with(index, b)
}

// The position of the child that holds a node, or -1.
pub spec fn Tree.child_with(self, index: Int, node: Int) -> Int {
  require 0 <= index < @levels.size

  @levels[index].children.find_where(child => @holds(child, node)) else -1
}

spec fn Tree.parent_of(self, index: Int) -> Int {
  @levels.find_where(level => level.children.has(:level(index))) else -1
}

spec fn Tree.is_within(self, inner: Part, outer: Part) -> Bool {
  every node: Int {
    if @holds(inner, node) { @holds(outer, node) }
  }
}

proof fn finds_child(tree: Tree, index: Int, node: Int) {
  require tree.is_nested(), 0 <= index < tree.levels.size, tree.holds(:level(index), node)

  children = tree.levels[index].children
  at = tree.child_with(index, node)
  claim 0 <= at < children.size and tree.holds(children[at], node)
  claim every other in 0..children.size { other == at or not tree.holds(children[other], node) }
}

proof fn finds_parent(tree: Tree, index: Int) {
  require tree.is_nested(), 0 < index < tree.levels.size

  parent = tree.parent_of(index)
  claim 0 <= parent < index and tree.levels[parent].children.has(:level(index))
  claim tree.is_within(:level(index), :level(parent))
}

proof fn holds_only_nodes(tree: Tree, index: Int) {
  require tree.is_nested(), 0 <= index < tree.levels.size
  decreases index
  claim every node: Int {
    if tree.holds(:level(index), node) { 0 <= node < tree.node_count() }
  }

  if index > 0 { holds_only_nodes(tree, tree.parent_of(index)) }
}

// If two levels share a node, the later one is inside a single child of the earlier.
proof fn later_level_is_inside(tree: Tree, outer: Int, inner: Int, node: Int) {
  require tree.is_nested(), 0 <= outer < inner < tree.levels.size
  require tree.holds(:level(outer), node), tree.holds(:level(inner), node)
  decreases inner

  at = tree.child_with(outer, node)
  claim 0 <= at < tree.levels[outer].children.size
  claim tree.levels[outer].children[at] is :level(child) and child <= inner
  claim tree.is_within(:level(inner), tree.levels[outer].children[at])

  finds_child(tree, outer, node)
  finds_parent(tree, inner)
  parent = tree.parent_of(inner)
  if outer < parent { later_level_is_inside(tree, outer, parent, node) }
  if parent < outer {
    later_level_is_inside(tree, parent, outer, node)
    finds_child(tree, parent, node)
  }
}

// No other level joins nodes from two children of this one, so its small graph decides.
proof fn small_graph_decides(tree: Tree, graph: Graph, index: Int, i: Int, j: Int, a: Int, b: Int) {
  require tree.is_nested(), tree.describes(graph), 0 <= index < tree.levels.size

  level = tree.levels[index]

  require 0 <= i < level.children.size, 0 <= j < level.children.size, i != j
  require tree.holds(level.children[i], a), tree.holds(level.children[j], b)

  claim graph.has_edge(a, b) == level.quotient.has_edge(i, j)

  holds_only_nodes(tree, index)
  finds_child(tree, index, a)
  finds_child(tree, index, b)
  prove tree.joins(level, a, b) == level.quotient.has_edge(i, j)
  prove every other in 0..tree.levels.size {
    if other != index { not tree.joins(tree.levels[other], a, b) }
  } by {
    prove tree.holds(:level(other), a) and tree.holds(:level(other), b)
    finds_child(tree, other, b)
    if other < index { later_level_is_inside(tree, other, index, a) }
    if index < other { later_level_is_inside(tree, index, other, a) }
  }
}

proof fn children_are_related(tree: Tree, graph: Graph, index: Int) {
  require tree.is_nested(), tree.describes(graph), 0 <= index < tree.levels.size
  claim tree.relates_children(tree.levels[index], graph)

  level = tree.levels[index]
  prove every i in 0..level.children.size {
    every j in 0..level.children.size {
      every a: Int {
        every b: Int {
          if i != j and tree.holds(level.children[i], a) and tree.holds(level.children[j], b) {
            graph.has_edge(a, b) == level.quotient.has_edge(i, j)
          }
        }
      }
    }
  } by {
    small_graph_decides(tree, graph, index, i, j, a, b)
  }
}

proof fn representatives_are_smallest(tree: Tree, index: Int) {
  require tree.is_nested(), 0 <= index < tree.levels.size
  decreases tree.levels.size - index

  level = tree.levels[index]
  claim tree.is_represented(level)
  claim every node: Int {
    if tree.holds(:level(index), node) { level.representatives[0] <= node }
  }

  prove tree.is_divided(index)
  prove every i, child in level.children {
    every node: Int {
      if tree.holds(child, node) { level.representatives[i] <= node }
    }
  } by {
    if child is :level(later) { representatives_are_smallest(tree, later) }
  }
}

proof fn path_is_spread(tree: Tree, graph: Graph, index: Int) {
  require tree.is_nested(), 0 <= index < tree.levels.size, tree.levels[index].is_true_of(graph)
  claim tree.spreads_path(tree.levels[index])

  level = tree.levels[index]
  prove tree.is_divided(index)
  prove every i, child in level.children {
    every node in level.representatives {
      tree.holds(child, node) == (node == level.representatives[i])
    }
  }
}
