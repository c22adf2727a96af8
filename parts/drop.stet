// Drops nodes from a tree.
//
// Pruning the levels wouldn't be enough, since nodes that only a dropped one told apart now form a
// module. So the graph that remains is decomposed again.

part of modular

// What a drop leaves. Node i of its tree was node old_numbers[i], and that list is ascending.
pub data Remainder { tree: Tree, old_numbers: List<Int> }

// A new tree without these nodes, which may be in any order, and may repeat. The others are
// numbered from 0 again, in their old order. It fails with the smallest listed node that isn't in
// this tree.
//
// However few nodes go, it costs about as much as `decompose` did, so drop many in one call.
pub fn Tree.drop(self, nodes: [Int]) -> Remainder fails Problem {
  claim succeeds == every node in nodes { 0 <= node < @node_count() }
  claim if fails {
    fails :no_such_node(node)
      and nodes.has(node)
      and not 0 <= node < @node_count()
      and every other in nodes { 0 <= other < @node_count() or node <= other }
  }

  // The list has each node that wasn't dropped once, and the new tree has a node for each.
  claim if succeeds {
    is_ascending(result.old_numbers) and every node: Int {
      result.old_numbers.has(node) == (0 <= node < @node_count() and not nodes.has(node))
    }
  }

  claim if succeeds {
    result.tree.node_count() == result.old_numbers.size and result.tree.is_nested()
  }

  // Two remaining nodes are linked exactly when they were before.
  claim if succeeds {
    result.tree.expand().is_induced(@expand(), result.old_numbers)
  }

  // It's the tree of the graph that remains, so all that's claimed of `decompose` is true of it.
  claim every graph: Graph {
    if succeeds and graph.is_induced(@expand(), result.old_numbers) {
      decompose(graph) returns _ and result.tree == decompose(graph)
    }
  }

  if smallest_unknown(@node_count(), nodes) is some(node) { fail :no_such_node(node) }

  is_dropped = marks(@node_count(), nodes)
  old_numbers = List.filled_by(@node_count(), node => node).filter(node => not is_dropped[node])
  var positions = List.filled(@node_count(), 0)
  remaining = @expand().induced(old_numbers, edit positions)
  prove every graph: Graph {
    if graph.is_induced(@expand(), old_numbers) { identical(graph, remaining) }
  } by {
    same_edges_are_equal(graph, remaining)
  }

  Remainder { tree: decompose(remaining), old_numbers }
}

pub proof fn dropping_nothing_changes_nothing(graph: Graph) {
  claim if decompose(graph) returns tree and tree.drop([]) returns left { left.tree == tree }
}
