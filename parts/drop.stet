// Drops nodes from a tree.
//
// Pruning the levels wouldn't be enough, since nodes that only a dropped one told apart now form a
// module. So the graph that remains is decomposed again.

part of modular

// What a drop leaves. Node i of its tree was node old_numbers[i], and that list is ascending.
pub data Remainder { tree: Tree, old_numbers: List<Int> }

// A new tree without these nodes, which may be in any order, and may repeat. The others are
// numbered from 0 again, in their old order. It fails with the smallest listed node that isn't in
// this tree.
//
// However few nodes go, it costs about as much as `decompose` did, so drop many in one call.
pub fn Tree.drop(self, nodes: [Int]) -> Remainder fails Problem {
  if nodes.filter(each => not 0 <= each < @node_count()).min() is some(node) {
    fail :no_such_node(node)
  }

  is_dropped = marks(@node_count(), nodes)
  old_numbers = List.filled_by(@node_count(), node => node).filter(node => not is_dropped[node])
  var positions = List.filled(@node_count(), 0)
  remaining = @expand().induced(old_numbers, edit positions)
  Remainder { tree: decompose(remaining), old_numbers }
}
