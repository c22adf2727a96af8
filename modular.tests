// Tests of private steps. Those in tests/ use the package as its callers do.

fn level_of(graph: Graph, nodes: [Int]) -> Level {
  Level(graph, nodes.map(node => Part.node(node)), nodes)
}

test "a level's mark and small graph come from the edges among its representatives" {
  // A path from 0 to 4, and a node that's linked to all of it.
  graph =
    Graph.from_edges(6, [(0, 1), (1, 2), (2, 3), (3, 4), (5, 0), (5, 1), (5, 2), (5, 3), (5, 4)])
  expect level_of(graph, [1, 2, 5]).kind is :linked
  expect level_of(graph, [0, 2, 4]).kind is :unlinked

  level = level_of(graph, [1, 2, 3, 4])
  expect level.kind == :irreducible([1, 2, 3, 4])
  expect level.quotient == Graph.from_edges(4, [(0, 1), (1, 2), (2, 3)])
}

// A path from 3 to {0, 5} to {2, 4} to 1. Its row is [0, 5, 1, 2, 4, 3].
fn sample_tree() -> Tree {
  edges = [(3, 0), (3, 5), (0, 2), (0, 4), (5, 2), (5, 4), (2, 4), (2, 1), (4, 1)]
  decompose(Graph.from_edges(6, edges))
}

type Damage =
  | no_root
  | node_twice
  | node_missing
  | short_span
  | long_span
  | missing_span
  | shared_child
  | own_child
  | wrong_representative
  | stray_level

test "a tree whose levels don't nest fails its check" {
  var tree = sample_tree()
  expect tree.passes_nesting_check()
  match each(Damage.all) {
    :no_root => tree.root = none
    :node_twice => tree.row[1] = 0
    :node_missing => tree.row[1] = 6
    :short_span => tree.spans[1].end -= 1
    :long_span => tree.spans[1].end += 1
    :missing_span => tree.spans.truncate(2)
    :shared_child => tree.levels[0].children[1] = :node(5)
    :own_child => tree.levels[1].children[0] = :level(1)
    :wrong_representative => tree.levels[0].representatives[3] = 4
    :stray_level => {
      tree.levels.push(tree.levels[2])
      tree.spans.push(tree.spans[2])
    }
  }

  expect not tree.passes_nesting_check()
}
