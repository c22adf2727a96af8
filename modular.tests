// Tests of private steps. Those in tests/ use the package as its callers do.

fn level_of(graph: Graph, nodes: [Int]) -> Level {
  Level(graph, nodes.map(node => Part.node(node)), nodes)
}

test "a level's mark and small graph come from the edges among its representatives" {
  // A path from 0 to 4, and a node that's linked to all of it.
  graph =
    Graph.from_edges(6, [(0, 1), (1, 2), (2, 3), (3, 4), (5, 0), (5, 1), (5, 2), (5, 3), (5, 4)])
  expect level_of(graph, [1, 2, 5]).kind is :linked
  expect level_of(graph, [0, 2, 4]).kind is :unlinked

  level = level_of(graph, [1, 2, 3, 4])
  expect level.kind == :irreducible([1, 2, 3, 4])
  expect level.quotient == Graph.from_edges(4, [(0, 1), (1, 2), (2, 3)])
}
