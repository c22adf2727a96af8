// Tests of private steps. Those in tests/ use the package as its callers do.

import random
import ./tests/irreducible { Pattern }
import ./tests/model

fn level_of(graph: Graph, nodes: [Int]) -> Level {
  level_with(graph, nodes.map(node => Part.node(node)), nodes)
}

fn level_with(graph: Graph, children: [Part], representatives: [Int]) -> Level {
  var positions = List.filled(graph.node_count(), 0)
  Level(graph, children, representatives, edit positions)
}

test "a level's mark and small graph come from the edges among its representatives" {
  // A path from 0 to 4, and a node that's linked to all of it.
  graph =
    Graph.from_edges(6, [(0, 1), (1, 2), (2, 3), (3, 4), (5, 0), (5, 1), (5, 2), (5, 3), (5, 4)])
  expect level_of(graph, [1, 2, 5]).kind is :linked
  expect level_of(graph, [0, 2, 4]).kind is :unlinked

  level = level_of(graph, [1, 2, 3, 4])
  expect level.kind == :irreducible([1, 2, 3, 4])
  expect level.quotient == Graph.from_edges(4, [(0, 1), (1, 2), (2, 3)])
}

// A path from 3 to {0, 5} to {2, 4} to 1. Its row is [0, 5, 1, 2, 4, 3].
fn sample_tree() -> Tree {
  edges = [(3, 0), (3, 5), (0, 2), (0, 4), (5, 2), (5, 4), (2, 4), (2, 1), (4, 1)]
  decompose(Graph.from_edges(6, edges))
}

type Damage =
  | no_root
  | node_twice
  | node_missing
  | short_span
  | long_span
  | missing_span
  | shared_child
  | own_child
  | wrong_representative
  | stray_level

test "a tree whose levels don't nest fails its check" {
  var tree = sample_tree()
  expect tree.passes_nesting_check()
  match each(Damage.all) {
    :no_root => tree.root = none
    :node_twice => tree.row[1] = 0
    :node_missing => tree.row[1] = 6
    :short_span => tree.spans[1].end -= 1
    :long_span => tree.spans[1].end += 1
    :missing_span => tree.spans.truncate(2)
    :shared_child => tree.levels[0].children[1] = :node(5)
    :own_child => tree.levels[1].children[0] = :level(1)
    :wrong_representative => tree.levels[0].representatives[3] = 4
    :stray_level => {
      tree.levels.push(tree.levels[2])
      tree.spans.push(tree.spans[2])
    }
  }

  expect not tree.passes_nesting_check()
}

// Every path of the graph, in both directions.
fn four_paths(graph: Graph) -> List<FourPath> {
  var paths = List<FourPath>()
  for b in 0..graph.node_count() {
    for c in graph.neighbors(b) {
      for a in graph.neighbors(b).filter(node => not graph.are_linked(node, c)) {
        for d in graph.neighbors(c).filter(node => not graph.are_linked(node, b)) {
          if not graph.are_linked(a, d) { paths.push([a, b, c, d]) }
        }
      }
    }
  }

  paths
}

test "a graph of up to six nodes passes as irreducible exactly if it is, from any of its paths" {
  set_time_limit(120s)
  model.each_graph(6, plain => {
    graph = Graph.from_edges(plain.node_count, plain.edges)
    is_irreducible = plain.modules().size == plain.node_count + 1
    for path in four_paths(graph) {
      expect graph.passes_irreducible_check(path) == is_irreducible
    }
  })
}

test "a wide graph with one pair of twins doesn't pass as irreducible" (
  pattern: Pattern,
  seed: u32,
) {
  var rng = random.new(seed), edges = irreducible.edges(pattern, 120, edit rng)
  graph = Graph.from_edges(120, edges)
  path = graph.find_four_path() else panic("an irreducible graph has a four-node path")
  expect graph.passes_irreducible_check(path)

  original = if rng.below(2) == 0 { path[rng.below(4)] } else { rng.below(120) }
  for neighbor in graph.neighbors(original) { edges.push((neighbor, 120)) }
  if rng.below(2) == 0 { edges.push((original, 120)) }
  expect not Graph.from_edges(121, edges).passes_irreducible_check(path)
}

test "a level that's just more of its parent fails the check of marks, and no other" {
  graph = Graph.from_rule(3, (_, _) => true)
  var tree = decompose(graph)
  expect tree.passes_alternation_check()

  tree.levels = [level_with(graph, [:node(0), :level(1)], [0, 1]), level_of(graph, [1, 2])]
  tree.spans.push(Span { start: 1, end: 3 })
  expect tree.passes_nesting_check() and tree.expand() == graph
  expect not tree.passes_alternation_check()
}
