import modular { Graph, Problem }
import random
import ./model

test "an edge may be given either way round, and more than once" {
  graph = Graph.from_edges(4, [(2, 0), (0, 1), (0, 2), (2, 0)])
  expect graph.node_count() == 4 and graph.edge_count() == 2
  expect graph.edges() == [(0, 1), (0, 2)]
  expect graph.neighbors(0) == [1, 2] and graph.neighbors(3).is_empty()
  expect graph.are_linked(2, 0) and not graph.are_linked(1, 2) and not graph.are_linked(0, 0)
  expect graph == Graph.from_edges(4, [(0, 1), (0, 2)])
}

test "every graph of up to five nodes lists and counts each edge once, however often it's given" {
  model.each_graph(5, plain => {
    graph = Graph.from_edges(plain.node_count, plain.edges.map(((a, b)) => (b, a)) + plain.edges)
    expect graph.edges() == plain.edges.sorted() and graph.edge_count() == plain.edges.size
  })
}

test "a node with no edges is still part of the graph" {
  expect Graph.from_edges(0, []).node_count() == 0
  expect Graph.from_edges(2, [(0, 1)]) != Graph.from_edges(3, [(0, 1)])
}

test "an edge has to join two different nodes of the graph" {
  expect Graph.from_edges(3, [(0, 1), (3, 1)]) fails :no_such_node(3)
  expect Graph.from_edges(3, [(0, -1)]) fails :no_such_node(-1)
  expect Graph.from_edges(0, [(0, 0)]) fails :no_such_node(0)
  expect Graph.from_edges(3, [(1, 1)]) fails :linked_to_itself(1)
}

test "a refusal names the node at fault, wherever its edge is in the list" {
  (edge, problem) = each(
    ((4, 1), Problem.no_such_node(4)),
    ((1, 4), Problem.no_such_node(4)),
    ((Int.min_value(), 0), Problem.no_such_node(Int.min_value())),
    ((5, 5), Problem.no_such_node(5)),
    ((0, 0), Problem.linked_to_itself(0)),
    ((3, 3), Problem.linked_to_itself(3)),
  )

  var edges: List<(Int, Int)> = [(0, 1), (2, 3)]
  edges.insert(each(0..=2), edge)
  expect Graph.from_edges(4, edges) fails Problem(found) and found == problem
}

test "a problem names its node" {
  expect "{Problem.no_such_node(7)}" == "the graph has no node 7"
  expect "{Problem.linked_to_itself(2)}" == "node 2 can't be linked to itself"
}

test "a rule is asked once about each pair, with the smaller node first" {
  var asked = List<(Int, Int)>()
  graph = Graph.from_rule(3, (a, b) => {
    asked.push((a, b))
    b == a + 1
  })

  expect asked == [(0, 1), (0, 2), (1, 2)]
  expect graph == Graph.from_edges(3, [(0, 1), (1, 2)])
}

test "every graph of up to five nodes can be built from its rule" {
  model.each_graph(5, plain => {
    graph = Graph.from_rule(plain.node_count, (a, b) => plain.are_linked(a, b))
    expect graph.node_count() == plain.node_count and graph.edges() == plain.edges.sorted()
  })
}

// The claims on from_rule leave out a rule that edits something, as this one does. The table isn't
// symmetric, so reading the wrong half of it would show.
test "a graph has the cells above its table's diagonal, and each is read once" (seed: u32) {
  var rng = random.new(seed)
  size = rng.below(150)
  cells = List.filled_by(size, _ => List.filled_by(size, _ => rng.below(2) == 0))
  var reads = List.filled(size, List.filled(size, 0))
  graph = Graph.from_rule(size, (a, b) => {
    reads[a][b] += 1
    cells[a][b]
  })

  expect graph.node_count() == size
  for a in 0..size {
    for b in 0..size {
      expect reads[a][b] == if a < b { 1 } else { 0 }
      expect graph.are_linked(a, b) == (a != b and cells[min(a, b)][max(a, b)])
    }
  }
}

data BlankCell {}

test "a rule's own failure reaches the caller" {
  expect Graph.from_rule(3, (_, b) => if b == 2 {
    fail BlankCell {}
  } else {
    true
  }) fails BlankCell {}
}
