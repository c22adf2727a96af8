import modular { Graph, Twins }
import ./model

test "twins may be linked to each other or not" {
  graph = Graph.from_edges(7, [(0, 4), (0, 1), (4, 1), (1, 2), (2, 3), (2, 5), (2, 6)])
  expect graph.twins()
    == [Twins { nodes: [0, 4], are_linked: true }, Twins { nodes: [3, 5, 6], are_linked: false }]
}

test "a path of four has no twins" {
  expect Graph.from_edges(4, [(0, 1), (1, 2), (2, 3)]).twins().is_empty()
}

test "in every graph of up to five nodes, the twins are the nodes that can swap places" {
  model.each_graph(5, plain => {
    nodes = List.filled_by(plain.node_count, node => node)
    var expected = List<Twins>()
    for node in nodes {
      alike = nodes.filter(other => plain.can_swap(node, other))
      if alike.size >= 2 and alike[0] == node {
        expected.push(Twins { nodes: alike, are_linked: plain.are_linked(node, alike[1]) })
      }
    }

    expect Graph.from_edges(plain.node_count, plain.edges).twins() == expected
  })
}
