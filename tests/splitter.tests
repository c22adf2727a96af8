import modular { Graph, Splitter }
import ./model

test "a rejected set comes with an outsider that tells two members apart" {
  graph = Graph.from_edges(4, [(0, 1), (0, 2), (2, 3)])
  expect graph.find_splitter([1, 2]) == Splitter { outsider: 3, linked: 2, missed: 1 }
  expect graph.find_splitter([2, 1]) == Splitter { outsider: 3, linked: 2, missed: 1 }
}

test "members may repeat, and edges among them don't matter" {
  graph = Graph.from_edges(4, [(0, 1), (0, 2), (0, 3), (1, 2)])
  expect graph.find_splitter([3, 1, 2, 1, 3]) is none
}

test "a member that isn't a node is refused, even if the set would be rejected anyway" {
  graph = Graph.from_edges(3, [(0, 1)])
  expect graph.find_splitter([1, 2, 3]) fails :no_such_node(3)
  expect graph.find_splitter([1, 3, 2]) fails :no_such_node(3)
  expect graph.find_splitter([-1]) fails :no_such_node(-1)
}

test "every set in every graph of up to five nodes is judged as the model judges it" {
  model.each_graph(5, plain => {
    graph = Graph.from_edges(plain.node_count, plain.edges)
    for set in 0..1 << plain.node_count {
      found = graph.find_splitter(plain.members(set))
      expect (found is none) == plain.is_module(set)
      if found is some(splitter) {
        expect not model.has(set, splitter.outsider)
        expect model.has(set, splitter.linked) and model.has(set, splitter.missed)
        expect plain.are_linked(splitter.outsider, splitter.linked)
        expect not plain.are_linked(splitter.outsider, splitter.missed)
      }
    }
  })
}
