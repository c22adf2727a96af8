// Proves that the rows' sizes add up to twice the number of edges. Each edge is in its smaller
// node's row as a later neighbor, and in its larger node's row as an earlier one.

part of modular

// How many of a node's neighbors are in from..to.
spec fn Graph.degree_within(self, node: Int, from: Int, to: Int) -> Int {
  if @rows.get(node) is some(row) { row.count(other => from <= other < to) } else { 0 }
}

// The number of edges whose smaller node is below this one.
spec fn Graph.edges_starting_below(self, end: Int) -> Int {
  range_list(0, end).sum(node => @degree_within(node, node + 1, @node_count()))
}

// The number of edges whose larger node is below this one.
spec fn Graph.edges_ending_below(self, end: Int) -> Int {
  range_list(0, end).sum(node => @degree_within(node, 0, node))
}

proof fn each_edge_is_in_two_rows(graph: Graph) {
  size = graph.node_count()
  claim graph.rows.sum(row => row.size) == 2 * graph.edges_starting_below(size)

  nodes = range_list(0, size)
  prove every a in nodes {
    graph.degree_within(a, a + 1, size) == nodes.sum(b => Int(a < b and graph.has_edge(a, b)))
  } by {
    row_is_counted(graph.rows[a], size, a + 1, size)
  }

  prove every b in nodes {
    graph.degree_within(b, 0, b) == nodes.sum(a => Int(a < b and graph.has_edge(a, b)))
  } by {
    row_is_counted(graph.rows[b], size, 0, b)
    sum_same(
      nodes,
      a => Int(graph.rows[b].has(a) and 0 <= a < b),
      a => Int(a < b and graph.has_edge(a, b)),
    )
  }

  sum_by_rows_or_columns(
    nodes,
    nodes,
    (a, b) => Int(a < b and graph.has_edge(a, b)),
    a => graph.degree_within(a, a + 1, size),
    b => graph.degree_within(b, 0, b),
  )
  neighbors_are_earlier_or_later(graph, size)
}

proof fn neighbors_are_earlier_or_later(graph: Graph, end: Int) {
  require 0 <= end <= graph.node_count()
  decreases end
  claim graph.rows[..end].sum(row => row.size)
    == graph.edges_starting_below(end) + graph.edges_ending_below(end)

  if end > 0 {
    neighbors_are_earlier_or_later(graph, end - 1)
    row_is_divided(graph.rows[end - 1], graph.node_count(), end - 1)
  }
}

proof fn row_is_divided(row: [Int], size: Int, node: Int) {
  require every other in row { 0 <= other < size and other != node }
  claim row.size
    == row.count(other => 0 <= other < node) + row.count(other => node + 1 <= other < size)
}

// Counting a row's items is the same as asking, of each node, whether the row has it.
proof fn row_is_counted(row: [Int], size: Int, from: Int, to: Int) {
  require is_ascending(row), every node in row { 0 <= node < size }
  decreases row.size
  claim row.count(node => from <= node < to)
    == range_list(0, size).sum(node => Int(row.has(node) and from <= node < to))

  if row.last() is some(last) {
    rest = row[..row.size - 1]
    row_is_counted(rest, size, from, to)
    sum_differs_at(
      range_list(0, size),
      last,
      node => Int(row.has(node) and from <= node < to),
      node => Int(rest.has(node) and from <= node < to),
    )
  }
}
