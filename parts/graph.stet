// Undirected graphs, and the ways to build one.

part of modular

// An undirected graph whose nodes are numbered from 0. Two graphs are equal if they have the same
// nodes and the same edges.
pub type Graph { rows: List<List<Int>> }
  // Each node has a row of its neighbors, in ascending order.
  claim every row in @rows { is_ascending(row) }
  // An edge joins two different nodes, and is in both of their rows.
  claim every a in 0..@rows.size {
    every b in @rows[a] { 0 <= b < @rows.size and b != a and @rows[b].has(a) }
  }

Graph is Equal

pub type Problem = no_such_node(Int) | linked_to_itself(Int)

Problem is Shown {
  fn text(self) -> Text {
    match self {
      :no_such_node(node) => "the graph has no node {node}"
      :linked_to_itself(node) => "node {node} can't be linked to itself"
    }
  }
}

// Builds a graph with the nodes 0..node_count. An edge may be given either way round, and more than
// once. One from a node to itself is refused, since a tree has no place for it and would lose it.
pub fn Graph.from_edges(node_count: Size, edges: [(Int, Int)]) -> Graph fails Problem {
  claim never panics
  claim terminates
  claim succeeds == every edge in edges { is_edge_among(node_count, edge.0, edge.1) }
  claim if succeeds { result.node_count() == node_count }
  claim if succeeds {
    every a in 0..node_count {
      every b in 0..node_count { result.has_edge(a, b) == lists_edge(edges, a, b) }
    }
  }

  // A refusal names a node that's really at fault.
  claim if fails :no_such_node(node) {
    not 0 <= node < node_count and any edge in edges { edge.0 == node or edge.1 == node }
  }

  claim if fails :linked_to_itself(node) { 0 <= node < node_count and edges.has((node, node)) }

  var rows = List.filled(node_count, List<Int>())
  for at, (a, b) in edges {
    invariant every x in 0..node_count {
      every y: Int { rows[x].has(y) == lists_edge(edges[..at], x, y) }
    }

    if not 0 <= a < node_count { fail :no_such_node(a) }
    if not 0 <= b < node_count { fail :no_such_node(b) }
    if a == b { fail :linked_to_itself(a) }
    rows[a].push(b)
    rows[b].push(a)
  }

  for node in 0..node_count {
    invariant every x in 0..node { is_ascending(rows[x]) }

    sort_distinct(edit rows[node])
  }

  Graph { rows }
}

// Builds a graph from a compatibility table or any other rule about pairs. The rule is asked once
// about each pair, with the smaller node first.
pub fn Graph.from_rule<E>(node_count: Size, are_linked: fn(Int, Int) -> Bool fails E) -> Graph
    fails E {
  claim succeeds == every b in 0..node_count {
    every a in 0..b { are_linked(a, b) succeeds }
  }

  claim if succeeds { result.node_count() == node_count }
  claim if succeeds {
    every b in 0..node_count {
      every a in 0..b {
        result.has_edge(a, b) == are_linked(a, b) and result.has_edge(b, a) == are_linked(a, b)
      }
    }
  }

  var edges = List<(Int, Int)>()
  for a in 0..node_count {
    invariant every edge in edges { 0 <= edge.0 < edge.1 < node_count and edge.0 < a }
    invariant every y in 0..node_count {
      every x in 0..min(a, y) {
        are_linked(x, y) succeeds and edges.has((x, y)) == are_linked(x, y)
      }
    }

    for b in a + 1..node_count {
      invariant every edge in edges { 0 <= edge.0 < edge.1 < node_count and edge < (a, b) }
      invariant every y in 0..node_count {
        every x in 0..y {
          if (x, y) < (a, b) {
            are_linked(x, y) succeeds and edges.has((x, y)) == are_linked(x, y)
          }
        }
      }

      if are_linked(a, b) { edges.push((a, b)) }
    }
  }

  Graph.from_edges(node_count, edges) catch _ { panic("each pair is two different nodes") }
}

pub fn Graph.node_count(self) -> Size { @rows.size }

pub fn Graph.edge_count(self) -> Int {
  claim result == @edges().size

  proof each_edge_is_in_two_rows(self)
  @rows.sum(row => row.size) / 2
}

// The nodes that are linked to this one, in ascending order.
pub fn Graph.neighbors(self, node: Int) -> [Int] {
  require 0 <= node < @node_count()
  claim never panics
  claim terminates
  claim is_ascending(result)
  claim every other: Int { result.has(other) == @has_edge(node, other) }

  @rows[node]
}

pub fn Graph.are_linked(self, a: Int, b: Int) -> Bool {
  require 0 <= a < @node_count(), 0 <= b < @node_count()
  claim never panics
  claim terminates
  claim result == @has_edge(a, b)

  is_among(b, @rows[a])
}

// Each edge once, with its smaller node first, in ascending order.
pub fn Graph.edges(self) -> List<(Int, Int)> {
  claim never panics
  claim terminates
  claim every edge in result { edge.0 < edge.1 and @has_edge(edge.0, edge.1) }
  claim every a in 0..@node_count() {
    every b in a..@node_count() {
      if @has_edge(a, b) { result.has((a, b)) }
    }
  }

  // The order is strict, so no edge is listed twice.
  claim are_in_order(result)
  claim result.size == @edges_starting_below(@node_count())

  var edges = List<(Int, Int)>()
  for a, row in @rows {
    invariant edges.size == @edges_starting_below(a)

    for at, b in row {
      invariant edges.size
        == @edges_starting_below(a) + row[..at].count(other => a + 1 <= other < @node_count())
      invariant every edge in edges { edge.0 < a or (edge.0 == a and row[..at].has(edge.1)) }

      if a < b { edges.push((a, b)) }
    }
  }

  edges
}

fn sort_distinct(edit nodes: List<Int>) {
  claim is_ascending(nodes)
  claim every node: Int { nodes.has(node) == (old nodes).has(node) }

  nodes.sort()
  nodes.dedup()
}

// What the claims mean by an edge. It's false of numbers that aren't nodes.
pub spec fn Graph.has_edge(self, a: Int, b: Int) -> Bool {
  0 <= a < @rows.size and any neighbor in @rows[a] { neighbor == b }
}

pub spec fn is_edge_among(node_count: Int, a: Int, b: Int) -> Bool {
  0 <= a < node_count and 0 <= b < node_count and a != b
}

pub spec fn lists_edge(edges: [(Int, Int)], a: Int, b: Int) -> Bool {
  any edge in edges {
    (edge.0 == a and edge.1 == b) or (edge.0 == b and edge.1 == a)
  }
}

pub spec fn are_in_order(edges: [(Int, Int)]) -> Bool {
  every j in 0..edges.size {
    every i in 0..j { edges[i] < edges[j] }
  }
}

pub spec fn is_ascending(nodes: [Int]) -> Bool {
  every j in 0..nodes.size {
    every i in 0..j { nodes[i] < nodes[j] }
  }
}

proof fn ascending_lists_agree(a: List<Int>, b: List<Int>) {
  require is_ascending(a), is_ascending(b)
  require every node in a { b.has(node) }
  require every node in b { a.has(node) }
  claim a == b
}

proof fn same_edges_are_equal(this: Graph, that: Graph) {
  require this.node_count() == that.node_count()
  require every a in 0..this.node_count() {
    every b in 0..this.node_count() { this.has_edge(a, b) == that.has_edge(a, b) }
  }

  claim identical(this, that)

  prove every a in 0..this.node_count() { this.rows[a] == that.rows[a] } by {
    ascending_lists_agree(this.rows[a], that.rows[a])
  }
}
