// One level of the hierarchy: its children, the small graph of how they relate, and its mark.

part of modular

// A node of the graph, or a level by its index in the tree's `levels`.
pub type Part = node(Int) | level(Int)

// Whether a level's children are all linked to each other, all unlinked, or can't be grouped. An
// irreducible level's path is in the original graph, and has a node from each of four children.
pub type Kind = linked | unlinked | irreducible(FourPath)

Kind is Shown {
  fn text(self) -> Text {
    match self {
      :linked => "fully linked"
      :unlinked => "fully unlinked"
      :irreducible([a, b, c, d]) => "irreducible (path {a}-{b}-{c}-{d})"
    }
  }
}

// A module of two or more nodes that cuts across no other module.
pub type Level {
  pub readonly kind: Kind,
  // The largest such modules inside it, and the nodes that are in none of those. They're in order
  // of their smallest nodes.
  pub readonly children: List<Part>,
  // The smallest node of each child.
  pub readonly representatives: List<Int>,
  // The small graph, whose node i stands for children[i]. Where it has an edge, every node of one
  // child is linked to every node of the other. Where it has none, no node is.
  pub readonly quotient: Graph,
}
  claim @children.size >= 2
  claim @representatives.size == @children.size and @quotient.node_count() == @children.size
  claim is_ascending(@representatives)
  // The mark is true of the small graph.
  claim (@kind is :linked) == @quotient.is_complete()
  claim (@kind is :unlinked) == @quotient.is_edgeless()
  claim if @kind is :irreducible(_) { @children.size >= 4 and @quotient.is_irreducible() }

// The mark and the small graph are read from the graph itself, and not taken from the refinement.
// `positions` is room to work in, with an entry for each node. All the levels share it, so that a
// small one doesn't take O(n) time.
fn Level.new(
  graph: Graph,
  take children: List<Part>,
  take representatives: List<Int>,
  edit positions: [Int],
) -> Level {
  require children.size >= 2, representatives.size == children.size
  require every node in representatives { 0 <= node < graph.node_count() }
  require every i in 1..representatives.size { representatives[i - 1] < representatives[i] }
  claim result.is_true_of(graph)

  quotient = graph.induced(representatives, edit positions)
  kind: Kind = if quotient.has_all_edges() {
    :linked
  } else if quotient.has_no_edges() {
    :unlinked
  } else {
    [a, b, c, d] = quotient.find_four_path() else panic("an irreducible graph has a four-node path")
    if not quotient.passes_irreducible_check([a, b, c, d]) { panic("no module was missed") }
    :irreducible([representatives[a], representatives[b], representatives[c], representatives[d]])
  }

  Level { kind, children, representatives, quotient }
}

// The graph on just these nodes, which are numbered by their positions.
fn Graph.induced(self, nodes: [Int], edit positions: [Int]) -> Graph {
  proved require is_ascending(nodes)
  claim result.is_induced(self, nodes)

  for at, node in nodes {
    invariant locates(positions, nodes[..at])

    positions[node] = at
  }

  Graph { rows: nodes.map(node => @neighbors_among(node, nodes, positions)) }
}

// The positions of a node's neighbors in a list. It goes through the shorter of the two lists,
// since a node with many neighbors may represent a long chain of small levels.
fn Graph.neighbors_among(self, node: Int, nodes: [Int], positions: [Int]) -> List<Int> {
  proved require is_ascending(nodes), locates(positions, nodes)
  claim is_ascending(result)
  claim every at: Int {
    result.has(at) == (0 <= at < nodes.size and @has_edge(node, nodes[at]))
  }

  neighbors = @neighbors(node)
  var found = List<Int>()
  if nodes.size <= neighbors.size {
    for at, other in nodes {
      if @are_linked(node, other) { found.push(at) }
    }
  } else {
    for done, neighbor in neighbors {
      invariant is_ascending(found)
      invariant every at: Int {
        found.has(at) == (0 <= at < nodes.size and neighbors[..done].has(nodes[at]))
      }

      at = positions[neighbor]
      if nodes.get(at) == neighbor { found.push(at) }
    }
  }

  found
}

fn Graph.has_all_edges(self) -> Bool {
  claim result == @is_complete()

  for a in 0..@node_count() {
    for b in 0..a {
      if not @are_linked(a, b) { return false }
    }
  }

  true
}

fn Graph.has_no_edges(self) -> Bool {
  claim result == @is_edgeless()

  for a, row in @rows {
    if row.first() is some(b) {
      prove @has_edge(a, b)
      return false
    }
  }

  true
}

// Two children are linked in the small graph exactly when their representatives are in the graph,
// and an irreducible level's path is a real one, through four representatives.
pub spec fn Level.is_true_of(self, graph: Graph) -> Bool {
  @quotient.is_induced(graph, @representatives)
    and if @kind is :irreducible(path) {
      graph.is_four_path(path) and every node in path { @representatives.has(node) }
    }
}

pub spec fn Graph.is_induced(self, graph: Graph, nodes: [Int]) -> Bool {
  @node_count() == nodes.size and every i in 0..nodes.size {
    every j in 0..nodes.size { @has_edge(i, j) == graph.has_edge(nodes[i], nodes[j]) }
  }
}

pub spec fn Graph.is_complete(self) -> Bool {
  every a in 0..@node_count() {
    every b in 0..@node_count() { a == b or @has_edge(a, b) }
  }
}

pub spec fn Graph.is_edgeless(self) -> Bool {
  every a in 0..@node_count() {
    every b in 0..@node_count() { not @has_edge(a, b) }
  }
}

// The entries of other nodes may be left from earlier levels.
spec fn locates(positions: [Int], nodes: [Int]) -> Bool {
  every at, node in nodes { positions.get(node) == at }
}
