// The hierarchy of a graph's modules.

part of modular

// A graph's modular decomposition. Its modules are the single nodes, the levels, and any set of
// the children of one linked or unlinked level.
pub type Tree {
  // It's none if the graph has no nodes, and a node if the graph has just one.
  pub readonly root: Part?,
  // The root is first, and each level comes before its children.
  pub readonly levels: List<Level>,
  // All the nodes, arranged so that each level's are next to each other.
  row: List<Int>,
  // Where each level's nodes are in the row.
  spans: List<Span>,
}

Tree is Equal

// Finds the hierarchy of a graph's modules, in O((n + m) log n) time for n nodes and m edges.
pub fn decompose(graph: Graph) -> Tree {
  // These hold because each call checks its answer, and would panic before it gave a wrong one.
  claim result.expand() == graph
  claim result.describes(graph)
  claim result.is_nested() and result.is_breadth_first()

  // This sums up the last two claims, in the form that `choose` asks for. It's opaque, so both
  // forms are given, and a caller's proof needn't look inside it to get from one to the other.
  claim result.is_tree_of(graph)

  claim result.is_whole(graph) and result.shows_all_modules(graph)
  claim every level in result.levels { result.relates_children(level, graph) }
  claim every level in result.levels { result.is_represented(level) and result.spreads_path(level) }

  claim every level in result.levels { level.is_true_of(graph) }

  Outline { root, families, spans, row } = Outline.of(Nesting.of(graph))
  var levels = List<Level>(), positions = List.filled(graph.node_count(), 0)
  for family in take families {
    // allow(slow-guard): nothing is proved of the outline, and this reads each family just once.
    levels.push(Level(graph, take family.children, take family.representatives, edit positions))
  }

  tree = Tree { root, levels, row, spans }
  if not tree.passes_nesting_check() { panic("each level is divided among its children") }
  if not tree.passes_alternation_check() { panic("no level is just more of its parent") }
  if tree.expand() != graph { panic("a tree expands to the graph that it was made from") }
  proof hierarchy_is_whole(tree, graph)
  prove every index, level in tree.levels {
    tree.relates_children(level, graph) and tree.is_represented(level) and tree.spreads_path(level)
  } by {
    representatives_are_smallest(tree, index)
    path_is_spread(tree, graph, index)
    children_are_related(tree, graph, index)
  }

  tree
}

pub fn Tree.node_count(self) -> Size { @row.size }

// The nodes in a part of this tree, in ascending order.
pub fn Tree.members(self, part: Part) -> List<Int> {
  require match part {
    :node(node) => 0 <= node < @node_count()
    :level(index) => 0 <= index < @levels.size
  }

  claim every node: Int { result.has(node) == @holds(part, node) }
  claim result.is_sorted()

  // The order is strict in any tree that `decompose` returns, so no node is listed twice.
  claim if @is_nested() { is_ascending(result) }

  match part {
    :node(node) => [node]
    :level(index) => @row[@spans[index].start..@spans[index].end].sorted()
  }
}

// What `members` lists.
pub spec fn Tree.holds(self, part: Part, node: Int) -> Bool {
  match part {
    :node(only) => node == only
    :level(index) => @spans.get(index) is some(span)
      and span.start <= span.end <= @row.size
      and @row[span.start..span.end].has(node)
  }
}

// The tree doesn't depend on the order of the edges, on which way round they are, or on repeats.
pub proof fn edge_order_is_ignored(node_count: Size, these: [(Int, Int)], those: [(Int, Int)]) {
  require every edge in these { lists_edge(those, edge.0, edge.1) }
  require every edge in those { lists_edge(these, edge.0, edge.1) }
  claim if Graph.from_edges(node_count, these) returns this
      and Graph.from_edges(node_count, those) returns that {
    this == that and if decompose(this) returns tree { decompose(that) == tree }
  }

  if Graph.from_edges(node_count, these) returns this
      and Graph.from_edges(node_count, those) returns that {
    same_edges_are_equal(this, that)
  }
}
