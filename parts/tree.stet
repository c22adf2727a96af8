// The hierarchy of a graph's modules.

part of modular

// A graph's modular decomposition. Its modules are the single nodes, the levels, and any set of
// the children of one linked or unlinked level.
pub type Tree {
  // It's none if the graph has no nodes, and a node if the graph has just one.
  pub readonly root: Part?,
  // The root is first, and each level comes before its children.
  pub readonly levels: List<Level>,
  // All the nodes, arranged so that each level's are next to each other.
  row: List<Int>,
  // Where each level's nodes are in the row.
  spans: List<Span>,
}

Tree is Equal

// Finds the hierarchy of a graph's modules, in O((n + m) log n) time for n nodes and m edges.
pub fn decompose(graph: Graph) -> Tree {
  claim every level in result.levels { level.is_true_of(graph) }

  Outline { root, families, spans, row } = Outline.of(Nesting.of(graph))
  var levels = List<Level>()
  for family in take families {
    invariant every level in levels { level.is_true_of(graph) }

    levels.push(Level(graph, take family.children, take family.representatives))
  }

  Tree { root, levels, row, spans }
}

pub fn Tree.node_count(self) -> Size { @row.size }

// The nodes in a part of this tree, in ascending order.
pub fn Tree.members(self, part: Part) -> List<Int> {
  match part {
    :node(node) => [node]
    :level(index) => @row[@spans[index].start..@spans[index].end].sorted()
  }
}
