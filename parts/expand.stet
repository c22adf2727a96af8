// Rebuilds a graph from its tree.

part of modular

// The graph that the tree was made from. Each edge of a level's small graph becomes an edge from
// every node of one child to every node of the other.
pub fn Tree.expand(self) -> Graph {
  claim @describes(result)

  var edges = List<(Int, Int)>()
  for done, level in @levels {
    invariant every a: Int {
      every b: Int {
        lists_edge(edges, a, b) == any each in @levels[..done] { @joins(each, a, b) }
      }
    }

    @add_edges_of(level, edit edges)
  }

  Graph.from_edges(@node_count(), edges) catch _ { panic("a level's children share no nodes") }
}

fn Tree.add_edges_of(self, level: Level, edit edges: List<(Int, Int)>) {
  claim every a: Int {
    every b: Int {
      lists_edge(edges, a, b) == (lists_edge(old edges, a, b) or @joins(level, a, b))
    }
  }

  members = level.children.map(child => @members(child))
  links = level.quotient.edges()
  for done, (i, j) in links {
    invariant every a: Int {
      every b: Int {
        lists_edge(edges, a, b)
          == (lists_edge(old edges, a, b)
            or any link in links[..done] { is_across(members[link.0], members[link.1], a, b) })
      }
    }

    link_all(members[i], members[j], edit edges)
  }
}

fn link_all(these: [Int], those: [Int], edit edges: List<(Int, Int)>) {
  claim every a: Int {
    every b: Int {
      lists_edge(edges, a, b) == (lists_edge(old edges, a, b) or is_across(these, those, a, b))
    }
  }

  for this in these {
    for that in those { edges.push((this, that)) }
  }
}

// The graph has an edge exactly where some level of the tree joins two nodes.
pub spec fn Tree.describes(self, graph: Graph) -> Bool {
  graph.node_count() == @node_count() and every a in 0..@node_count() {
    every b in 0..@node_count() {
      graph.has_edge(a, b) == any level in @levels { @joins(level, a, b) }
    }
  }
}

// The two nodes are in children that the level's small graph links.
pub spec fn Tree.joins(self, level: Level, a: Int, b: Int) -> Bool {
  any i in 0..level.children.size {
    any j in 0..level.children.size {
      level.quotient.has_edge(i, j)
        and @holds(level.children[i], a)
        and @holds(level.children[j], b)
    }
  }
}

spec fn is_across(these: [Int], those: [Int], a: Int, b: Int) -> Bool {
  (these.has(a) and those.has(b)) or (these.has(b) and those.has(a))
}
