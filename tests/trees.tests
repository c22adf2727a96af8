// Small trees and answers that several files of tests write out.

import modular { Choice, Graph, Tree }

pub fn tree_of(node_count: Size, edges: [(Int, Int)]) -> Tree {
  modular.decompose(Graph.from_edges(node_count, edges))
}

// A path through the nodes in order.
pub fn path_of(node_count: Size) -> Tree {
  tree_of(node_count, List.filled_by(node_count - 1, node => (node, node + 1)))
}

// A ring through the nodes in order.
pub fn ring_of(node_count: Size) -> Tree {
  tree_of(node_count, List.filled_by(node_count, node => (node, (node + 1) % node_count)))
}

// A path from 0 to 3, and a node 4 that stands where 1 does.
pub fn path_with_twin() -> Tree { tree_of(5, [(0, 1), (1, 2), (2, 3), (0, 4), (2, 4)]) }

pub fn choice(nodes: [Int], total: Int) -> Choice { Choice { nodes, total } }
