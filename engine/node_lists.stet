// Small jobs on lists of nodes.

import ../modular { is_ascending }

// Which nodes are in the list.
pub fn marks(node_count: Size, nodes: [Int]) -> List<Bool> {
  claim result.size == node_count and every node in nodes { 0 <= node < node_count }
  claim every node in 0..node_count { result[node] == nodes.has(node) }

  var is_listed = List.filled(node_count, false)
  for node in nodes { is_listed[node] = true }
  is_listed
}

// Looks for a node in an ascending list, in logarithmic time.
pub fn is_among(node: Int, nodes: [Int]) -> Bool {
  claim if is_ascending(nodes) { result == nodes.has(node) }

  at = nodes.partition_point(each => each < node)
  at < nodes.size and nodes[at] == node
}

// The smallest listed number that isn't one of the nodes 0..node_count.
pub fn smallest_unknown(node_count: Size, nodes: [Int]) -> Int? {
  claim match result {
    some(node) => nodes.has(node)
      and not 0 <= node < node_count
      and every other in nodes { 0 <= other < node_count or node <= other }
    none => every node in nodes { 0 <= node < node_count }
  }

  nodes.filter(node => not 0 <= node < node_count).min()
}
