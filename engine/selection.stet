// Sets of weighted nodes, and which of two is the better. In the proofs, a rival is any set that a
// chosen one is compared with.

// The nodes are in no particular order.
pub data Selection { nodes: List<Int> = [], total: Int = 0 }

pub fn Selection.of(nodes: [Int], weights: [Int]) -> Selection {
  claim result.nodes == nodes and result.total == total_of(nodes, weights)

  Selection { nodes, total: nodes.sum(node => weights[node]) }
}

// The two mustn't share a node.
pub fn Selection.joined(self, other: Selection) -> Selection {
  Selection { nodes: @nodes + other.nodes, total: @total + other.total }
}

pub spec fn is_set(nodes: [Int]) -> Bool { nodes.all_distinct(node => node) }

pub spec fn weight_of(node: Int, weights: [Int]) -> Int { weights.get(node) else 0 }

pub spec fn total_of(nodes: [Int], weights: [Int]) -> Int {
  nodes.sum(node => weight_of(node, weights))
}

// The sets are the same, or the smallest node that's in only one of them is in the first.
pub spec fn wins_tie(these: [Int], those: [Int]) -> Bool {
  opaque

  every that in those {
    these.has(that) or any this in these { this < that and not those.has(this) }
  }
}

pub spec fn is_no_worse(these: [Int], those: [Int], weights: [Int]) -> Bool {
  total_of(these, weights) > total_of(those, weights)
    or (total_of(these, weights) == total_of(those, weights) and wins_tie(these, those))
}

// A rival is in two parts, and each is matched by a set that shares no node with the other part.
pub proof fn ties_are_joined(a: [Int], b: [Int], rival_a: [Int], rival_b: [Int], rival: [Int]) {
  require every node in rival { rival_a.has(node) or rival_b.has(node) }
  require every node in a { not rival_b.has(node) }
  require every node in b { not rival_a.has(node) }
  claim if wins_tie(a, rival_a) and wins_tie(b, rival_b) { wins_tie(a + b, rival) }
}

// Nodes that weigh nothing or less can be dropped from a set, and the others added, at no loss.
pub proof fn total_is_at_most(these: [Int], those: [Int], weights: [Int]) {
  require is_set(these), every node in these { those.has(node) or weight_of(node, weights) <= 0 }
  require is_set(those), every node in those { these.has(node) or weight_of(node, weights) >= 0 }
  decreases these.size
  claim total_of(these, weights) <= total_of(those, weights)

  if these.last() is some(last) {
    rest = these[..these.size - 1]
    if those.find(last) is some(at) {
      total_is_at_most(rest, those.without(at), weights)
    } else {
      total_is_at_most(rest, those, weights)
    }
  }
}
