// Sets of weighted nodes, and which of two is the better.

// The nodes are in no particular order.
pub data Selection { nodes: List<Int> = [], total: Int = 0 }

pub fn Selection.of(nodes: [Int], weights: [Int]) -> Selection {
  claim result.nodes == nodes and result.total == total_of(nodes, weights)

  Selection { nodes, total: nodes.sum(node => weights[node]) }
}

// The two mustn't share a node.
pub fn Selection.joined(self, other: Selection) -> Selection {
  Selection { nodes: @nodes + other.nodes, total: @total + other.total }
}

// The heavier set wins, and then the one with the smallest node that's in only one of them.
pub fn Selection.beats(self, other: Selection) -> Bool {
  claim if result { @total >= other.total } else { @total <= other.total }
  claim if @total == other.total {
    if result { wins_tie(@nodes, other.nodes) } else { wins_tie(other.nodes, @nodes) }
  }

  if @total != other.total { return @total > other.total }
  own = @smallest_outside(other) else return false
  other.smallest_outside(self) is not some(theirs) or own < theirs
}

fn Selection.smallest_outside(self, other: Selection) -> Int? {
  claim if result is some(smallest) { @nodes.has(smallest) and not other.nodes.has(smallest) }
  claim every node in @nodes {
    other.nodes.has(node) or (result is some(smallest) and smallest <= node)
  }

  @nodes.filter(node => not other.nodes.has(node)).min()
}

pub spec fn is_set(nodes: [Int]) -> Bool { nodes.all_distinct(node => node) }

pub spec fn weight_of(node: Int, weights: [Int]) -> Int { weights.get(node) else 0 }

pub spec fn total_of(nodes: [Int], weights: [Int]) -> Int {
  nodes.sum(node => weight_of(node, weights))
}

// The sets are the same, or the smallest node that's in only one of them is in the first.
pub spec fn wins_tie(these: [Int], those: [Int]) -> Bool {
  opaque

  every that in those {
    these.has(that) or any this in these { this < that and not those.has(this) }
  }
}

pub spec fn is_no_worse(these: [Int], those: [Int], weights: [Int]) -> Bool {
  total_of(these, weights) > total_of(those, weights)
    or (total_of(these, weights) == total_of(those, weights) and wins_tie(these, those))
}

pub proof fn ties_are_transitive(a: [Int], b: [Int], c: [Int]) {
  claim if wins_tie(a, b) and wins_tie(b, c) { wins_tie(a, c) }

  // Below this node, all three sets are the same.
  differing = (a + b + c).filter(node => not (a.has(node) and b.has(node) and c.has(node)))
  if wins_tie(a, b) and wins_tie(b, c) and differing.size > 0 {
    first = least(differing)

    prove a.has(first) and not c.has(first)
  }
}

spec fn least(nodes: [Int]) -> Int {
  require nodes.size > 0
  claim nodes.has(result) and every node in nodes { result <= node }

  last = nodes[nodes.size - 1]
  if nodes.size == 1 { last } else { min(least(nodes[..nodes.size - 1]), last) }
}

// A rival is in two parts, and each is matched by a set that shares no node with the other part.
pub proof fn ties_are_joined(a: [Int], b: [Int], rival_a: [Int], rival_b: [Int], rival: [Int]) {
  require every node in rival { rival_a.has(node) or rival_b.has(node) }
  require every node in a { not rival_b.has(node) }
  require every node in b { not rival_a.has(node) }
  claim if wins_tie(a, rival_a) and wins_tie(b, rival_b) { wins_tie(a + b, rival) }
}
