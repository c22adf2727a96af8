// Sets of weighted nodes, and which of two is the better.

// The nodes are in no particular order.
pub data Selection { nodes: List<Int> = [], total: Int = 0 }

pub fn Selection.of(nodes: [Int], weights: [Int]) -> Selection {
  Selection { nodes, total: nodes.sum(node => weights[node]) }
}

// The two mustn't share a node.
pub fn Selection.joined(self, other: Selection) -> Selection {
  Selection { nodes: @nodes + other.nodes, total: @total + other.total }
}

// The heavier set wins, and then the one with the smallest node that's in only one of them.
pub fn Selection.beats(self, other: Selection) -> Bool {
  if @total != other.total { return @total > other.total }
  own = @smallest_outside(other) else return false
  other.smallest_outside(self) is not some(theirs) or own < theirs
}

fn Selection.smallest_outside(self, other: Selection) -> Int? {
  @nodes.filter(node => not other.nodes.has(node)).min()
}
