// Divides a module into one of its nodes, the center, and the largest modules that leave it out.
//
// The parts that the center isn't linked to end up on its left, and the rest on its right. On each
// side, a part is never nearer to the center than one that shares a smaller module with the center.
// So every module of the hierarchy that has the center is a span of the row.

import ../modular { Graph }
import ./partition { Cut, Partition, Side, Span }

pub type Refiner {
  pub readonly partition: Partition,
  // The cuts whose two sides haven't yet been split by each other's nodes.
  cuts: List<Cut> = [],
  // For each node, its neighbors across the current cut. They're all empty between cuts.
  across: List<List<Int>>,
  // The nodes whose lists in `across` aren't empty.
  reached: List<Int> = [],
}

pub fn Refiner.new(node_count: Size) -> Refiner {
  Refiner { partition: Partition(node_count), across: List.filled(node_count, List<Int>()) }
}

// Refines a part that's a module of the graph, and returns the place of its center.
pub fn Refiner.refine(edit self, graph: Graph, whole: Span) -> Size {
  center_node = @partition.row[whole.start]

  // These cuts are left out of the queue. The center has nothing more to tell either side, and
  // the two sides are cut from each other below.
  var first_cuts = List<Cut>()
  @partition.split(graph.neighbors(center_node), whole, :right, edit first_cuts)
  @partition.split([center_node], whole, :right, edit first_cuts)

  center = @partition.place_of(center_node)
  @cuts.push(Cut {
    left: Span { ..whole, end: center },
    right: Span { ..whole, start: center + 1 },
  })

  while @cuts.pop() is some(cut) { @settle(graph, cut, center) }

  center
}

// Splits the parts on each side of a cut by the neighbors of each node on the other side.
//
// It only reads the edges of the smaller side. A node can be on that side just log n times, which
// is what bounds the time of the whole decomposition.
fn Refiner.settle(edit self, graph: Graph, cut: Cut, center: Size) {
  is_left_smaller = cut.left.size() <= cut.right.size()
  (small, large) = if is_left_smaller { (cut.left, cut.right) } else { (cut.right, cut.left) }

  for place in small.start..small.end {
    node = @partition.row[place]
    @partition.split(graph.neighbors(node), large, side_for(large, small, center), edit @cuts)
    if small.size() == 1 { return }  // A single node can't be split in turn.

    for neighbor in graph.neighbors(node) {
      if not large.has(@partition.place_of(neighbor)) { continue }
      if @across[neighbor].is_empty() { @reached.push(neighbor) }
      @across[neighbor].push(node)
    }
  }

  while @reached.pop() is some(node) {
    @partition.split(@across[node], small, side_for(small, large, center), edit @cuts)
    @across[node].clear()
  }
}

// Where a pivot's neighbors go in the parts of `region`, so that the parts stay in order.
//
// Say that a pivot tells two nodes of a part apart, and that only one of them is in some module
// with the center. If the pivot is further out, it's outside that module, so it sees the inner node
// as it sees the center. Otherwise the outer node sees the pivot as it sees the center. Both cases
// come to this: neighbors move toward the pivot on the center's left, and away from it on the
// right.
fn side_for(region: Span, pivots: Span, center: Size) -> Side {
  if (region.start > center) == (region.start > pivots.start) { :right } else { :left }
}
