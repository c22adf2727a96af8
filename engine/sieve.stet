// Chooses pivots that divide an irreducible graph into single nodes, in O((n + m) log n) time. A
// pivot splits each part but its own by its neighbors.
//
// A node is a pivot again each time that its part has halved. So once none is waiting, every node
// outside the largest part has been a pivot since it left that part, which is therefore a module.
// This is the rule of McConnell and Spinrad (2000).

import ../modular { Graph }
import ./partition { Cut, Partition, Span }

pub type Sieve {
  pub readonly partition: Partition,
  // At each part's first place, its size when its nodes were last made to wait.
  sizes: List<Size>,
  waiting: Deque<Int> = Deque(),
  is_waiting: List<Bool>,
  // It's empty between pivots, and is kept to save an allocation.
  cuts: List<Cut> = [],
}

// Part 1 has the given nodes, and part 0 has the rest.
pub fn Sieve.new(node_count: Size, nodes: [Int]) -> Sieve {
  var sieve = Sieve {
    partition: Partition(node_count),
    sizes: List.filled(node_count, node_count),
    is_waiting: List.filled(node_count, false),
  }

  sieve.partition.split(nodes, Span { start: 0, end: node_count }, :left, edit sieve.cuts)
  sieve.follow_cuts()
  sieve
}

// Tries pivots until one splits something, and returns that one.
pub fn Sieve.split(edit self, graph: Graph) -> Int? {
  while @partition.part_count() < graph.node_count() {
    pivot = try @waiting.pop_front()
    @is_waiting[pivot] = false
    own = @partition.part_at(@partition.place_of(pivot))
    for region in [
      Span { start: 0, end: own.start },
      Span { start: own.end, end: graph.node_count() },
    ] {
      @partition.split(graph.neighbors(pivot), region, :left, edit @cuts)
    }

    if not @cuts.is_empty() {
      @follow_cuts()
      return pivot
    }
  }

  none
}

fn Sieve.follow_cuts(edit self) {
  while @cuts.pop() is some(cut) {
    size = @sizes[cut.left.start]
    for part in [cut.left, cut.right] {
      has_halved = 2 * part.size() <= size
      @sizes[part.start] = if has_halved { part.size() } else { size }
      if not has_halved { continue }
      for node in @partition.row[part.start..part.end] {
        if not replace(edit @is_waiting[node], true) { @waiting.push_back(node) }
      }
    }
  }
}
