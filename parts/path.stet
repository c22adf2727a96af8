// Finds the four-node path that's the evidence for an irreducible level.

part of modular

// Four nodes, each linked to the next, with no other edge among them. They can't be divided into
// two sets that are fully linked to each other, or fully unlinked.
pub type FourPath = [Int; 4]

// Finds a path in an irreducible graph, in O(m log n) time. In another graph it may miss one.
//
// Start from a node with the fewest neighbors, and call a node far if it isn't linked to that one.
// Some far nodes are linked to each other, or else each would be a twin of the start. A connected
// set of them isn't a module, so one of the start's neighbors tells the ends of an edge in it
// apart. That's also true of one of the edges that a search follows, so the others needn't be
// tried.
fn Graph.find_four_path(self) -> FourPath? {
  claim if result is some(path) { @is_four_path(path) }

  start = try @rows.find_min_by(row => row.size)
  var is_unseen = List.filled_by(@node_count(), node => @is_far(start, node))
  var stack = List<Int>()
  for seed in 0..@node_count() {
    invariant @are_far(start, is_unseen, stack)

    if replace(edit is_unseen[seed], false) { stack.push(seed) }
    while stack.pop() is some(node) {
      for next in @neighbors(node) {
        if not replace(edit is_unseen[next], false) { continue }
        if @path_ending_in(start, node, next) is some(path) { return path }
        stack.push(next)
      }
    }
  }

  none
}

fn Graph.is_far(self, start: Int, node: Int) -> Bool {
  node != start and not @are_linked(start, node)
}

// A path from the start whose last edge joins the far nodes a and b, either way round.
fn Graph.path_ending_in(self, start: Int, a: Int, b: Int) -> FourPath? {
  proved require @has_edge(a, b) and not @has_edge(start, a) and not @has_edge(start, b)
  claim if result is some(path) { @is_four_path(path) }

  near = try @neighbors(start).first_where(node => @are_linked(node, a) != @are_linked(node, b))
  if @are_linked(near, a) { [start, near, a, b] } else { [start, near, b, a] }
}

// It follows that the four nodes are all different.
pub spec fn Graph.is_four_path(self, path: FourPath) -> Bool {
  @has_edge(path[0], path[1])
    and @has_edge(path[1], path[2])
    and @has_edge(path[2], path[3])
    and not @has_edge(path[0], path[2])
    and not @has_edge(path[1], path[3])
    and not @has_edge(path[0], path[3])
}

// The search only ever holds nodes that aren't linked to the start.
spec fn Graph.are_far(self, start: Int, is_unseen: [Bool], stack: [Int]) -> Bool {
  (every node in 0..is_unseen.size { not is_unseen[node] or not @has_edge(start, node) })
    and every node in stack { not @has_edge(start, node) }
}
