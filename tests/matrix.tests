// A plain decomposition for graphs of a few hundred nodes, which are too large for the model's
// search of every set. It works from the top down, and uses none of the package's code.

import ./sketch { Mark, Sketch, Sketches }

pub data Matrix { cells: List<List<Bool>> }

pub fn Matrix.new(node_count: Size, edges: [(Int, Int)]) -> Matrix {
  var cells = List.filled(node_count, List.filled(node_count, false))
  for (a, b) in edges {
    cells[a][b] = true
    cells[b][a] = true
  }

  Matrix { cells }
}

pub fn Matrix.levels(self) -> Sketches {
  var levels = Sketches(), pending: List<List<Int>> = [List.filled_by(@cells.size, node => node)]
  while pending.pop() is some(nodes) {
    if nodes.size < 2 { continue }
    (mark, children) = @divide(nodes)
    levels[nodes] = Sketch { mark, children: Set.of(children) }
    pending.extend(children)
  }

  levels
}

// Gallai's theorem: a module falls apart along its edges, or along its missing edges, or else its
// largest modules share no node.
fn Matrix.divide(self, nodes: [Int]) -> (Mark, List<List<Int>>) {
  for (mark, by_edges) in [(Mark.unlinked, true), (Mark.linked, false)] {
    components = @components(nodes, by_edges)
    if components.size > 1 { return (mark, components) }
  }

  (:irreducible, @largest_modules(nodes))
}

fn Matrix.components(self, nodes: [Int], by_edges: Bool) -> List<List<Int>> {
  var components = List<List<Int>>(), rest = copy nodes
  while rest.pop() is some(seed) {
    var found: List<Int> = [seed], done = 0
    while found.get(done) is some(node) {
      found.append(rest.filter(other => @cells[node][other] == by_edges))
      rest.retain(other => @cells[node][other] != by_edges)
      done += 1
    }

    components.push(found.sorted())
  }

  components
}

fn Matrix.largest_modules(self, nodes: [Int]) -> List<List<Int>> {
  var modules = List<List<Int>>(), is_placed = List.filled(@cells.size, false)
  for a in nodes {
    if is_placed[a] { continue }
    members =
      nodes.filter(b => a == b or (not is_placed[b] and @share_module(nodes, a, b, is_placed)))
    for member in members { is_placed[member] = true }
    modules.push(members)
  }

  modules
}

// Whether the smallest module with a and b is less than all of the nodes. It can't be once it
// reaches into a largest module that was found before.
fn Matrix.share_module(self, nodes: [Int], a: Int, b: Int, is_placed: [Bool]) -> Bool {
  var pending: List<Int> = [b], outside = nodes.filter(node => node != a and node != b)
  while pending.pop() is some(member) {
    splitters = outside.filter(node => @cells[node][member] != @cells[node][a])
    if splitters.any(node => is_placed[node]) { return false }
    outside.retain(node => @cells[node][member] == @cells[node][a])
    pending.append(splitters)
  }

  not outside.is_empty()
}
