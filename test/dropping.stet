// Drops from none to all of the nodes of large trees, and checks each answer and how long it took.
// An argument makes the trees that many times larger.

import modular
import random
import ./measure { timed }
import ./shapes { Shape }

fn run_short_paths(scale: Int) {
  half = 200_000 * scale
  tree = modular.decompose(shapes.sample(:short_paths, :forward, 2 * half).graph())
  dropped = List.filled_by(half, node => node)
  left = timed("the first paths", 10s * scale, () => tree.drop(dropped))
  if left.old_numbers != List.filled_by(half, node => half + node) { panic("the wrong nodes") }
  if left.tree.levels.size != 50_000 * scale + 1 { panic("the wrong number of levels") }
  if left.tree.expand().edge_count() != 150_000 * scale { panic("the wrong number of edges") }
}

fn run_shape(shape: Shape, scale: Int, edit rng: random.Rng) {
  graph = shapes.sample(shape, :shuffled, 300_000 * scale).graph()
  tree = modular.decompose(graph)
  nodes = List.filled_by(graph.node_count(), node => node)
  for percent in [0, 1, 50, 100] {
    is_dropped = nodes.map(_ => rng.below(100) < percent)
    dropped = nodes.filter(node => is_dropped[node])
    name = "{shape}, {dropped.size} of {nodes.size} nodes"
    left = timed(name, 10s * scale, () => tree.drop(dropped))
    if left.old_numbers != nodes.filter(node => not is_dropped[node]) { panic("the wrong nodes") }
    edges = left.tree.expand().edges().map(((a, b)) => (left.old_numbers[a], left.old_numbers[b]))
    if edges != graph.edges().filter(((a, b)) => not is_dropped[a] and not is_dropped[b]) {
      panic("the wrong edges")
    }
  }
}

fn main() {
  scale = measure.scale()
  var rng = random.new(1)
  run_short_paths(scale)
  for shape in Shape.all { run_shape(shape, scale, edit rng) }
}
