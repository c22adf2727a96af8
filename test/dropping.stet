// Drops from none to all of the nodes of large trees, and checks each answer and how long it took.
// An argument makes the trees that many times larger.

import modular { Graph, Remainder, Tree }
import random
import ./shapes { Numbering, Shape }

// The limit is over ten times what's usual, so that a busy machine passes.
fn timed_drop(name: Str, tree: Tree, nodes: [Int], scale: Int) -> Remainder {
  start = Clock.monotonic()
  left = tree.drop(nodes)
  time = Clock.monotonic() - start
  Console.print("{name}: {nodes.size} of {tree.node_count()} nodes in {time.ms()} ms")
  if time > 10s * scale { panic("the last drop took too long") }
  left
}

fn graph_of(shape: Shape, numbering: Numbering, size: Size) -> Graph {
  sample = shapes.sample(shape, numbering, size)
  Graph.from_edges(sample.node_count, sample.edges)
}

fn run_short_paths(scale: Int) {
  half = 200_000 * scale
  tree = modular.decompose(graph_of(:short_paths, :forward, 2 * half))
  left = timed_drop("the first paths", tree, List.filled_by(half, node => node), scale)
  if left.old_numbers != List.filled_by(half, node => half + node) { panic("the wrong nodes") }
  if left.tree.levels.size != 50_000 * scale + 1 { panic("the wrong number of levels") }
  if left.tree.expand().edge_count() != 150_000 * scale { panic("the wrong number of edges") }
}

fn run_shape(shape: Shape, scale: Int, edit rng: random.Rng) {
  graph = graph_of(shape, :shuffled, 300_000 * scale)
  tree = modular.decompose(graph)
  nodes = List.filled_by(graph.node_count(), node => node)
  for percent in [0, 1, 50, 100] {
    is_dropped = nodes.map(_ => rng.below(100) < percent)
    left = timed_drop(shape.name, tree, nodes.filter(node => is_dropped[node]), scale)
    if left.old_numbers != nodes.filter(node => not is_dropped[node]) { panic("the wrong nodes") }
    edges = left.tree.expand().edges().map(((a, b)) => (left.old_numbers[a], left.old_numbers[b]))
    if edges != graph.edges().filter(((a, b)) => not is_dropped[a] and not is_dropped[b]) {
      panic("the wrong edges")
    }
  }
}

fn main() {
  scale = if Env.args() is [arg] { arg.to_int() else panic("the scale is a number") } else { 1 }
  var rng = random.new(1)
  run_short_paths(scale)
  for shape in Shape.all { run_shape(shape, scale, edit rng) }
}
