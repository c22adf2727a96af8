// Runs large graphs of awkward shapes through the package, and checks each hierarchy and how long
// it took. An argument makes every graph that many times larger.

import modular
import ./measure
import ./shapes { Shape }

fn run(shape: Shape, size: Size) {
  sample = shapes.sample(shape, :shuffled, size)
  start = Clock.monotonic()
  graph = sample.graph()
  built = Clock.monotonic()
  tree = modular.decompose(graph)
  decomposed = Clock.monotonic()
  if tree.levels.size != sample.level_count { panic("the wrong number of levels") }
  if tree.expand() != graph { panic("the wrong edges") }
  expanded = Clock.monotonic()
  for group in graph.twins() {
    if graph.find_splitter(group.nodes) is not none { panic("twins aren't a module") }
  }

  nodes = List.filled_by(sample.node_count, node => node)
  if graph.find_splitter(nodes) is not none { panic("the whole graph isn't a module") }
  ended = Clock.monotonic()
  Console.print(
    "{shape.name}, {graph.node_count()} nodes, {graph.edge_count()} edges, in ms: build {(built - start).ms()}, decompose {(decomposed - built).ms()}, expand {(expanded - decomposed).ms()}, twins and splitters {(ended - expanded).ms()}"
  )

  // This allows a microsecond where a fortieth of one is usual, so that a busy machine passes. A
  // quadratic step still wouldn't. growth.stet has the close limits, but only for counts of work.
  items = graph.node_count() + graph.edge_count()
  limit = 1us * items * (F64(graph.node_count()).log2().to_int() else panic("it has nodes"))
  for time in [built - start, decomposed - built, expanded - decomposed, ended - expanded] {
    if time > limit { panic("the last graph took too long") }
  }
}

fn main() {
  scale = measure.scale()
  for shape in Shape.all { run(shape, 100_000 * scale) }
}
