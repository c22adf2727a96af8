// Runs large graphs of awkward shapes through the package, checks each hierarchy, and prints the
// times. The shapes are those on which a careless step takes quadratic time. An argument makes
// every graph that many times larger.

import modular { Graph, Tree }
import random

data Shape { name: Text, node_count: Size, edges: List<(Int, Int)>, level_count: Int }

fn no_edges(size: Size) -> Shape {
  Shape { name: "no edges", node_count: size, edges: [], level_count: 1 }
}

fn star(size: Size) -> Shape {
  edges = List.filled_by(size, node => (Int(size), node))
  Shape { name: "star", node_count: size + 1, edges, level_count: 2 }
}

fn pairs(size: Size) -> Shape {
  edges = List.filled_by(size / 2, pair => (2 * pair, 2 * pair + 1))
  Shape { name: "pairs", node_count: size, edges, level_count: size / 2 + 1 }
}

fn path(size: Size) -> Shape {
  edges = List.filled_by(size - 1, node => (node, node + 1))
  Shape { name: "path", node_count: size, edges, level_count: 1 }
}

// The path keeps it connected, and a module by chance is far too unlikely to matter.
fn tangle(size: Size, edit rng: random.Rng) -> Shape {
  var edges = path(size).edges
  for a in 0..size {
    for _ in 0..4 { edges.push((a, (a + 1 + rng.below(size - 1)) % size)) }
  }

  Shape { name: "random", node_count: size, edges, level_count: 1 }
}

fn complete(size: Size) -> Shape {
  var edges = List<(Int, Int)>()
  for b in 0..size {
    for a in 0..b { edges.push((a, b)) }
  }

  Shape { name: "complete", node_count: size, edges, level_count: 1 }
}

// Every other node is linked to all before it, so each node adds a level around the last one.
fn onion(size: Size) -> Shape {
  edges = complete(size).edges.filter(((_, b)) => b % 2 == 1)
  Shape { name: "onion", node_count: size, edges, level_count: size - 1 }
}

// Each level is a path of four, whose first step is the whole of the level below.
fn nested_paths(depth: Size) -> Shape {
  var edges = List<(Int, Int)>()
  for level in 0..depth {
    next = 3 * level + 1
    for inner in 0..next { edges.push((inner, next)) }
    edges.extend([(next, next + 1), (next + 1, next + 2)])
  }

  Shape { name: "nested paths", node_count: 3 * depth + 1, edges, level_count: depth }
}

fn run(shape: Shape, edit rng: random.Rng) {
  var numbers = List.filled_by(shape.node_count, node => node)
  rng.shuffle(edit numbers)
  edges = shape.edges.map(((a, b)) => (numbers[a], numbers[b]))

  start = Clock.monotonic()
  graph = Graph.from_edges(shape.node_count, edges)
  built = Clock.monotonic()
  tree = modular.decompose(graph)
  decomposed = Clock.monotonic()
  if tree.levels.size != shape.level_count { panic("the wrong number of levels") }
  if tree.expand() != graph { panic("the wrong edges") }
  expanded = Clock.monotonic()
  for group in graph.twins() {
    if graph.find_splitter(group.nodes) is not none { panic("twins aren't a module") }
  }

  if graph.find_splitter(numbers) is not none { panic("the whole graph isn't a module") }
  Console.print(
    "{shape.name}, {graph.node_count()} nodes, {graph.edge_count()} edges, in ms: build {(built - start).ms()}, decompose {(decomposed - built).ms()}, expand {(expanded - decomposed).ms()}, twins and splitters {(Clock.monotonic() - expanded).ms()}"
  )
}

fn main() {
  scale = if Env.args() is [arg] { arg.to_int() else panic("the scale is a number") } else { 1 }
  size = 100_000 * scale
  side = (4 * size).isqrt()
  var rng = random.new(1)
  run(no_edges(size), edit rng)
  run(star(size), edit rng)
  run(pairs(size), edit rng)
  run(path(size), edit rng)
  run(tangle(size, edit rng), edit rng)
  run(complete(side), edit rng)
  run(onion(2 * side), edit rng)
  run(nested_paths(side), edit rng)
}
