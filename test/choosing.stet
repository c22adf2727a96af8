// Chooses from large trees and from wide levels, and checks each answer and how long it took. An
// argument makes the large trees that many times larger.

import modular { Choice, Graph, Together, Tree }
import random
import ./measure { timed }
import ./shapes { Numbering, Shape }

fn tree_of(shape: Shape, numbering: Numbering, size: Size) -> Tree {
  modular.decompose(shapes.sample(shape, numbering, size).graph())
}

fn run_short_paths(size: Size) {
  (tree, ones) = (tree_of(:short_paths, :forward, size), List.filled(size, 1))
  evens = Choice { nodes: List.filled_by(size / 2, half => 2 * half), total: size / 2 }
  free = timed("paths, unlinked", 5s, () => tree.choose(ones, :unlinked))
  forced = timed("paths, required", 5s, () => tree.choose(ones, :unlinked, required: evens.nodes))
  if free != evens or forced != evens { panic("the even nodes are the best") }
  linked = timed("paths, linked", 5s, () => tree.choose(ones, :linked))
  if linked != (Choice { nodes: [0, 1], total: 2 }) { panic("the first edge is the best") }
}

// Each of 4,000 shifts clashes only with the next.
fn run_chain() {
  tree = tree_of(:path, :forward, 4000)
  evens = List.filled_by(2000, half => 2 * half)
  for (cycle, total) in [(1, 2000), (3, 4000)] {
    weights = List.filled_by(4000, node => 1 + node % cycle)
    best = timed("chain", 5s, () => tree.choose(weights, :unlinked, limit: 4000))
    if best.nodes != evens or best.total != total { panic("the even nodes are the best") }
  }
}

// Requiring half of the best set, and barring half of the other nodes, mustn't change it.
fn run_large(shape: Shape, size: Size, edit rng: random.Rng) {
  tree = tree_of(shape, :shuffled, size)
  is_wide = tree.levels.any(level => level.kind is :irreducible(_) and level.children.size > 64)
  nodes = List.filled_by(tree.node_count(), node => node)
  weights = nodes.map(node => if is_wide and node >= 64 { 0 } else { 1 + rng.below(3) })
  for together in Together.all {
    best = timed("{shape}, {together}", 5s, () => tree.choose(weights, together))
    chosen = Set.of(best.nodes)
    required = best.nodes.filter(_ => rng.below(2) == 0)
    barred = nodes.filter(node => not chosen.has(node) and rng.below(2) == 0)
    again = timed("  with lists", 5s, () => tree.choose(weights, together, required, barred))
    if again != best { panic("the best set changed") }
  }
}

// A graph's best unlinked set has to be its complement's best linked one. Weights that are all or
// nearly alike are the hardest.
fn run_wide(name: Str, graph: Graph, time_limit: Duration, edit rng: random.Rng) {
  width = graph.node_count()
  tree = modular.decompose(graph)
  opposite = modular.decompose(Graph.from_rule(width, (a, b) => not graph.are_linked(a, b)))
  for spread in [1, 10, 1_000_000] {
    weights = List.filled_by(width, _ => 1000 + rng.below(spread))
    best = timed(name, time_limit, () => tree.choose(weights, :unlinked, limit: width))
    again = timed("  opposite", time_limit, () => opposite.choose(weights, :linked, limit: width))
    if again != best { panic("the best set changed") }
  }
}

// 64 nodes in a ring, each linked to those that are one of these distances away.
fn ring(steps: [Int]) -> Graph {
  Graph.from_rule(64, (a, b) => steps.has(b - a) or steps.has(64 - (b - a)))
}

// 64 ways to pair off 25 people in a circle, who are 1, 10 or 12 places apart. With weights that
// rise a little, it's about as slow as any level of that width that's been found.
fn run_pairings() {
  pairs = List.filled_by(64, node => [node % 25, (node + [1, 10, 12][node / 25]) % 25])
  graph = Graph.from_rule(64, (a, b) => pairs[a].any(person => pairs[b].has(person)))
  (tree, weights) = (modular.decompose(graph), List.filled_by(64, node => 1000 + node))
  best = timed("pairings", 10s, () => tree.choose(weights, :unlinked))
  if best.nodes.size != 12 { panic("only one person is left over") }
}

fn main() {
  scale = measure.scale()
  var rng = random.new(1)
  run_chain()
  run_short_paths(400_000 * scale)
  for shape in Shape.all { run_large(shape, 300_000 * scale, edit rng) }

  run_pairings()
  rings: List<List<Int>> = [[1], [1, 32], [1, 8], [1, 8, 19], [1, 4, 10, 19, 32]]
  for steps in rings { run_wide("ring {steps}", ring(steps), 1s, edit rng) }
  pentagons = Graph.from_rule(64, (a, b) => b == a + 1 or (a % 5 == 0 and b == a + 4))
  run_wide("pentagons", pentagons, 1s, edit rng)
  for percent in [5, 8, 12, 16, 25, 50, 90] {
    graph = Graph.from_rule(64, (a, b) => b == a + 1 or rng.below(100) < percent)
    run_wide("64 nodes, {percent}% linked", graph, 1s, edit rng)
  }

  for thirds in [1, 2] {
    graph = Graph.from_rule(120, (_, _) => rng.below(3) < thirds)
    run_wide("120 nodes, {thirds}/3 linked", graph, 5s, edit rng)
  }
}
