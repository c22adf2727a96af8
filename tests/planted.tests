// Graphs that are too large for the model. Each is built from a random hierarchy, with its nodes
// and edges shuffled, and decomposing it has to find that hierarchy again.

import modular { Graph, Twins }
import random
import ./irreducible { Pattern }
import ./model { Model }
import ./sketch { Mark, Sketch, Sketches }
import ./trees { tree_of }

pub data Planted { edges: List<(Int, Int)> = [], levels: Sketches = Map() }

fn Planted.grow(edit self, nodes: [Int], parent: Mark?, edit rng: random.Rng) {
  if nodes.size == 1 { return }
  marks =
    Mark.all.filter(mark => if mark is :irreducible { nodes.size >= 4 } else { mark != parent })
  mark = marks[rng.below(marks.size)]
  fewest = if mark is :irreducible { 4 } else { 2 }
  children = divide(nodes, fewest + rng.below(min(nodes.size, 8) - fewest + 1), edit rng)
  links = small_graph(mark, children.size, edit rng)
  @add_level(mark, children, links)
  for child in children { @grow(child, mark, edit rng) }
}

// An irreducible level of 100 children or more, unless there are too few nodes for that. A child
// that gets all of the spare nodes may be another.
fn Planted.grow_wide(edit self, nodes: [Int], pattern: Pattern, edit rng: random.Rng) {
  if nodes.size < 100 { return @grow(nodes, :irreducible, edit rng) }
  children = divide(nodes, 100 + rng.below(min(nodes.size, 200) - 99), edit rng)
  @add_level(:irreducible, children, irreducible.edges(pattern, children.size, edit rng))
  for child in children { @grow_wide(child, pattern, edit rng) }
}

fn Planted.add_level(edit self, mark: Mark, children: [List<Int>], links: [(Int, Int)]) {
  for (i, j) in links {
    for a in children[i] {
      for b in children[j] { @edges.push((a, b)) }
    }
  }

  nodes = children.flat_map(child => child).sorted()
  @levels[nodes] = Sketch { mark, children: Set.of(children.map(child => child.sorted())) }
}

// Half of the time one set gets all the spare nodes, which makes deep hierarchies.
fn divide(nodes: [Int], count: Int, edit rng: random.Rng) -> List<List<Int>> {
  var sets = nodes[..count].map(node => List.filled(1, node))
  is_lopsided = rng.below(2) == 0
  for node in nodes[count..] {
    sets[if is_lopsided { 0 } else { rng.below(count) }].push(node)
  }

  sets
}

fn small_graph(mark: Mark, size: Size, edit rng: random.Rng) -> List<(Int, Int)> {
  choices = 1 << (size * (size - 1) / 2)
  match mark {
    :linked => Model.numbered(size, choices - 1).edges
    :unlinked => []
    :irreducible => {
      var small = Model.numbered(size, 0)
      while small.modules().size != size + 1 { small = Model.numbered(size, rng.below(choices)) }
      small.edges
    }
  }
}

fn shuffled_nodes(node_count: Size, edit rng: random.Rng) -> List<Int> {
  var nodes = List.filled_by(node_count, node => node)
  rng.shuffle(edit nodes)
  nodes
}

pub fn plant(node_count: Size, edit rng: random.Rng) -> Planted {
  var planted = Planted {}
  planted.grow(shuffled_nodes(node_count, edit rng), none, edit rng)
  rng.shuffle(edit planted.edges)
  planted
}

test "a planted hierarchy is found, however the nodes are numbered" (seed: u32) {
  var rng = random.new(seed)
  node_count = 1 + rng.below(120)
  expect_found(plant(node_count, edit rng), node_count, edit rng)
}

test "the modules among a wide level's children are found" (pattern: Pattern, seed: u32) {
  set_time_limit(120s)
  var rng = random.new(seed), planted = Planted {}
  node_count = 100 + rng.below(250)
  planted.grow_wide(shuffled_nodes(node_count, edit rng), pattern, edit rng)
  expect_found(planted, node_count, edit rng)
}

fn expect_found(planted: Planted, node_count: Size, edit rng: random.Rng) {
  tree = tree_of(node_count, planted.edges)
  expect sketch.of_tree(tree, List.filled_by(node_count, node => node)) == planted.levels

  numbers = shuffled_nodes(node_count, edit rng)
  renumbered = Graph.from_edges(node_count, planted.edges.map(((a, b)) => (numbers[a], numbers[b])))
  names = numbers.sorted_indexes((a, b) => a < b)
  expect sketch.of_tree(modular.decompose(renumbered), names) == planted.levels
}

test "edges that are reordered, turned round or repeated give an equal tree" (seed: u32) {
  var rng = random.new(seed)
  edges = plant(30, edit rng).edges
  var others = edges.map(((a, b)) => (b, a)) + edges[..edges.size / 2]
  rng.shuffle(edit others)
  expect tree_of(30, others) == tree_of(30, edges)
}

test "twins are the single nodes that share a linked or unlinked level" (seed: u32) {
  var rng = random.new(seed)
  graph = Graph.from_edges(60, plant(60, edit rng).edges)
  var expected = List<Twins>()
  for level in modular.decompose(graph).levels {
    nodes = level.children.filter_map(child => if child is :node(node) { node } else { none })
    if nodes.size >= 2 and level.kind is not :irreducible(_) {
      expected.push(Twins { nodes, are_linked: level.kind is :linked })
    }
  }

  expect graph.twins() == expected.sorted_by(group => group.nodes[0])
}
