// Graphs of awkward shapes, on which a careless step takes quadratic time.

import modular { Graph }
import random

pub type Shape =
  | no_edges
  | star
  | pairs
  | path
  | path_of_pairs
  | short_paths
  | fan
  | tangle
  | complete
  | onion
  | staircase
  | nested_paths

// Which node is first decides where the refinement starts, and which nodes represent levels.
pub type Numbering = forward | backward | shuffled

pub data Sample { node_count: Size, edges: List<(Int, Int)>, level_count: Int }

pub fn Sample.graph(self) -> Graph { Graph.from_edges(@node_count, @edges) }

// Its nodes and edges come to a few times `size`, which has to be a multiple of four.
pub fn sample(shape: Shape, numbering: Numbering, size: Size) -> Sample {
  var rng = random.new(1)
  side = (4 * size).isqrt()
  plain = match shape {
    :no_edges => no_edges(size)
    :star => star(size)
    :pairs => pairs(size)
    :path => path(size)
    :path_of_pairs => path_of_pairs(size)
    :short_paths => short_paths(size)
    :fan => fan(size)
    :tangle => tangle(size, edit rng)
    :complete => complete(side)
    :onion => onion(2 * side)
    :staircase => staircase(2 * side)
    :nested_paths => nested_paths(side)
  }

  var numbers = List.filled_by(plain.node_count, node => node)
  match numbering {
    :forward => {}
    :backward => numbers.reverse()
    :shuffled => rng.shuffle(edit numbers)
  }

  Sample { ..plain, edges: plain.edges.map(((a, b)) => (numbers[a], numbers[b])) }
}

fn no_edges(size: Size) -> Sample { Sample { node_count: size, edges: [], level_count: 1 } }

fn star(size: Size) -> Sample {
  edges = List.filled_by(size, node => (Int(size), node))
  Sample { node_count: size + 1, edges, level_count: 2 }
}

fn pairs(size: Size) -> Sample {
  edges = List.filled_by(size / 2, pair => (2 * pair, 2 * pair + 1))
  Sample { node_count: size, edges, level_count: size / 2 + 1 }
}

fn path(size: Size) -> Sample {
  edges = List.filled_by(size - 1, node => (node, node + 1))
  Sample { node_count: size, edges, level_count: 1 }
}

// One wide level, whose children are all pairs.
fn path_of_pairs(size: Size) -> Sample {
  var edges = List<(Int, Int)>()
  for b in 2..size { edges.extend([(b / 2 * 2 - 2, b), (b / 2 * 2 - 1, b)]) }
  Sample { node_count: size, edges, level_count: size / 2 + 1 }
}

// Many small irreducible levels.
fn short_paths(size: Size) -> Sample {
  edges = path(size).edges.filter(((_, b)) => b % 4 != 0)
  Sample { node_count: size, edges, level_count: size / 4 + 1 }
}

// A path whose first node is linked to every third one.
fn fan(size: Size) -> Sample {
  var edges = path(size).edges
  for node in 3..size by 3 { edges.push((0, node)) }
  Sample { node_count: size, edges, level_count: 1 }
}

// The path keeps it connected, and a module by chance is far too unlikely to matter.
fn tangle(size: Size, edit rng: random.Rng) -> Sample {
  var edges = path(size).edges
  for a in 0..size {
    for _ in 0..4 { edges.push((a, (a + 1 + rng.below(size - 1)) % size)) }
  }

  Sample { node_count: size, edges, level_count: 1 }
}

fn complete(size: Size) -> Sample {
  var edges = List<(Int, Int)>()
  for b in 0..size {
    for a in 0..b { edges.push((a, b)) }
  }

  Sample { node_count: size, edges, level_count: 1 }
}

// Every other node is linked to all before it, so each node adds a level around the last one.
fn onion(size: Size) -> Sample {
  edges = complete(size).edges.filter(((_, b)) => b % 2 == 1)
  Sample { node_count: size, edges, level_count: size - 1 }
}

// It's dense, and yet comes apart only a node or two at a time.
fn staircase(size: Size) -> Sample {
  edges = complete(size).edges.filter(((a, b)) => a % 2 == 0 and b % 2 == 1)
  Sample { node_count: size, edges, level_count: 1 }
}

// Each level is a path of four, whose first step is the whole of the level below.
fn nested_paths(depth: Size) -> Sample {
  var edges = List<(Int, Int)>()
  for level in 0..depth {
    next = 3 * level + 1
    for inner in 0..next { edges.push((inner, next)) }
    edges.extend([(next, next + 1), (next + 1, next + 2)])
  }

  Sample { node_count: 3 * depth + 1, edges, level_count: depth }
}
